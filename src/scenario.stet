// A run's input: what the nodes are told in advance, and the trouble that they aren't told of.
import ./chain { Chain, Site, full_speed }
import ./timetable { Timetable }
import ./units { Minutes, Percent, minutes_per_day }

pub type MachineCount = Int where it >= 1

pub data Setup {
  base_machines: MachineCount = 1,
  mainland_machines: MachineCount = 8,
  timetable: Timetable = Timetable {},
  chains: List<Chain> = [],  // indexed by ChainId
}

pub data Period { start: Minutes, length: Minutes }
pub data Slowdown { site: Site, period: Period, speed: Percent }

// The chance of each mishap, for each frame.
pub data Noise { lost: Percent = 0, late: Percent = 0, repeated: Percent = 0 }

pub data Trouble {
  outages: List<Period> = [],
  slowdowns: List<Slowdown> = [],
  noise: Noise = Noise {},
}

pub data Scenario {
  setup: Setup = Setup {},
  trouble: Trouble = Trouble {},
  time_limit: Minutes = 30 * minutes_per_day,
}

pub fn Setup.machines_at(self, site: Site) -> MachineCount {
  match site {
    :base => @base_machines
    :mainland => @mainland_machines
  }
}

fn Period.has(self, minute: Minutes) -> Bool { @start <= minute < @start + @length }

pub fn Trouble.is_link_down(self, minute: Minutes) -> Bool {
  @outages.any(outage => outage.has(minute))
}

// Where slowdowns overlap, the worst one counts.
pub fn Trouble.speed_at(self, site: Site, minute: Minutes) -> Percent {
  var speed: Percent = full_speed
  for slowdown in @slowdowns {
    if slowdown.site == site and slowdown.period.has(minute) { speed = min(speed, slowdown.speed) }
  }

  speed
}
