// A run's input: what the nodes are told in advance, and the trouble that they aren't told of.
import ./chain { Chain, Site }
import ./series { Series }
import ./timeline { Dip, Period, Timeline }
import ./timetable { Timetable }
import ./units { Minutes, Percent, minutes_per_day }

pub type MachineCount = Int where it >= 1

pub data Setup {
  base_machines: MachineCount = 1,
  mainland_machines: MachineCount = 8,
  timetable: Timetable = Timetable {},
  chains: List<Chain> = [],  // indexed by ChainId
}

pub type Equipment = machines(Site) | link

pub data Slowdown { equipment: Equipment, period: Period, speed: Percent }

// The chance of each mishap, for each frame.
pub data Noise { lost: Percent = 0, late: Percent = 0, repeated: Percent = 0 }

pub data Trouble {
  outages: List<Period> = [],
  slowdowns: List<Slowdown> = [],
  noise: Noise = Noise {},
}

pub data Scenario {
  setup: Setup = Setup {},
  trouble: Trouble = Trouble {},
  time_limit: Minutes = 30 * minutes_per_day,
  chain_lines: List<Series> = [],  // as the file gives them
}

pub fn Setup.machines_at(self, site: Site) -> MachineCount {
  match site {
    :base => @base_machines
    :mainland => @mainland_machines
  }
}

// The link's level is 0 in an outage.
pub fn Trouble.outage_timeline(self) -> Timeline {
  Timeline(@outages.map(period => Dip { period, level: 0 }))
}

pub spec fn Slowdown.slows(self, equipment: Equipment, minute: Int) -> Bool {
  @equipment == equipment and @period.covers(minute)
}

// Whether these speeds are never above that of a slowdown that's in force.
pub spec fn Trouble.is_heeded_by(self, speeds: Timeline, equipment: Equipment) -> Bool {
  every slowdown in @slowdowns, minute: Minutes {
    if slowdown.slows(equipment, minute) { speeds.level_at(minute) <= slowdown.speed }
  }
}

pub fn Trouble.speed_timeline(self, equipment: Equipment) -> Timeline {
  claim @is_heeded_by(result, equipment)

  its_own = @slowdowns.filter(each => each.equipment == equipment)
  Timeline(its_own.map(each => Dip { period: each.period, level: each.speed }))
}
