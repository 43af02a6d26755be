// Estimates when work will finish, if the timetable holds and the present speeds last.
//
// The nodes always serve the most urgent chain first, and pause others for it. So a chain is only
// held up by more urgent ones, and booking the chains in that order predicts what the nodes will
// do.
import ./calendar { Calendar }
import ./capacity { Capacity }
import ./chain { Site, Step }
import ./scenario { Setup }
import ./units { Minutes, Percent, horizon }

// Steps to run at one site, and the work that it has already done on the first.
pub data Work { steps: [Step] = [], done: Int = 0 }

// What has yet to happen, in order, for a result to reach its readers. Any leg may be empty.
pub data Route {
  start: Minutes,
  at_base: Work = Work {},
  bytes_north: Int = 0,
  on_mainland: Work = Work {},
  bytes_south: Int = 0,
}

// What the planner believes about the world.
pub data Outlook {
  base_speed: Percent,
  mainland_speed: Percent,
  link: Frozen<Capacity>,  // at its present speed
  link_from: Minutes,
}

// A machine's calendar counts minutes. A link's counts bytes, as `Capacity.payload_before` does.
// Both are in the order of `Site.all`.
pub type Forecast { outlook: Outlook, machines: [Calendar; 2], link_to: [Calendar; 2] }

pub fn Route.link_bytes(self) -> Int { @bytes_north + @bytes_south }

pub fn Forecast.new(setup: Setup, take outlook: Outlook) -> Forecast {
  Forecast {
    outlook,
    machines: [Calendar(setup.base_machines), Calendar(setup.mainland_machines)],
    link_to: [Calendar(1), Calendar(1)],
  }
}

// Returns none if the route needs something that has stopped, or would end after the horizon.
pub fn Forecast.finish_of(self, route: Route) -> Minutes? {
  // A review may call this for every split of every chain, in every minute.
  claim never allocates

  reduced = try @compute(route.start, :base, route.at_base)
  arrived = try @ship(reduced, :mainland, route.bytes_north)
  computed = try @compute(arrived, :mainland, route.on_mainland)
  @ship(computed, :base, route.bytes_south)
}

// When the other site would hear news that's ready to go at this minute.
pub fn Forecast.heard_by(self, ready: Minutes) -> Minutes? {
  @outlook.link.minute_reaching(@link_position(ready) + 1)
}

// Books what the route does before `until`, even if it can't be finished. Since that's never past
// the horizon, the end of a queue fits in an Int however long it is.
pub fn Forecast.book(edit self, route: Route, until: Minutes = horizon) {
  var ready = @book_machine(route.start, :base, route.at_base, until) else return
  if @book_link(ready, :mainland, route.bytes_north, until) is some(end) {
    ready = @outlook.link.minute_reaching(end) else return
  }

  ready = @book_machine(ready, :mainland, route.on_mainland, until) else return
  _ = @book_link(ready, :base, route.bytes_south, until)
}

pub inline fn Forecast.compute(self, ready: Minutes, site: Site, work: Work) -> Minutes? {
  if work.steps.is_empty() { return ready }
  Minutes.of(@machines[Int(site)].end_of(ready, try @minutes_for(site, work)))
}

fn Forecast.book_machine(
  edit self,
  ready: Minutes,
  site: Site,
  work: Work,
  until: Minutes,
) -> Minutes? {
  if work.steps.is_empty() { return ready }
  end = @machines[Int(site)].end_of(ready, try @minutes_for(site, work))
  @machines[Int(site)].book(ready, min(end, until))
  Minutes.of(end)
}

// Each step is rounded up to a minute. Returns none if the site's machines have stopped.
inline fn Forecast.minutes_for(self, site: Site, work: Work) -> Int? {
  speed = if site == :base { @outlook.base_speed } else { @outlook.mainland_speed }
  if speed == 0 { return none }
  (work.steps[0].work_at(site) - work.done).ceil_div(speed)
    + work.steps[1..].sum(step => step.work_at(site).ceil_div(speed))
}

fn Forecast.ship(self, ready: Minutes, to: Site, bytes: Int) -> Minutes? {
  if bytes == 0 { return ready }
  @outlook.link.minute_reaching(@link_to[Int(to)].end_of(@link_position(ready), bytes))
}

// Whether a transfer would reach the base by `due`, which is quicker to find than when it would.
pub inline fn Forecast.comes_south_by(self, start: Minutes, bytes: Int, due: Minutes) -> Bool {
  claim if @finish_of(Route { start, bytes_south: bytes }) returns finish {
    result == (finish is some(minute) and minute <= due)
  }

  if bytes == 0 { return start <= due }
  end = @link_to[Int(Site.base)].end_of(@link_position(start), bytes)
  end <= @outlook.link.payload_before(due)
}

// Returns where the transfer ends in the link's calendar, or none if it has nothing to send.
pub inline fn Forecast.book_link(
  edit self,
  ready: Minutes,
  to: Site,
  bytes: Int,
  until: Minutes,
) -> Int? {
  if bytes == 0 { return none }
  from = @link_position(ready)
  end = @link_to[Int(to)].end_of(from, bytes)
  @link_to[Int(to)].book(from, min(end, @outlook.link.payload_before(until)))
  end
}

// The first place in a link's calendar that can be used from this minute on.
inline fn Forecast.link_position(self, ready: Minutes) -> Int {
  @outlook.link.payload_before(max(ready, @outlook.link_from))
}
