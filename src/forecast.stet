// Estimates when work will finish, if the timetable holds and the present speeds last.
//
// The nodes always serve the most urgent chain first, and pause others for it. So a chain is only
// held up by more urgent ones, and booking the chains in that order predicts what the nodes will
// do.
import ./calendar { Calendar }
import ./chain { Site, Step }
import ./link_room { LinkRoom }
import ./scenario { Setup }
import ./units { Minutes, Percent, horizon }

// Steps to run at one site, and the work that it has already done on the first.
pub data Work { steps: [Step] = [], done: Int = 0 }

// What has yet to happen, in order, for a result to reach its readers. Any leg may be empty.
pub data Route {
  start: Minutes,
  at_base: Work = Work {},
  bytes_north: Int = 0,
  on_mainland: Work = Work {},
  bytes_south: Int = 0,
}

// What the planner believes about the world.
pub data Outlook {
  base_speed: Percent,
  mainland_speed: Percent,
  link: Frozen<LinkRoom>,  // at its present speed
  link_from: Minutes,
}

// A machine's calendar counts minutes. A link's counts bytes, as `LinkRoom.payload_before` does.
// Both are in the order of `Site.all`.
pub type Forecast {
  outlook: Outlook,
  machines: [Calendar; 2],
  link_to: [Calendar; 2],
  link_start: Int,  // the place in a link's calendar of `outlook.link_from`
}

pub fn Route.link_bytes(self) -> Int { @bytes_north + @bytes_south }

pub fn Forecast.new(setup: Setup, take outlook: Outlook) -> Forecast {
  Forecast {
    link_start: outlook.link.payload_before(outlook.link_from),
    outlook,
    machines: [Calendar(setup.base_machines), Calendar(setup.mainland_machines)],
    link_to: [Calendar(1), Calendar(1)],
  }
}

// Returns none if the route needs something that has stopped, or would end after the horizon.
pub fn Forecast.finish_of(self, route: Route) -> Minutes? {
  // A review may call this for every split of every chain, in every minute.
  claim never allocates

  reduced = try @compute(route.start, :base, route.at_base)
  arrived = try @ship(reduced, :mainland, route.bytes_north)
  computed = try @compute(arrived, :mainland, route.on_mainland)
  @ship(computed, :base, route.bytes_south)
}

// Whether a transfer would reach the base no later than the base could do this work from `now`.
// That's quicker to find than when it would arrive.
pub fn Forecast.comes_south_first(
  self,
  start: Minutes,
  bytes: Int,
  now: Minutes,
  work: Work,
) -> Bool {
  claim if @finish_of(Route { start, bytes_south: bytes }) returns arrived
      and @finish_of(Route { start: now, at_base: work }) returns computed {
    result == (if computed is some(due) { arrived is some(minute) and minute <= due })
  }

  due = @compute(now, :base, work) else return true
  if bytes == 0 { return start <= due }
  end = @link_to[Int(Site.base)].end_of(@link_position(start), bytes)
  end <= @outlook.link.payload_before(due)
}

// When the other site would hear news that's ready to go at this minute.
pub fn Forecast.heard_by(self, ready: Minutes) -> Minutes? {
  @outlook.link.minute_reaching(@link_position(ready) + 1)
}

// Books what the route does before `until`, even if it can't be finished. Since that's never past
// the horizon, the end of a queue fits in an Int however long it is.
pub fn Forecast.book(edit self, route: Route, until: Minutes = horizon) {
  reduced = @book_machine(route.start, :base, route.at_base, until) else return
  arrived = @book_link(reduced, :mainland, route.bytes_north, until) else return
  computed = @book_machine(arrived, :mainland, route.on_mainland, until) else return

  // Nothing waits for the last leg, so no time is spent on finding the minute that it ends.
  if route.bytes_south > 0 { _ = @queue_bytes(computed, :base, route.bytes_south, until) }
}

// This and `ship` return when a leg that's ready at this minute ends, or none if it never does.
// It's inline because it runs for each queued result in every minute.
inline fn Forecast.compute(self, ready: Minutes, site: Site, work: Work) -> Minutes? {
  if work.steps.is_empty() { return ready }
  Minutes.of(@machines[Int(site)].end_of(ready, try @minutes_for(site, work)))
}

fn Forecast.ship(self, ready: Minutes, to: Site, bytes: Int) -> Minutes? {
  if bytes == 0 { return ready }
  @outlook.link.minute_reaching(@link_to[Int(to)].end_of(@link_position(ready), bytes))
}

// This and `book_link` return the same as `compute` and `ship` would have.
fn Forecast.book_machine(
  edit self,
  ready: Minutes,
  site: Site,
  work: Work,
  until: Minutes,
) -> Minutes? {
  if work.steps.is_empty() { return ready }
  end = @machines[Int(site)].end_of(ready, try @minutes_for(site, work))
  @machines[Int(site)].book(ready, min(end, until))
  Minutes.of(end)
}

fn Forecast.book_link(edit self, ready: Minutes, to: Site, bytes: Int, until: Minutes) -> Minutes? {
  if bytes == 0 { return ready }
  @outlook.link.minute_reaching(@queue_bytes(ready, to, bytes, until))
}

// Books a transfer, and returns the place in the link's calendar where it ends.
fn Forecast.queue_bytes(edit self, ready: Minutes, to: Site, bytes: Int, until: Minutes) -> Int {
  from = @link_position(ready)
  end = @link_to[Int(to)].end_of(from, bytes)
  @link_to[Int(to)].book(from, min(end, @outlook.link.payload_before(until)))
  end
}

// Each step is rounded up to a minute. Returns none if the site's machines have stopped.
// It's inline for the same reason as `compute`.
inline fn Forecast.minutes_for(self, site: Site, work: Work) -> Int? {
  speed = if site == :base { @outlook.base_speed } else { @outlook.mainland_speed }
  if speed == 0 { return none }
  (work.steps[0].work_at(site) - work.done).ceil_div(speed)
    + work.steps[1..].sum(step => step.work_at(site).ceil_div(speed))
}

// The first place in a link's calendar that can be used from this minute on.
fn Forecast.link_position(self, ready: Minutes) -> Int {
  if ready <= @outlook.link_from { @link_start } else { @outlook.link.payload_before(ready) }
}
