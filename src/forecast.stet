// Estimates when work will finish, if the timetable holds and the present speeds last.
//
// The nodes always serve the most urgent chain first, and pause others for it. So a chain is only
// held up by more urgent ones, and booking the chains in that order predicts what the nodes will
// do.
import ./calendar { Calendar }
import ./chain { Site }
import ./scenario { Setup }
import ./spans { Span }
import ./timetable { Timetable }
import ./units { Minutes, Percent, horizon }

pub type Leg = compute(site: Site, work_of_steps: List<Int>) | ship(to: Site, bytes: Int)

// What has yet to happen, in order, for a result to reach its readers.
pub data Route { start: Minutes, legs: List<Leg> = [] }

// What the planner believes about the world.
pub data Outlook {
  base_speed: Percent,
  mainland_speed: Percent,
  link_speed: Percent,
  link_from: Minutes,
}

type Resource = machines(Site) | link_to(Site)

// A machine's calendar counts minutes. A link's counts bytes, as `Timetable.payload_before` does.
pub type Forecast { timetable: Timetable, outlook: Outlook, calendars: Map<Resource, Calendar> }

data Booking { resource: Resource, spans: List<Span> }

pub fn Route.link_bytes(self) -> Int {
  @legs.sum(leg => if leg is :ship(_, bytes) { bytes } else { 0 })
}

pub fn Forecast.new(setup: Setup, outlook: Outlook) -> Forecast {
  var calendars = Map<Resource, Calendar>()
  for site in Site.all {
    calendars[:machines(site)] = Calendar(setup.machines_at(site))
    calendars[:link_to(site)] = Calendar(1)
  }

  Forecast { timetable: setup.timetable.at_speed(outlook.link_speed), outlook, calendars }
}

// Returns none if the route needs something that has stopped, or would end after the horizon.
pub fn Forecast.finish_of(self, route: Route) -> Minutes? {
  // A review may call this for every split of every chain, in every minute.
  claim never allocates

  @follow(route).0
}

// When the other site would hear news that's ready to go at this minute.
pub fn Forecast.heard_by(self, ready: Minutes) -> Minutes? {
  @timetable.minute_reaching(@link_position(ready) + 1)
}

// Books what the route does before `until`. Since that's never past the horizon, the end of a queue
// fits in an Int however long it is.
pub fn Forecast.book(edit self, route: Route, until: Minutes = horizon) {
  (_, bookings) = @follow(route)
  for booking in bookings {
    limit = if booking.resource is :link_to(_) { @timetable.payload_before(until) } else { until }
    for span in booking.spans {
      if span.start >= limit { break }
      @calendars[booking.resource].book(Span { ..span, end: min(span.end, limit) })
    }
  }
}

// A route that can't be finished still takes up the room that it uses on the way.
fn Forecast.follow(self, route: Route) -> (Minutes?, List<Booking>) {
  var ready = route.start, bookings = List<Booking>()
  for leg in route.legs {
    end = match leg {
      :compute(site, work_of_steps) => @compute(ready, site, work_of_steps, edit bookings)
      :ship(to, bytes) => @ship(ready, to, bytes, edit bookings)
    }

    ready = end else return (none, bookings)
  }

  (ready, bookings)
}

fn Forecast.compute(
  self,
  ready: Minutes,
  site: Site,
  work_of_steps: [Int],
  edit bookings: List<Booking>,
) -> Minutes? {
  if work_of_steps.is_empty() { return ready }
  speed = if site == :base { @outlook.base_speed } else { @outlook.mainland_speed }
  if speed == 0 { return none }
  minutes = work_of_steps.sum(work => work.ceil_div(speed))
  Minutes.of(@fit(:machines(site), ready, minutes, edit bookings))
}

fn Forecast.ship(
  self,
  ready: Minutes,
  to: Site,
  bytes: Int,
  edit bookings: List<Booking>,
) -> Minutes? {
  if bytes == 0 { return ready }
  @timetable.minute_reaching(@fit(:link_to(to), @link_position(ready), bytes, edit bookings))
}

// The first place in a link's calendar that can be used from this minute on.
fn Forecast.link_position(self, ready: Minutes) -> Int {
  @timetable.payload_before(max(ready, @outlook.link_from))
}

// Finds room in a calendar, and returns where it ends.
fn Forecast.fit(
  self,
  resource: Resource,
  from: Int,
  amount: Int,
  edit bookings: List<Booking>,
) -> Int {
  require amount > 0

  room = @calendars[resource].find_room(from, amount)
  end = room[room.size - 1].end
  bookings.push(Booking { resource, spans: room })
  end
}
