// How much data the link has room for as time goes by, at one speed. Every estimate looks this up,
// so it's kept as one day's running totals, which are as quick with many windows as with one.
import ./timetable { Timetable }
import ./units { Minutes, Percent, horizon, minutes_per_day }

// There's a total for the start of each of the day's minutes, and one for its end.
pub type LinkRoom { totals: List<Int> }
  claim @totals.size == minutes_per_day + 1 and @totals[0] == 0
  claim every later in 0..@totals.size, earlier in 0..later { @totals[earlier] <= @totals[later] }

pub fn LinkRoom.new(given: Timetable, speed: Percent) -> LinkRoom {
  var payloads = List<Size>.filled(minutes_per_day, 0)
  for window in given.windows {
    payload = window.at_speed(speed).payload()
    for minute in window.opens..window.opens + window.length {
      payloads[minute % minutes_per_day] = payload
    }
  }

  var totals: List<Int> = [0]
  for minute, payload in payloads { totals.push(totals[minute] + payload) }
  LinkRoom { totals }
}

fn LinkRoom.per_day(self) -> Int { @totals[minutes_per_day] }

// The data that could have been sent one way before this minute, if nothing went wrong.
pub fn LinkRoom.payload_before(self, minute: Minutes) -> Int {
  minute / minutes_per_day * @per_day() + @totals[minute % minutes_per_day]
}

// The first minute whose `payload_before` is at least `bytes`, or none if it's past the horizon.
pub fn LinkRoom.minute_reaching(self, bytes: Int) -> Minutes? {
  require bytes > 0
  claim every minute: Minutes {
    (@payload_before(minute) >= bytes) == (result is some(first) and first <= minute)
  }

  if bytes > @payload_before(horizon) { return none }
  day = (bytes - 1) / @per_day()
  rest = bytes - day * @per_day()
  day * minutes_per_day + @totals.partition_point(total => total < rest)
}
