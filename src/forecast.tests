import random
import ./timetable { Timetable, Window }
import ./units { horizon }

// The window is open from minute 100 to 110, and carries 5,000 bytes of data a minute.
const a_setup = Setup {
  mainland_machines: 2,
  timetable: Timetable { windows: [Window { opens: 100, length: 10, rate: 150, reserved: 50 }] },
}

fn calm() -> Outlook {
  link = Frozen.of(LinkRoom(a_setup.timetable, 100))
  Outlook { base_speed: 100, mainland_speed: 100, link, link_from: 0 }
}

fn steps_of(lengths: [Minutes]) -> List<Step> {
  lengths.map(length => Step { name: "map", base_time: length, mainland_time: length, output: 1 })
}

fn north(bytes: Int) -> Route { Route { start: 0, bytes_north: bytes } }

fn south(bytes: Int) -> Route { Route { start: 0, bytes_south: bytes } }

fn at_base(steps: [Step]) -> Route { Route { start: 0, at_base: Work { steps } } }

test "each leg waits for the one before, and shipping waits for a window" {
  forecast = Forecast(a_setup, calm())
  expect forecast.finish_of(at_base(steps_of([30, 5]))) == 35
  expect forecast.finish_of(north(50_000)) == 110
  expect forecast.finish_of(north(50_001)) == 1541
  expect forecast.finish_of(Route { ..at_base(steps_of([110])), bytes_north: 1 }) == 1541

  steps = steps_of([3])
  round_trip = Route { ..north(5000), on_mainland: Work { steps }, bytes_south: 5001 }
  expect forecast.finish_of(round_trip) == 106
}

test "a slow machine rounds each step up to a minute, and a stopped one never finishes" {
  steps = steps_of([1, 1])
  work = at_base(steps)
  expect Forecast(a_setup, Outlook { ..calm(), base_speed: 30 }).finish_of(work) == 8
  expect Forecast(a_setup, Outlook { ..calm(), base_speed: 0 }).finish_of(work) is none
}

// When this much data would have crossed a link that keeps this speed.
fn shipped_by(link_speed: Percent, bytes: Int) -> Minutes? {
  link = Frozen.of(LinkRoom(a_setup.timetable, link_speed))
  Forecast(a_setup, Outlook { ..calm(), link }).finish_of(south(bytes))
}

// A minute has room for 500 bytes at 50%, 20 at 45%, and not even a header at 44%.
test shipped_by {
  50, 5000    => 110
  50, 5501    => 1542
  45, 730_000 => 5_254_670  // as the last window before the horizon closes
  45, 730_001 => none
  44, 1       => none
  0, 1        => none
  0, 0        => 0
}

test "nothing is shipped in a window that's lost" {
  forecast = Forecast(a_setup, Outlook { ..calm(), link_from: 110 })
  expect forecast.finish_of(north(1)) == 1541
}

test "a booking holds up only those that need the same thing" {
  var forecast = Forecast(a_setup, calm())
  upload = north(10_000)
  forecast.book(upload)
  expect forecast.finish_of(upload) == 104
  expect forecast.finish_of(south(10_000)) == 102

  steps = steps_of([10])
  work = Route { start: 0, on_mainland: Work { steps } }
  forecast.book(work)
  expect forecast.finish_of(work) == 10
  forecast.book(work)
  expect forecast.finish_of(work) == 20
}

test "a route that will never finish still takes up the room that it uses on the way" {
  var forecast = Forecast(a_setup, Outlook { ..calm(), mainland_speed: 0 })
  forecast.book(Route { ..at_base(steps_of([10])), on_mainland: Work { steps: steps_of([1]) } })
  expect forecast.finish_of(at_base(steps_of([1]))) == 11
}

expect Forecast(a_setup, calm()).finish_of(north(1 << 50)) is none

test "in a queue of any length, a transfer ends just if the link can carry it in time" (seed: Int) {
  var rng = random.new(seed)
  rate = rng.between(100, [1000, 10_000_000_000][rng.below(2)])
  window = Window { opens: 0, length: rng.between(1, 1440), rate, reserved: 0 }
  link = Frozen.of(LinkRoom(Timetable { windows: [window] }, 100))
  var forecast = Forecast(a_setup, Outlook { ..calm(), link })

  // The queue grows until its bytes are past counting in 64 bits.
  room = horizon / 1440 * window.length * (60 * rate - 1000)
  var queued: i128 = 0
  while queued <= Int.max_value() {
    bytes = 1_000_000_000_000_000 - rng.below(2) * rng.below(1_000_000_000_000_000)
    queued += bytes
    transfer = north(bytes)
    expect (forecast.finish_of(transfer) is not none) == (queued <= room)
    forecast.book(transfer)
  }
}
