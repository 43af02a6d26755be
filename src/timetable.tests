import random
import ./model
import ./worlds

const morning = Window { opens: 120, length: 60, rate: 150, reserved: 50 }
const midnight = Window { opens: 1410, length: 90, rate: 50, reserved: 0 }
const both = Timetable { windows: [midnight, morning] }

test "a window repeats daily, and may cross midnight" {
  expect both.pass_at(0) == Pass { opens: 0, closes: 60, window: midnight }
  expect both.pass_at(60) is none
  expect both.pass_at(119) is none
  expect both.pass_at(120) == Pass { opens: 120, closes: 180, window: morning }
  expect both.pass_at(180) is none
  expect both.pass_at(1499) == Pass { opens: 1410, closes: 1500, window: midnight }
  expect both.pass_at(1561) == Pass { opens: 1560, closes: 1620, window: morning }
}

test "the reserve and the header leave less room for data" {
  expect morning.payload() == 5000
  expect Window { ..morning, reserved: 140 }.payload() == 0
}

test "a slowed rate is rounded down to a whole byte a second, and keeps its reserve" {
  expect morning.at_speed(100) == morning
  expect morning.at_speed(51) == Window { ..morning, rate: 76 }
  expect morning.at_speed(10).payload() == 0
}

test "windows that only touch don't overlap" {
  expect not midnight.overlaps(Window { ..morning, opens: 60 })
  expect midnight.overlaps(Window { ..morning, opens: 59 })
  expect Window { ..morning, opens: 59 }.overlaps(midnight)
  expect morning.overlaps(morning)
}

test "the totals agree with adding up each minute" {
  var total = 0
  for minute in 0..3 * minutes_per_day {
    expect both.payload_before(minute) == total
    if both.pass_at(minute) is some(pass) {
      expect both.minute_reaching(total + 1) == minute + 1
      total += pass.window.payload()
      expect both.minute_reaching(total) == minute + 1
    }
  }
}

expect Timetable {}.minute_reaching(1) is none

test "a timetable has the same room in each minute of the first day as of the next" (seed: Int) {
  var rng = random.new(seed)
  setup = worlds.setup(edit rng, 0)
  given = setup.timetable
  for minute in 0..minutes_per_day {
    for at in [minute, minute + minutes_per_day] {
      expect given.pass_at(at) == model.pass_at(setup, at)
      expect given.payload_before(at + 1) - given.payload_before(at)
        == model.room_at(setup, minute + minutes_per_day)
    }
  }
}
