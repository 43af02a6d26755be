import random
import ./models/model
import ./random_runs/worlds

const morning = Window { opens: 120, length: 60, rate: 150, reserved: 50 }
const midnight = Window { opens: 1410, length: 90, rate: 50, reserved: 0 }
const both = Timetable { windows: [midnight, morning] }

test "a window repeats daily, and may cross midnight" {
  expect both.pass_at(0) == Pass { opens: 0, closes: 60, window: midnight }
  expect both.pass_at(60) is none
  expect both.pass_at(119) is none
  expect both.pass_at(120) == Pass { opens: 120, closes: 180, window: morning }
  expect both.pass_at(180) is none
  expect both.pass_at(1499) == Pass { opens: 1410, closes: 1500, window: midnight }
  expect both.pass_at(1561) == Pass { opens: 1560, closes: 1620, window: morning }
}

test "the reserve and the header leave less room for data" {
  expect morning.payload() == 5000
  expect Window { ..morning, reserved: 140 }.payload() == 0
}

test "a slowed rate is rounded down to a whole byte a second, and keeps its reserve" {
  expect morning.at_speed(100) == morning
  expect morning.at_speed(51) == Window { ..morning, rate: 76 }
  expect morning.at_speed(10).payload() == 0
}

test "windows that only touch don't overlap" {
  expect not midnight.overlaps(Window { ..morning, opens: 60 })
  expect midnight.overlaps(Window { ..morning, opens: 59 })
  expect Window { ..morning, opens: 59 }.overlaps(midnight)
  expect morning.overlaps(morning)
}

test "a timetable is open at the same times on the first day as on the next" (seed: Int) {
  var rng = random.new(seed)
  setup = worlds.setup(edit rng, 0)
  for minute in 0..2 * minutes_per_day {
    expect setup.timetable.pass_at(minute) == model.pass_at(setup, minute)
  }
}
