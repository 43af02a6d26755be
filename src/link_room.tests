import random
import ./models/model
import ./random_runs/worlds
import ./timetable { Window }

test "the totals agree with adding up each minute" {
  morning = Window { opens: 120, length: 60, rate: 150, reserved: 50 }
  midnight = Window { opens: 1410, length: 90, rate: 50, reserved: 0 }
  given = Timetable { windows: each([midnight, morning], [Window { ..midnight, length: 1440 }]) }
  link = LinkRoom(given, 100)
  var total = 0
  for minute in 0..3 * minutes_per_day {
    expect link.payload_before(minute) == total
    if given.pass_at(minute) is some(pass) {
      expect link.minute_reaching(total + 1) == minute + 1
      total += pass.window.payload()
      expect link.minute_reaching(total) == minute + 1
    }
  }
}

expect LinkRoom(Timetable {}, 100).minute_reaching(1) is none

test "a timetable has the same room in each minute of the first day as of the next" (
  seed: Int,
  slow: Percent,
) {
  var rng = random.new(seed), total = 0
  setup = worlds.setup(edit rng, 0)
  speed = each(100, slow)
  link = LinkRoom(setup.timetable, speed)
  slowed = model.slowed(setup, speed)
  for minute in 0..2 * minutes_per_day {
    expect link.payload_before(minute) == total
    room = model.room_at(slowed, minute + minutes_per_day)
    if room > 0 {
      expect [1, room].all(bytes => link.minute_reaching(total + bytes) == minute + 1)
    }

    total += room
  }
}
