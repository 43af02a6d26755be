// The satellite windows, which repeat every day, and how much data they have room for.
import ./units { BytesPerSecond, Minutes, Percent, horizon, minutes_per_day }

// What a frame costs on the link, apart from the data in it.
pub const header_bytes = 1000

pub data Window {
  opens: Minutes,  // as a time of day
  length: Minutes,
  rate: BytesPerSecond,  // in each direction
  reserved: BytesPerSecond,
}

// One day's occurrence of a window. What's left of the day before the run's opens at minute 0.
pub data Pass { opens: Int, closes: Int, window: Window }

// The windows don't overlap.
pub data Timetable { windows: List<Window> = [] }

pub fn Pass.length(self) -> Int { @closes - @opens }

// The window on a link that runs at this speed. The reserve doesn't shrink with the rate.
pub fn Window.at_speed(self, speed: Percent) -> Window {
  claim result.rate <= @rate

  Window { ..self, rate: @rate * speed / 100 }
}

// The bytes that we may send each way in a minute. It's negative if the rate is below the reserve.
pub fn Window.spare(self) -> Int { (@rate - @reserved) * 60 }

// The data that fits in one minute's frame.
pub fn Window.payload(self) -> Int { max(@spare() - header_bytes, 0) }

// This goes by the time of day alone, so the first day is like any other.
pub spec fn Window.is_open_at(self, minute: Int) -> Bool {
  (minute - @opens).floor_mod(minutes_per_day) < @length
}

pub spec fn Timetable.has_one_window_at_a_time(self) -> Bool {
  every minute: Minutes { @windows.count(window => window.is_open_at(minute)) <= 1 }
}

// Whether these bytes can go one way in this minute at this speed, and leave the whole reserve
// free.
pub spec fn Timetable.has_room(self, minute: Int, bytes: Int, speed: Percent) -> Bool {
  bytes == 0 or any window in @windows {
    window.is_open_at(minute) and bytes + 60 * window.reserved <= 60 * (window.rate * speed / 100)
  }
}

pub fn Window.overlaps(self, other: Window) -> Bool {
  claim every minute: Minutes {
    if @is_open_at(minute) and other.is_open_at(minute) { result }
  }

  (other.opens - @opens).floor_mod(minutes_per_day) < @length
    or (@opens - other.opens).floor_mod(minutes_per_day) < other.length
}

fn Window.minutes_before(self, minute: Minutes) -> Int {
  past_midnight = max(@opens + @length - minutes_per_day, 0)
  elapsed = max(minute - @opens, 0)
  min(minute, past_midnight)
    + elapsed / minutes_per_day * @length
    + min(elapsed % minutes_per_day, @length)
}

pub fn Timetable.at_speed(self, speed: Percent) -> Timetable {
  if speed == 100 { return self }  // Every review calls this, and a plain copy is quicker.
  Timetable { windows: @windows.map(window => window.at_speed(speed)) }
}

pub fn Timetable.pass_at(self, minute: Minutes) -> Pass? {
  claim if result is some(pass) { 0 <= pass.opens <= minute < pass.closes }
  claim if result is some(pass) { @windows.has(pass.window) and pass.window.is_open_at(minute) }
  claim if result is none {
    every window in @windows { not window.is_open_at(minute) }
  }

  for window in @windows {
    opens = minute - (minute - window.opens).floor_mod(minutes_per_day)
    closes = opens + window.length
    if minute < closes { return Pass { opens: max(opens, 0), closes, window } }
  }

  none
}

// The data that could have been sent one way before this minute, if nothing went wrong.
pub fn Timetable.payload_before(self, minute: Minutes) -> Int {
  @windows.sum(window => window.payload() * window.minutes_before(minute))
}

// The first minute whose `payload_before` is at least `bytes`, or none if it's past the horizon.
pub fn Timetable.minute_reaching(self, bytes: Int) -> Minutes? {
  if @payload_before(horizon) < bytes { return none }
  var low: Minutes = 0, high: Minutes = horizon
  while low < high {
    middle = (low + high) / 2
    if @payload_before(middle) < bytes { low = middle + 1 } else { high = middle }
  }

  low
}
