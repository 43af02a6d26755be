// The satellite windows, which repeat every day, and how much data they have room for.
import ./units { BytesPerSecond, Minutes, Percent, TimeOfDay, minutes_per_day }

// What a frame costs on the link, apart from the data in it.
pub const header_bytes = 1000

pub data Window {
  opens: TimeOfDay,
  length: Minutes,
  rate: BytesPerSecond,  // in each direction
  reserved: BytesPerSecond,
}

// One day's occurrence of a window. What's left of the day before the run's opens at minute 0.
pub data Pass { opens: Int, closes: Int, window: Window }

// The windows don't overlap.
pub data Timetable { windows: List<Window> = [] }

pub fn Pass.length(self) -> Int { @closes - @opens }

// The window on a link that runs at this speed. The reserve doesn't shrink with the rate.
pub fn Window.at_speed(self, speed: Percent) -> Window {
  claim result.rate <= @rate

  Window { ..self, rate: @rate * speed / 100 }
}

// The bytes that we may send each way in a minute. It's negative if the rate is below the reserve.
pub fn Window.spare(self) -> Int { (@rate - @reserved) * 60 }

// The data that fits in one minute's frame.
pub fn Window.payload(self) -> Int { max(@spare() - header_bytes, 0) }

// This goes by the time of day alone, so the first day is like any other.
pub spec fn Window.is_open_at(self, minute: Int) -> Bool {
  (minute - @opens).floor_mod(minutes_per_day) < @length
}

pub spec fn Timetable.has_one_window_at_a_time(self) -> Bool {
  every minute: Minutes { @windows.count(window => window.is_open_at(minute)) <= 1 }
}

// Whether these bytes can go one way in this minute at this speed, and leave the whole reserve
// free.
pub spec fn Timetable.has_room(self, minute: Int, bytes: Int, speed: Percent) -> Bool {
  bytes == 0 or any window in @windows {
    window.is_open_at(minute) and bytes + 60 * window.reserved <= 60 * (window.rate * speed / 100)
  }
}

pub fn Window.overlaps(self, other: Window) -> Bool {
  claim every minute: Minutes {
    if @is_open_at(minute) and other.is_open_at(minute) { result }
  }

  (other.opens - @opens).floor_mod(minutes_per_day) < @length
    or (@opens - other.opens).floor_mod(minutes_per_day) < other.length
}

pub fn Timetable.pass_at(self, minute: Minutes) -> Pass? {
  claim if result is some(pass) { 0 <= pass.opens <= minute < pass.closes }
  claim if result is some(pass) { @windows.has(pass.window) and pass.window.is_open_at(minute) }
  claim if result is none {
    every window in @windows { not window.is_open_at(minute) }
  }

  of_day = minute % minutes_per_day
  for window in @windows {
    open_for = of_day - window.opens + if of_day < window.opens { minutes_per_day } else { 0 }
    if open_for < window.length {
      opens = minute - open_for
      return Pass { opens: max(opens, 0), closes: opens + window.length, window }
    }
  }

  none
}
