// Times, sizes and rates, as a scenario writes them and the report prints them.
import settings
import time

pub const minutes_per_day = 24 * 60

// With these limits, all the bytes that the fastest link carries by the horizon fit in an Int.
pub const horizon = 3650 * minutes_per_day
const max_bytes = 1_000_000_000_000_000
const max_rate = 10_000_000_000

// A length of time, or a time counted from the start of the run.
pub type Minutes = Int where 0 <= it <= horizon
pub type TimeOfDay = Int where 0 <= it < minutes_per_day
pub type ByteCount = Int where 1 <= it <= max_bytes
pub type BytesPerSecond = Int where 0 <= it <= max_rate
pub type Percent = Int where 0 <= it <= 100

pub fn parse_minutes(text: Str) -> Minutes? {
  duration = try time.parse_duration(text)
  if duration.round_down(1m) != duration { return none }
  Minutes.of(duration / 1m)
}

pub fn parse_bytes(text: Str) -> ByteCount? {
  ByteCount.of(try settings.SizeBase.decimal.parse_size(text))
}

// The B has to be a capital, since a link's "Mb/s" means bits.
pub fn parse_rate(text: Str) -> BytesPerSecond? {
  if not text.ends_with("B/s") { return none }
  BytesPerSecond.of(try settings.SizeBase.decimal.parse_size(text.trim_suffix("/s")))
}

pub fn parse_percent(text: Str) -> Percent? {
  digits = try text.strip_suffix("%")
  Percent.of(try digits.to_int())
}

pub fn show_time(minute: Int) -> Text {
  of_day = minute % minutes_per_day
  "{minute / minutes_per_day}d {(of_day / 60).zero_pad(2)}:{(of_day % 60).zero_pad(2)}"
}

pub fn show_length(minutes: Int) -> Text {
  parts = [(minutes / minutes_per_day, "d"), (minutes / 60 % 24, "h"), (minutes % 60, "m")]
  var text = ""
  for (count, unit) in parts {
    if count > 0 { text.add("{count}{unit}") }
  }

  if text.is_empty() { "0m" } else { text }
}

// Rounds down to a tenth of the unit.
pub fn show_bytes(bytes: Int) -> Text {
  var text = "{bytes} B", tenths = bytes / 100
  for unit in ["kB", "MB", "GB", "TB", "PB"] {
    if tenths < 10 { break }
    text = "{tenths / 10}.{tenths % 10} {unit}"
    tenths /= 1000
  }

  text
}

// Nothing is rounded, since readers add up rates to see that the reserve was kept.
pub fn show_rate(bytes_per_second: Int) -> Text {
  var text = "{bytes_per_second} B/s"
  for (unit, places) in [("kB", 3), ("MB", 6), ("GB", 9)] {
    scale = 10.pow(places)
    if bytes_per_second < scale { break }
    var decimals = (bytes_per_second % scale).zero_pad(places)
    while decimals.size > 1 and decimals.ends_with("0") { _ = decimals.pop() }
    text = "{bytes_per_second / scale}.{decimals} {unit}/s"
  }

  text
}
