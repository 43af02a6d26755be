// The `key=value` pairs on one line of a scenario.
import ./chain { Priority, Site }
import ./scenario { Equipment, MachineCount }
import ./series { Times, max_times }
import ./units { ByteCount, BytesPerSecond, Minutes, Percent }

pub data Mistake { message: Text }

// Reading a pair removes it, so any that are left at the end are unknown.
pub type Fields { unread: Map<Text, Text> }

pub fn Fields.new(words: [Str]) -> Fields {
  var unread = Map<Text, Text>()
  for word in words {
    (key, some(value)) = word.cut('=')
      else fail Mistake { message: "expected key=value, but found {word}" }
    if unread.has(key) { fail Mistake { message: "{key}= is given twice" } }
    unread[key] = value
  }

  Fields { unread }
}

pub fn Fields.has(self, key: Str) -> Bool { @unread.has(key) }

pub fn Fields.finish(self) {
  if not @unread.is_empty() {
    fail Mistake { message: "{@unread.key_at(0)}= isn't known here" }
  }
}

fn Fields.value<T: Owned>(edit self, key: Str, expected: Str, parse: fn(Str) -> T?) -> T {
  text = @unread.swap_remove(key) else fail Mistake { message: "{key}= is missing" }
  parse(text) else fail Mistake { message: "{key}={text} should be {expected}" }
}

pub fn Fields.time(edit self, key: Str) -> Minutes {
  @value(key, "whole minutes up to 3650d, such as 1d2h30m", units.parse_minutes)
}

pub fn Fields.length(edit self, key: Str) -> Minutes {
  minutes = @time(key)
  if minutes == 0 { fail Mistake { message: "{key}= should be at least 1m" } }
  minutes
}

pub fn Fields.bytes(edit self, key: Str) -> ByteCount {
  if @unread.get(key) is some(text) and text.ends_with("b") {
    fail Mistake { message: "{key}={text} should be bytes, with a capital B, since b means bits" }
  }

  @value(key, "whole bytes, from 1B to 1PB", units.parse_bytes)
}

pub fn Fields.rate(edit self, key: Str) -> BytesPerSecond {
  @value(key, "whole bytes a second, with a capital B, from 0B/s to 10GB/s", units.parse_rate)
}

pub fn Fields.percent(edit self, key: Str) -> Percent {
  @value(key, "a whole number from 0% to 100%", units.parse_percent)
}

pub fn Fields.site(edit self, key: Str) -> Site {
  @value(key, "base or mainland", text => Site.from_name(text))
}

pub fn Fields.equipment(edit self, key: Str) -> Equipment {
  @value(key, "base, mainland or link", parse_equipment)
}

fn parse_equipment(text: Str) -> Equipment? {
  if text == "link" { :link } else { :machines(try Site.from_name(text)) }
}

pub fn Fields.priority(edit self, key: Str) -> Priority {
  @value(key, "high, normal or low", text => Priority.from_name(text))
}

pub fn Fields.machines(edit self, key: Str) -> MachineCount {
  @value(key, "a whole number, at least 1", text => MachineCount.of(try text.to_int()))
}

pub fn Fields.times(edit self, key: Str) -> Times {
  @value(key, "a whole number from 1 to {max_times}", text => Times.of(try text.to_int()))
}
