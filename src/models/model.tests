// Plain answers about a scenario, for the tests. They call none of the program's functions.
import ../chain { Chain }
import ../scenario { Equipment, Setup, Trouble }
import ../spans { Span }
import ../timetable { Pass }

// When a lone chain's result arrives under a fixed split, with no trouble.
pub fn finish(setup: Setup, split: Int) -> Int {
  chain = setup.chains[0]
  var now: Int = chain.collected, size: Int = chain.size
  for step in chain.steps[..split] {
    now += step.base_time
    size = step.output
  }

  if split == chain.steps.size and chain.readers == :base { return now }
  now = after_sending(setup, now, size)
  for step in chain.steps[split..] {
    now += step.mainland_time
    size = step.output
  }

  if chain.readers == :base { after_sending(setup, now, size) } else { now }
}

fn after_sending(setup: Setup, start: Int, size: Int) -> Int {
  var now = start, left = size
  while left > 0 {
    left -= room_at(setup, now)
    now += 1
  }

  now
}

pub fn pass_at(setup: Setup, minute: Int) -> Pass? {
  for window in setup.timetable.windows {
    today = minute / 1440 * 1440 + window.opens
    for opens in [today - 1440, today] {
      if max(opens, 0) <= minute < opens + window.length {
        return Pass { opens: max(opens, 0), closes: opens + window.length, window }
      }
    }
  }

  none
}

// The data that can be sent each way in this minute.
pub fn room_at(setup: Setup, minute: Int) -> Int {
  pass = pass_at(setup, minute) else return 0
  max((pass.window.rate - pass.window.reserved) * 60 - 1000, 0)
}

// The setup whose timetable gives the rates of a link at this speed.
pub fn slowed(take setup: Setup, percent: Int) -> Setup {
  for edit window in setup.timetable.windows {
    window.rate = (percent * window.rate).floor_div(100)
  }

  setup
}

pub fn speed_at(trouble: Trouble, equipment: Equipment, minute: Int) -> Int {
  trouble.slowdowns
      .filter(each => each.equipment == equipment)
      .filter(each => 0 <= minute - each.period.start < each.period.length)
      .map(each => each.speed)
      .min()
    else 100
}

// Whether the sites still serve a chain during this minute, and hear of it as the minute ends.
pub fn is_wanted(subject: Chain, minute: Int) -> Bool {
  expires = subject.expires else return true
  minute - subject.collected < expires
}

pub fn size_at(subject: Chain, stage: Int) -> Int {
  subject.steps[..stage].last()?.output else subject.size
}

// How many different bytes are in spans that may overlap.
pub fn covered(pieces: [Span]) -> Int {
  var count = 0, reached = 0
  for span in pieces.sorted_by(each => each.start) {
    count += max(span.end - max(span.start, reached), 0)
    reached = max(reached, span.end)
  }

  count
}
