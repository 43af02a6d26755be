// When a lone chain's result arrives under a fixed split, with no trouble. It's worked out a minute
// at a time, and calls none of the program's functions.
import ./scenario { Setup }

pub fn finish(setup: Setup, split: Int) -> Int {
  chain = setup.chains[0]
  var now: Int = chain.collected, size: Int = chain.size
  for step in chain.steps[..split] {
    now += step.base_time
    size = step.output
  }

  if split == chain.steps.size and chain.readers == :base { return now }
  now = after_sending(setup, now, size)
  for step in chain.steps[split..] {
    now += step.mainland_time
    size = step.output
  }

  if chain.readers == :base { after_sending(setup, now, size) } else { now }
}

fn after_sending(setup: Setup, start: Int, size: Int) -> Int {
  var now = start, left = size
  while left > 0 {
    for window in setup.timetable.windows {
      if now >= window.opens and (now - window.opens) % 1440 < window.length {
        left -= (window.rate - window.reserved) * 60 - 1000
      }
    }

    now += 1
  }

  now
}
