// Random worlds with no surprise left to come, in which estimates have to come true to the minute.
import random
import ../chain { Chain }
import ../models/model
import ../samples { decisions_in }
import ../scenario { Scenario, Slowdown, Trouble }
import ../simulation { run }
import ../timeline { Period }
import ../units { horizon }
import ./worlds

test "in calm weather, a lone chain is as quick as the best split in a plain model" (seed: Int) {
  var rng = random.new(seed)
  setup = worlds.setup(edit rng, 1)
  quickest =
    List.filled_by(setup.chains[0].steps.size + 1, split => model.finish(setup, split)).min()
  expect run(Scenario { setup }, seed).publication(0)?.at == quickest
}

test "in calm weather, chains that start together finish just when was first estimated" (
  seed: Int,
) {
  var rng = random.new(seed)
  var setup = worlds.setup(edit rng, 5)
  for edit each in setup.chains { each.collected = 0 }

  ended = run(Scenario { setup }, seed)
  expect ended.base.decisions.size == 5
  for logged in ended.base.decisions {
    expect ended.publication(logged.decision.chain) is some(published)
      and published.at == logged.decision.chosen.finish
  }
}

test "in calm weather, expiries are foreseen, and just the estimates that are past them fail" (
  seed: Int,
) {
  var rng = random.new(seed)
  var setup = worlds.setup(edit rng, 5)
  for edit each in setup.chains {
    each = Chain { ..each, collected: 0, due: 0, expires: rng.between(1, 1000) }
  }

  ended = run(Scenario { setup }, seed)
  expect ended.base.decisions.size == 5
  for decision in decisions_in(ended) {
    finish = decision.chosen.finish else panic("nothing has stopped")
    is_in_time = model.is_wanted(setup.chains[decision.chain], finish - 1)
    expect ended.publication(decision.chain)?.at == if is_in_time { finish } else { none }
  }
}

// The plain base shares the planner's rules, so this judges those rules by what really happens.
test "a plan that's changed after the last surprise finishes just when it was estimated to" {
  var changes = 0
  for seed in 0..1000 {
    var rng = random.new(seed)
    setup = worlds.setup(edit rng, 1)
    (trouble, known_at) = worlds.setbacks(edit rng, setup)
    ended = run(Scenario { setup, trouble }, seed)
    for logged in ended.base.decisions {
      if logged.at < known_at { continue }
      expect ended.publication(0) is some(published)
        and published.at == logged.decision.chosen.finish
      changes += 1
    }
  }

  expect changes >= 50
}

test "an estimate that's made once the link has slowed for good comes true, even if it's never" {
  set_time_limit(120s)
  var changes = 0
  for seed in 0..2000 {
    var rng = random.new(seed)
    setup = worlds.setup(edit rng, 1)
    period = Period {
      start: max(setup.chains[0].collected + rng.between(-60, 240), 0),
      length: horizon,
    }

    speed = worlds.random_link_speed(edit rng, setup.timetable)
    trouble = Trouble { slowdowns: [Slowdown { equipment: :link, period, speed }] }
    ended = run(Scenario { setup, trouble }, seed)
    for logged in ended.base.decisions {
      if logged.at < period.start { continue }
      expect (seed, ended.publication(0)?.at) == (seed, logged.decision.chosen.finish)
      if logged.decision.dropped is not none { changes += 1 }
    }
  }

  expect changes >= 50
}

test "among other chains too, an estimate that's made after the last surprise comes true" {
  set_time_limit(120s)
  for seed in 0..1000 {
    world = worlds.crowded(seed)
    ended = run(world, seed)
    for logged in ended.base.decisions {
      if logged.at < world.setup.chains[4].collected { continue }
      expect (seed, ended.publication(logged.decision.chain)?.at)
        == (seed, logged.decision.chosen.finish)
    }
  }
}
