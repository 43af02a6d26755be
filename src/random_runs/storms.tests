// Random worlds with outages, slowdowns and noise, in which every rule has to hold.
import ../chain { Site }
import ../models/audit { Audit }
import ../models/mainland_shadow { MainlandShadow }
import ../models/model
import ../models/shadow { Shadow }
import ../samples { decisions_in }
import ../scenario { Scenario, Slowdown }
import ../simulation { run, run_tapped }
import ../timeline { Period }
import ../units { Percent, horizon }
import ./worlds

// A test that calls this runs twice: with the link at full speed, and with it slowing down.
fn either_link(take world: Scenario, seed: Int) -> Scenario {
  if each(false, true) { worlds.iced(world, seed) } else { world }
}

// A test that calls this runs on either link, without expiries and with them.
fn either_world(seed: Int) -> Scenario {
  either_link(if each(false, true) { worlds.perishable(seed) } else { worlds.stormy(seed) }, seed)
}

test "every rule holds through outages, slowdowns and noise" (seed: Int) {
  set_time_limit(120s)
  world = either_world(seed)
  var audit = Audit(world.setup, world.trouble)

  // It goes on for a day after the last result, to give second copies time to turn up.
  ended = run_tapped(world, seed, (tap, _) => audit.watch(tap), extra_minutes: 1440)
  expect ended.link.usage == audit.usage
  expect ended.link.data_sent == audit.data_sent
  audit.check_plans(ended.base.decisions)
  for site in Site.all {
    audit.check_inputs(ended.node_at(site))
    audit.check_expiries(ended.node_at(site))
  }

  published = ended.all_published().map(entry => entry.chain).sorted()
  expect published
    == [0, 1, 2, 3, 4].filter(id => world.setup.chains[id].expires is none or published.has(id))
}

test "in a storm, the base plans, computes and sends just as a plain version does" (seed: Int) {
  set_time_limit(120s)
  world = either_world(seed)
  var plain = Shadow(world)
  ended = run_tapped(world, seed, (tap, so_far) => {
    plain.follow(tap)
    expect so_far.base.decisions == plain.decisions
  })

  expect ended.base.node.finished_steps == plain.finished_steps
}

test "in a storm, the mainland computes and reports just as a plain version does" (seed: Int) {
  set_time_limit(120s)
  world = either_world(seed)
  var plain = MainlandShadow(world)
  ended = run_tapped(world, seed, (tap, _) => plain.follow(tap))
  expect ended.mainland.finished_steps == plain.finished_steps
  expect ended.mainland.ledger.entries == plain.published
}

test "whatever the link does, readers at a base with machines to spare wait no longer than it takes" (
  seed: Int,
) {
  var world = either_link(worlds.stormy(seed), seed)
  world.setup.base_machines = world.setup.chains.size
  world.trouble.slowdowns.retain(each => each.equipment != :machines(:base))
  ended = run(world, seed)
  for id, each in world.setup.chains {
    if each.readers != :base { continue }
    expect ended.publication(id) is some(published)
      and published.at <= each.collected + each.steps.sum(step => step.base_time)
  }
}

test "in a storm, the base never finishes more work than its machines had time for" (seed: Int) {
  world = worlds.stormy(seed)
  var done = List<(Int, Int)>()  // when each step ended, and how long it takes
  for id, finished in run(world, seed).base.node.finished_steps {
    for each in finished {
      done.push((each.at, world.setup.chains[id].steps[each.step].base_time))
    }
  }

  first = world.setup.chains.map(each => each.collected).min() else panic("there are five chains")
  for (until, _) in done {
    minutes = done.sum(((at, length)) => if at <= until { length } else { 0 })
    expect minutes <= world.setup.base_machines * (until - first)
  }
}

test "in a storm, a link that's always slow is like a timetable with lower rates" (
  seed: Int,
  speed: Percent,
) {
  var world = Scenario { ..worlds.stormy(seed), time_limit: 5 * 1440 }
  plain = run(Scenario { ..world, setup: model.slowed(world.setup, speed) }, seed)
  period = Period { start: 0, length: horizon }
  world.trouble.slowdowns.push(Slowdown { equipment: :link, period, speed })
  ended = run(world, seed)
  expect decisions_in(ended) == decisions_in(plain)
  expect ended.all_published() == plain.all_published()
  expect ended.link.data_sent == plain.link.data_sent
}

test "a run ends at the last publication, or the last expiry of an unpublished chain" (seed: Int) {
  world = worlds.perishable(seed)
  ended = run(world, seed)
  var last = 0
  for id, subject in world.setup.chains {
    if ended.publication(id) is some(published) {
      last = max(last, published.at)
    } else {
      last = max(last, subject.collected + (subject.expires else panic("it never arrived")))
    }
  }

  expect ended.now == last
}
