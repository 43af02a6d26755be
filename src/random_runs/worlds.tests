// Random scenarios, scaled so that computing and shipping are both often worth choosing.
import random { Rng }
import ../chain { Chain, Site, Step }
import ../scenario { Noise, Scenario, Setup, Slowdown, Trouble }
import ../simulation
import ../timeline { Period }
import ../timetable { Timetable, Window }
import ../units { Percent, horizon }

pub fn stormy(seed: Int) -> Scenario {
  var rng = random.new(seed)
  given = setup(edit rng, 5)
  Scenario { setup: given, trouble: trouble(edit rng, given) }
}

// A stormy world in which most chains can expire. Many do so within minutes of when they'd have
// been published, since that's when their last data and news are on the link.
pub fn perishable(seed: Int) -> Scenario {
  var world = stormy(seed), rng = random.new(seed)
  for id in 0..world.setup.chains.size {
    if rng.chance(0.2) { continue }
    published = simulation.run(world, seed).publication(id) else panic("it has no expiry yet")
    edit subject = world.setup.chains[id]
    wait = published.at - subject.collected
    expires = if rng.chance(0.5) {
      rng.between(1, 2 * wait)
    } else {
      rng.between(max(wait - 3, 1), wait + 3)
    }

    subject.expires = expires
    subject.due = min(subject.due, expires)
  }

  world
}

// The same world, in which the link also slows down or stops a few times.
pub fn iced(take world: Scenario, seed: Int) -> Scenario {
  var rng = random.new(~seed)
  for _ in 0..rng.between(1, 6) {
    var period = random_period(edit rng, world.setup)
    if rng.chance(0.5) { period.start = rng.below(1440) }
    speed = random_link_speed(edit rng, world.setup.timetable)
    world.trouble.slowdowns.push(Slowdown { equipment: :link, period, speed })
  }

  world
}

// It may leave a window no room, but never just a trickle, since the plain forecast would have to
// walk through years of minutes. forecast.tests has that case.
pub fn random_link_speed(edit rng: Rng, given: Timetable) -> Percent {
  loop {
    speed = if rng.chance(0.1) { 0 } else { rng.between(1, 100) }
    if not given.windows.any(each => 0 < each.rate * speed / 100 - each.reserved < 100) {
      return speed
    }
  }
}

pub fn setup(edit rng: Rng, chain_count: Size) -> Setup {
  var chains = List.filled_by(chain_count, id => random_chain(edit rng, id))
  chains.sort_by(each => each.deadline())
  Setup {
    base_machines: rng.between(1, 3),
    mainland_machines: rng.between(1, 3),
    timetable: random_timetable(edit rng),
    chains,
  }
}

// Windows may touch, be a minute long or cross midnight. The first is long enough to be of use.
fn random_timetable(edit rng: Rng) -> Timetable {
  var windows = List<Window>(), opens = rng.below(1440)
  for index in 0..rng.between(1, 3) {
    length = if index > 0 and rng.chance(0.3) { rng.between(1, 6) } else { rng.between(60, 240) }
    reserved = rng.below(2000)
    windows.push(Window {
      opens: opens % 1440,
      length,
      rate: reserved + rng.between(500, 2000),
      reserved,
    })

    opens += length + rng.below(2) * rng.below(240)
  }

  Timetable { windows }
}

fn random_site(edit rng: Rng) -> Site { Site.all[rng.below(2)] }

fn random_size(edit rng: Rng) -> Int { rng.between(1, [1000, 500_000, 4_000_000][rng.below(3)]) }

fn random_chain(edit rng: Rng, id: Int) -> Chain {
  steps = List.filled_by(rng.between(1, 4), index => Step {
    name: "step-{index}",
    base_time: rng.between(1, 240),
    mainland_time: rng.between(1, 40),
    output: random_size(edit rng),
  })

  Chain {
    name: "chain-{id}",
    collected: rng.below(1440),
    size: random_size(edit rng),
    readers: random_site(edit rng),
    due: rng.below(2880),
    steps,
  }
}

// Outages and slowdowns begin in the first three days' windows. The noise never stops.
fn trouble(edit rng: Rng, given: Setup) -> Trouble {
  outages = List.filled_by(rng.below(8), _ => random_period(edit rng, given))
  var slowdowns = List.filled_by(rng.below(4), _ => Slowdown {
    equipment: :machines(random_site(edit rng)),
    period: random_period(edit rng, given),
    speed: rng.below(2) * rng.below(100),
  })

  noise = Noise { lost: rng.below(50), late: rng.below(50), repeated: rng.below(50) }

  // Chains seldom queue for the mainland's machines unless those are slow for days.
  if rng.chance(0.3) {
    period = Period { start: given.timetable.windows[0].opens, length: 3 * 1440 }
    slowdowns.push(Slowdown { equipment: :machines(:mainland), period, speed: rng.between(2, 20) })
  }

  Trouble { outages, slowdowns, noise }
}

fn random_period(edit rng: Rng, given: Setup) -> Period {
  window = given.timetable.windows[rng.below(given.timetable.windows.size)]
  start = rng.below(3) * 1440 + window.opens + rng.below(window.length)
  Period { start, length: rng.between(1, [10, 100, 1500][rng.below(3)]) }
}

// After the first dataset is collected, the base slows down for good, and one whole window is lost.
// It also returns the minute by which the base has noticed both.
pub fn setbacks(edit rng: Rng, given: Setup) -> (Trouble, Int) {
  collected = given.chains[0].collected
  slow = Period { start: collected + rng.between(1, 600), length: horizon }
  slowdown = Slowdown { equipment: :machines(:base), period: slow, speed: rng.between(10, 99) }
  window = given.timetable.windows[0]
  day = if window.opens < collected { 1 } else { 0 }
  outage = Period { start: day * 1440 + window.opens, length: window.length }
  (Trouble { outages: [outage], slowdowns: [slowdown] }, max(slow.start, outage.start + 5))
}

// Several chains are under way when both sites slow down for good, and a later window may be lost.
// The last chain is the least urgent, and is collected once the base knows all of that.
pub fn crowded(seed: Int) -> Scenario {
  var rng = random.new(seed)
  var given = setup(edit rng, 5)
  given.mainland_machines = rng.between(1, 2)
  window = given.timetable.windows[0]
  for edit each in given.chains { each.collected = rng.below(window.opens + 1) }
  given.chains.sort_by(each => each.deadline())

  slow = Period { start: window.opens + rng.below(window.length), length: horizon }
  var setback = Trouble {
    slowdowns: [
      Slowdown { equipment: :machines(:mainland), period: slow, speed: rng.between(2, 20) },
      Slowdown { equipment: :machines(:base), period: slow, speed: rng.between(50, 100) },
    ],
  }

  var known_at = slow.start + 1
  if rng.chance(0.3) {
    setback.outages.push(Period { start: 1440 + window.opens, length: window.length })
    known_at = 1440 + window.opens + 5
  }

  given.chains[4].collected = known_at + rng.below(2) * rng.below(1440)
  given.chains[4].due = horizon
  Scenario { setup: given, trouble: setback }
}
