import ./chain { Chain }
import ./models/audit { Tap }
import ./parser
import ./random_runs/worlds
import ./samples { decisions_in }
import ./scenario { Trouble }
import ./units { horizon }

// The window is open from minute 60 to 120, and carries 59 kB of data a minute.
fn story(lines: Str) -> Simulation {
  run(parser.parse("window at=1h for=1h rate=2kB/s reserved=1kB/s\n{lines}"), 1)
}

// The least urgent chain, whose planned work outlasts the run. It leaves no machine for spare work,
// so a story's own chain is computed at the base only while its plan says so.
const chore =
  "chain chore at=0m size=1PB readers=base due=9d\nstep grind base=40d mainland=1m output=1B"

// Each of the base's decisions but the chore's, as its time, its reason and the split that it
// chose.
fn Simulation.choices(self) -> List<(Int, base.Reason, Int)> {
  @base.decisions
    .filter(logged => @scenario.setup.chains[logged.decision.chain].name != "chore")
    .map(logged => (Int(logged.at), logged.reason, Int(logged.decision.chosen.split)))
}

fn Simulation.go_on_for(edit self, minutes: Int) {
  for _ in 0..minutes { @tick() }
}

test "the base reduces the data, and the mainland does the heavy step" {
  ended = story("""
    chain radar at=0m size=1GB readers=mainland due=1d
    step reduce base=30m mainland=1m output=590kB
    step invert base=5d mainland=20m output=1kB
    """)
  expect ended.choices() == [(0, :new_dataset, 1)]
  expect ended.all_published() == [Publication { chain: 0, at: 90, computed_at: :mainland }]
}

test "a transfer that's broken off resumes in the next window" {
  // It needs 80 minutes of the link, and gets 30 on the first day. The outage takes the receipt for
  // the last of those, so 51 are left.
  ended = story("""
    chain radar at=0m size=4720kB readers=mainland due=1d
    step invert base=5d mainland=20m output=1kB
    outage at=90m for=1h
    """)
  expect ended.choices() == [(0, :new_dataset, 0)]
  expect ended.publication(0)?.at == 1440 + 60 + 51 + 20
}

test "a result that's lost on its way south is sent again as the next window opens" {
  ended = story("""
    chain ice at=0m size=59kB readers=base due=1d
    step map base=5d mainland=20m output=1kB
    outage at=80m for=1h
    """)
  expect ended.all_published() == [Publication { chain: 0, at: 1440 + 61, computed_at: :mainland }]
}

test "losing a window doesn't write off what was sent in the one before" {
  // The last piece is sent in minute 119, too late for a receipt that day.
  var ended = story("""
    chain ice at=0m size=3540kB readers=mainland due=1d
    step map base=5h mainland=20m output=1kB
    outage at=1d for=1d
    """)
  ended.go_on_for(2880)
  expect ended.choices() == [(0, :new_dataset, 0)]
  expect ended.all_published() == [Publication { chain: 0, at: 140, computed_at: :mainland }]
}

test "the base ships the raw data after all when its machine falls behind" {
  ended = story("""
    chain ice at=0m size=2950kB readers=base due=1d
    step map base=100m mainland=5m output=1kB
    slowdown site=base at=20m for=1d speed=50%
    """)
  expect ended.choices() == [(0, :new_dataset, 1), (20, :base_speed, 0)]
  expect ended.all_published() == [Publication { chain: 0, at: 116, computed_at: :mainland }]
}

test "the base takes the work back when it hears that the mainland has stopped" {
  (other_work, finish) = each(("", 100), (chore, 171))
  ended = story("""
    chain ice at=0m size=59kB readers=base due=1d
    step map base=100m mainland=20m output=1kB
    slowdown site=mainland at=70m for=1d speed=0%
    {other_work}
    """)
  expect ended.choices() == [(0, :new_dataset, 0), (71, :mainland_speed, 1)]
  expect ended.all_published() == [Publication { chain: 0, at: finish, computed_at: :base }]
}

test "the base takes the work back when the window closes without the result" {
  // The result is sent at minute 118. Two silent minutes are too few to lose the window.
  (other_work, finish) = each(("", 300), (chore, 420))
  ended = story("""
    chain ice at=0m size=59kB readers=base due=1d
    step map base=5h mainland=57m output=1kB
    outage at=118m for=2m
    {other_work}
    """)
  expect ended.choices() == [(0, :new_dataset, 0), (120, :window_closed, 1)]
  expect ended.all_published() == [Publication { chain: 0, at: finish, computed_at: :base }]
}

test "the base takes the work back when one lost frame makes the result miss the window" {
  // The round trip needs the window's every minute. The frame of minute 71 shows the loss.
  (other_work, finish) = each(("", 300), (chore, 372))
  ended = story("""
    chain ice at=0m size=2950kB readers=base due=1d
    step map base=5h mainland=9m output=1kB
    outage at=70m for=1m
    {other_work}
    """)
  expect ended.choices() == [(0, :new_dataset, 0), (72, :data_lost, 1)]
  expect ended.all_published() == [Publication { chain: 0, at: finish, computed_at: :base }]
}

test "the base takes the work back as soon as a lost piece makes the result miss the window" {
  // The result needs every minute from 70 on. The frame of minute 76 comes with a piece missing.
  (other_work, finish) = each(("", 300), (chore, 377))
  ended = story("""
    chain ice at=0m size=59kB readers=base due=400m
    step map base=5h mainland=9m output=2950kB
    outage at=75m for=1m
    {other_work}
    """)
  expect ended.choices() == [(0, :new_dataset, 0), (77, :result_coming, 1)]
  expect ended.all_published() == [Publication { chain: 0, at: finish, computed_at: :base }]
}

test "after a gap in the news, the base sees that the mainland has fallen behind" {
  // The round trip needs the window's every minute. The frame of minute 72 is two minutes' work
  // short.
  (other_work, finish) = each(("", 300), (chore, 373))
  ended = story("""
    chain ice at=0m size=59kB readers=base due=1d
    step map base=5h mainland=58m output=1kB
    outage at=70m for=2m
    slowdown site=mainland at=70m for=2m speed=0%
    {other_work}
    """)
  expect ended.choices() == [(0, :new_dataset, 0), (73, :late_news, 1)]
  expect ended.all_published() == [Publication { chain: 0, at: finish, computed_at: :base }]
}

test "when another chain finishes, the base sees that a result will miss the window" {
  // The result needs the window's last ten minutes. At minute 115, eight of its pieces are left,
  // and the link has been silent since 112.
  ended = story("""
    chain ice at=0m size=59kB readers=base due=1d
    step map base=5h mainland=49m output=590kB
    chain wind at=0m size=1GB readers=base due=2d
    step mean base=115m mainland=1m output=1kB
    outage at=112m for=4m
    """)
  expect ended.choices() == [(0, :new_dataset, 0), (0, :new_dataset, 1), (115, :chain_finished, 1)]
  expect ended.publication(0) == Publication { chain: 0, at: 415, computed_at: :base }
}

test "the base ships a chain when a more urgent dataset takes its machine" {
  ended = story("""
    chain wind at=20m size=1GB readers=base due=1h
    step mean base=30m mainland=1m output=1kB
    chain ice at=0m size=2950kB readers=base due=1d
    step map base=100m mainland=5m output=1kB
    """)
  expect ended.choices() == [(0, :new_dataset, 1), (20, :new_dataset, 1), (20, :new_dataset, 0)]
  expect ended.publication(1) == Publication { chain: 1, at: 116, computed_at: :mainland }
}

test "a plan that changes back still has the bytes that it sent" {
  // It needs 30 minutes of the link. 20 come before the outage, and 10 from minute 91.
  ended = story("""
    chain ice at=0m size=1770kB readers=base due=1d
    step map base=5h mainland=5m output=1kB
    outage at=80m for=10m
    """)
  expect ended.choices() == [(0, :new_dataset, 0), (85, :window_lost, 1), (91, :contact_made, 0)]
  expect ended.all_published() == [Publication { chain: 0, at: 107, computed_at: :mainland }]
}

test "both sites finish a step in an outage, and readers at the base get one result" {
  (other_work, finish) = each(("", 300), (chore, 385))
  var ended = story("""
    chain ice at=0m size=590kB readers=base due=1d
    step map base=5h mainland=20m output=1kB
    outage at=80m for=1h
    {other_work}
    """)
  ended.go_on_for(1440)
  expect ended.choices() == [(0, :new_dataset, 0), (85, :window_lost, 1)]
  expect ended.mainland.finished_steps[0] == [node.FinishedStep { step: 0, at: 90 }]
  expect ended.all_published() == [Publication { chain: 0, at: finish, computed_at: :base }]
}

test "both sites finish a step after a lost receipt, and readers on the mainland get one result" {
  (other_work, finish) = each(("", 360), (chore, 375))
  var ended = story("""
    chain ice at=1h size=590kB readers=mainland due=1d
    step map base=5h mainland=20m output=1kB
    outage at=70m for=1h
    {other_work}
    """)
  ended.go_on_for(2880)
  expect ended.choices() == [(60, :new_dataset, 0), (75, :window_lost, 1)]
  expect ended.base.node.finished_steps[0] == [node.FinishedStep { step: 0, at: finish }]
  expect ended.all_published() == [Publication { chain: 0, at: 90, computed_at: :mainland }]
}

test "a chain isn't shipped to a mainland that's busy with one that the base took back" {
  // The mainland's one machine has ice until minute 985. If it were free, wind would end at 91.
  ended = story("""
    machines base=2 mainland=1
    chain ice at=0m size=59kB readers=base due=7h
    step map base=5h mainland=50m output=1kB
    chain wind at=70m size=59kB readers=mainland due=7h
    step mean base=30m mainland=1m output=1kB
    slowdown site=mainland at=65m for=2d speed=5%
    """)
  expect ended.publication(1) == Publication { chain: 1, at: 101, computed_at: :base }
  expect ended.choices() == [(0, :new_dataset, 0), (66, :mainland_speed, 1), (70, :new_dataset, 1)]
}

test "the mainland is busy with a published chain until the base has been able to tell it" {
  // The base publishes ice after the window, and the mainland hears at minute 1501. Wind waits
  // there from minute 71 until then, and takes 50 minutes.
  (other_work, finish) = each(("", 300), (chore, 366))
  ended = story("""
    machines base=1 mainland=1
    chain ice at=0m size=59kB readers=base due=7h
    step map base=5h mainland=50m output=1kB
    chain wind at=70m size=59kB readers=mainland due=2d
    step mean base=5d mainland=1m output=1kB
    chain snow at=400m size=59kB readers=mainland due=2d
    step sum base=5d mainland=1m output=1kB
    slowdown site=mainland at=65m for=2d speed=2%
    {other_work}
    """)
  expect ended.all_published().map(entry => entry.at) == [finish, 1551, 1601]
  expect ended.base.decisions.last_items(3).map(logged => logged.decision.chosen.finish)
    == [finish, 1551, 1601]
}

test "spare work publishes a result while the mainland is still working on it, and only once" {
  // The mainland would have the result back at minute 82, but slows down unheard.
  var ended = story("""
    chain ice at=0m size=59kB readers=base due=1d
    step map base=83m mainland=20m output=1kB
    outage at=79m for=4m
    slowdown site=mainland at=79m for=1d speed=1%
    """)
  ended.go_on_for(1440)
  expect ended.choices() == [(0, :new_dataset, 0)]
  expect ended.all_published() == [Publication { chain: 0, at: 83, computed_at: :base }]
  expect ended.mainland.finished_steps.is_empty()
}

test "spare work for mainland readers sends nothing until a review changes the plan" {
  // The raw data's last piece is lost, which the base learns from the next window's first frame.
  ended = story("""
    chain ice at=0m size=3540kB readers=mainland due=1d
    step map base=141m mainland=20m output=1kB
    outage at=119m for=1m
    """)
  expect ended.base.node.finished_steps[0] == [node.FinishedStep { step: 0, at: 141 }]
  expect ended.choices() == [(0, :new_dataset, 0), (1501, :contact_made, 1)]
  expect ended.all_published() == [Publication { chain: 0, at: 1502, computed_at: :base }]
}

test "planned work of low priority comes before spare work of high priority" {
  ended = story("""
    chain ice at=0m size=59kB readers=base due=1h priority=high
    step trim base=10m mainland=1m output=1GB
    step map base=5h mainland=1m output=1kB
    chain wind at=0m size=1GB readers=base due=1d priority=low
    step mean base=30m mainland=1m output=1kB
    """)
  expect ended.publication(1)?.at == 30
  expect ended.base.node.finished_steps[0] == [node.FinishedStep { step: 0, at: 40 }]
}

test "a result is published exactly at its expiry and no later, however it reaches its readers" {
  (readers, size, base_time, finish) = each(
    ("base", "1GB", "10m", 10),
    ("mainland", "1GB", "10m", 61),
    ("mainland", "1kB", "5d", 81),
    ("base", "1kB", "5d", 82),
  )
  expires = finish - each(0, 1)
  var ended = story("""
    run for=1d
    chain ice at=0m size={size} readers={readers} due=1m expires={expires}m
    step map base={base_time} mainland=20m output=1kB
    """)
  ended.go_on_for(60)
  expect ended.publication(0)?.at == if expires == finish { finish } else { none }
}

test "a chain that can't make it has the link until it expires, as the next one's estimate foresees" {
  // Ice needs 50 minutes of the link, and gets 30.
  ended = story("""
    chain ice at=0m size=2950kB readers=mainland due=1h expires=90m
    step map base=5d mainland=5m output=1kB
    chain wind at=0m size=59kB readers=mainland due=1d
    step mean base=5d mainland=1m output=1kB
    """)
  expect decisions_in(ended).map(decision => decision.chosen.finish) == [115, 92]
  expect ended.all_published() == [Publication { chain: 1, at: 92, computed_at: :mainland }]
}

test "the mainland drops a published chain at its expiry, without being told" {
  // The base publishes ice at minute 300. Wind waits for the mainland's machine until 420.
  ended = story("""
    machines base=1 mainland=1
    chain ice at=0m size=59kB readers=base due=7h expires=7h
    step map base=5h mainland=50m output=1kB
    chain wind at=70m size=59kB readers=mainland due=2d
    step mean base=5d mainland=1m output=1kB
    slowdown site=mainland at=65m for=2d speed=2%
    """)
  expect ended.all_published().map(entry => entry.at) == [300, 470]
  expect decisions_in(ended).last()?.chosen.finish == 470
}

test "a review after an expiry leaves the chain out, even for the time since the mainland's report" {
  // README.md gives this limit. Wind runs from ice's expiry at minute 240, but snow's estimate has
  // it running from the report of minute 119.
  ended = story("""
    machines base=1 mainland=1
    chain ice at=0m size=59kB readers=mainland due=4h expires=4h
    step map base=9d mainland=5h output=1kB
    chain wind at=0m size=59kB readers=mainland due=2d
    step mean base=9d mainland=1d output=1kB
    chain snow at=5h size=59kB readers=mainland due=2d
    step sum base=9d mainland=1m output=1kB
    """)
  expect decisions_in(ended).map(decision => decision.chosen.finish) == [361, 1680, 1560]
  expect ended.all_published().map(entry => entry.at) == [1680, 1681]
}

test "an expiry past the horizon changes nothing" {
  ended = story("""
    chain wind at=1d size=1GB readers=base due=1h expires=3650d
    step mean base=5m mainland=1m output=1kB
    """)
  expect ended.publication(0)?.at == 1445
}

test "nothing at all is sent in a window that's wholly reserved" {
  given = parser.parse("""
    run for=2d
    window at=1h for=1h rate=2kB/s reserved=2kB/s
    chain ice at=0m size=1B readers=mainland due=1d
    step map base=1m mainland=1m output=1B
    """)
  ended = run(given, 1)
  expect ended.now == 2880 and ended.link.usage.is_empty() and ended.publication(0) is none
}

test "the whole reserve comes out of a slowed rate, even if that leaves nothing" {
  (speed, sent) = each((100, 60_000), (75, 30_000), (51, 1200), (50, 0), (49, 0), (0, 0))
  ended = story("""
    run for=61m
    chain ice at=0m size=1MB readers=mainland due=1d
    step map base=5d mainland=1m output=1MB
    slowdown site=link at=1h for=1h speed={speed}%
    """)
  expect ended.link.usage.sum(usage => usage.north.sent) == sent
  expect ended.link.usage.is_empty() == (sent == 0)
}

test "a stopped link loses the window by its silence, and the transfer resumes once there's contact" {
  // It needs 30 minutes of the link. 20 come before the stop, and 10 from minute 91.
  ended = story("""
    chain ice at=0m size=1770kB readers=base due=1d
    step map base=5h mainland=5m output=1kB
    slowdown site=link at=80m for=10m speed={each(0, 50)}%
    """)
  expect ended.choices() == [(0, :new_dataset, 0), (80, :link_speed, 1), (91, :contact_made, 0)]
  expect ended.all_published() == [Publication { chain: 0, at: 107, computed_at: :mainland }]
  expect ended.link.data_sent[0] == 1_771_000
}

test "thousands of the largest datasets wait for the link, and none will ever finish" {
  var lines = "run for=1m\n"
  for id in 0..9300 {
    lines.add("chain c{id} at=0m size=1PB readers=mainland due=1d\n")
    lines.add("step map base=1m mainland=1m output=1PB\n")
  }

  decisions = story(lines).base.decisions
  expect decisions.size == 9300 and decisions.all(logged => logged.decision.chosen.finish is none)
}

// Runs as `run` does, and shows `watch` all that was on the link in each minute.
pub fn run_tapped(
  world: Scenario,
  seed: Int,
  watch: fn(Tap, Simulation),
  extra_minutes: Int = 0,
) -> Simulation {
  var running = Simulation(world, seed), extra_left = extra_minutes
  while running.now < world.time_limit {
    if running.is_finished() {
      if extra_left == 0 { break }
      extra_left -= 1
    }

    tap = running.tapped_tick()
    watch(tap, running)
  }

  running
}

fn frames_on(take link: Network) -> List<network.Delivery> { link.deliver(horizon) }

// The link forgets the frames that it loses, so this runs the minute over one that loses none.
fn frames_about_to_be_sent(take twin: Simulation) -> List<network.Delivery> {
  twin.link = Network(Trouble {}, 0)
  twin.run_nodes()
  frames_on(twin.link)
}

fn Simulation.tapped_tick(edit self) -> Tap {
  minute = @now
  sent = frames_about_to_be_sent(self)
  @run_nodes()
  in_flight = frames_on(@link)
  @deliver_frames()
  Tap {
    minute,
    sent,
    carried: in_flight.filter(each => each.frame.sent_at == minute),
    arrived: in_flight.filter(each => each.due == @now),
  }
}

test "a run ends at the last publication, or the last expiry of an unpublished chain" (seed: Int) {
  world = worlds.perishable(seed)
  ended = run(world, seed)
  var last = 0
  for id, subject in world.setup.chains {
    if ended.publication(id) is some(published) {
      last = max(last, published.at)
    } else {
      last = max(last, subject.collected + (subject.expires else panic("it never arrived")))
    }
  }

  expect ended.now == last
}

// Collecting one more dataset, which is the least urgent, forces a review and holds nothing up.
test "once it has heard from the mainland, the base has no plan that a review would change" {
  set_time_limit(120s)
  is_iced = each(false, true)
  for seed in 0..1000 {
    var world = worlds.stormy(seed)
    if is_iced { world = worlds.iced(world, seed) }
    world.setup.chains.push(Chain { ..world.setup.chains[4], collected: horizon })
    var running = Simulation(world, seed), has_heard = false
    while running.now < world.time_limit and running.all_published().size < 5 {
      var prompted: Simulation? = if has_heard { copy running } else { none }
      running.run_nodes()
      if edit prompted is some(twin) {
        twin.base.collect(5)
        twin.run_nodes()
        expect (seed, twin.now, decisions_in(twin).filter(each => each.chain != 5))
          == (seed, running.now, decisions_in(running))
      }

      has_heard = frames_on(running.link).any(each => each.to == :base and each.due == running.now)
      running.deliver_frames()
    }
  }
}
