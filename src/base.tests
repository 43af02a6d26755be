import random
import ./frame { Chunk }
import ./node { a_window, frame_from, publish_first, two_chains }
import ./random_runs/worlds
import ./spans { Span }
import ./timetable { Window }
import ./workload

test "the most urgent chain gets the link, and only what isn't reserved" {
  var base = Base(two_chains(:mainland))
  base.collect(1)
  base.collect(0)
  base.begin_minute(0, 0, 100)
  expect frame_from(edit base.node, 0).chunks
    == [Chunk { chain: 0, stage: 0, span: Span { start: 0, end: 5000 } }]
  expect base.node.transmit(1, Window { ..a_window, reserved: 134 }) is none
}

test "the base keeps a published chain's job, unlisted, until the mainland has dropped its own" {
  var base = Base(two_chains(:base)), mainland = Node(:mainland, two_chains(:base))
  base.collect(0)
  base.begin_minute(0, 0, 100)
  _ = mainland.receive(1, frame_from(edit base.node, 0))
  publish_first(edit base.node, 1)
  base.receive(2, frame_from(edit mainland, 1))
  expect base.node.workload.jobs().size == 1

  news = frame_from(edit base.node, 2)
  expect news.statuses.is_empty()
  _ = mainland.receive(3, news)
  base.receive(4, frame_from(edit mainland, 3))
  expect base.node.workload.jobs().is_empty()
}

// The mainland's frames are sent from minute 0 on, one a minute, and arrive at these minutes.
fn reason_after(arrivals: [Minutes]) -> Reason? {
  var base = Base(two_chains(:base))
  for sent_at, now in arrivals { base.receive(now, Frame { sent_at, speed: 100 }) }
  base.review_reason
}

expect reason_after([1, 2]) is none
expect reason_after([1, 3]) == :late_news

test "a receipt for data that seemed lost prompts a review" {
  var base = Base(two_chains(:base)), mainland = Node(:mainland, two_chains(:base))
  base.collect(0)
  base.begin_minute(0, 0, 100)
  delayed = frame_from(edit base.node, 0)
  base.receive(2, frame_from(edit mainland, 1))
  base.begin_minute(2, 0, 100)
  _ = mainland.receive(2, delayed)
  base.receive(3, frame_from(edit mainland, 2))
  expect base.review_reason == :late_news
}

test "the link's speed ranks after the mainland's as a reason, and before a new dataset" {
  (speed, reason) = each((50, Reason.mainland_speed), (100, Reason.link_speed))
  var base = Base(two_chains(:base))
  base.collect(0)
  base.receive(1, Frame { sent_at: 0, speed })
  base.begin_minute(1, 100, 50)
  expect base.decisions.map(logged => logged.reason) == [reason]
}

test "a chain is dropped at its expiry, with no review" {
  var base = Base(two_chains(:mainland, first_expires: 3))
  base.collect(0)
  base.begin_minute(0, 100, 100)
  base.node.collect(1)  // This asks for no review, but any review would give it a plan.
  base.begin_minute(2, 100, 100)
  expect base.node.workload.jobs().map(each => each.id) == [0, 1]
  for now in 3..=4 {
    base.begin_minute(now, 100, 100)
    expect base.node.workload.jobs().map(each => each.id) == [1] and base.decisions.size == 1
  }
}

test "news of a publication prompts a review only if it comes by the expiry" {
  now = each(3, 4)
  var base = Base(two_chains(:mainland, first_expires: 3))
  base.node.collect(1)  // This asks for no review, but any review would give it a plan.
  base.receive(now, Frame { sent_at: now - 1, speed: 100, published: [0] })
  base.begin_minute(now, 100, 100)
  expect base.decisions.first()?.reason == if now == 3 { Reason.chain_finished } else { none }
}

// Each minute goes through `jobs`, so whatever piles up there slows the rest of the run.
test "while it hears nothing, the base has no more jobs than unpublished chains" (seed: Int) {
  var rng = random.new(seed)
  var setup = worlds.setup(edit rng, 12)
  setup.base_machines = 12
  for edit each in setup.chains { each.readers = :base }

  var base = Base(setup)
  for now in 0..2 * 1440 {
    for id, each in setup.chains {
      if each.collected == now { base.collect(id) }
    }

    base.begin_minute(now, 100, 100)
    if setup.timetable.pass_at(now) is some(pass) {
      _ = base.node.transmit(now, pass.window)
    } else {
      collected = setup.chains.count(each => each.collected <= now)
      expect base.node.workload.jobs().size == collected - base.node.ledger.entries.size
    }

    base.node.work(now + 1)
  }
}

test "a published chain's data that seemed lost may turn up, until the chain expires" {
  setup = two_chains(:base, first_expires: 10)
  var base = Base(setup), mainland = Node(:mainland, setup)
  base.collect(0)
  for now in 0..4 {
    base.begin_minute(now, 0, 100)
    _ = mainland.receive(now + 1, frame_from(edit base.node, now))
  }

  publish_first(edit base.node, 4)
  heard_at = each(10, 11)
  base.begin_minute(heard_at - 1, 0, 100)
  expect base.node.workload.jobs().is_empty()

  base.receive(heard_at, frame_from(edit mainland, 9))
  expect base.node.workload.jobs().filter_map(each => each.peer?.as_of)
    == if heard_at == 10 { [9] } else { [] }
  expect workload.dormant_ids(base.node.workload).is_empty()
  base.begin_minute(heard_at, 0, 100)
  expect base.node.workload.jobs().is_empty()
}
