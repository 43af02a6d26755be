import random
import ./samples { two_steps }
import ./spans { Span }
import ./timetable { Timetable }
import ./worlds

// It's always open, and carries 5,000 bytes of data a minute.
const a_window = Window { opens: 0, length: 1440, rate: 150, reserved: 50 }

fn node_at(site: Site, readers: Site) -> Node {
  timetable = Timetable { windows: [a_window] }
  Node(site, Setup { timetable, chains: [two_steps(readers), two_steps(readers)] })
}

fn Node.frame_at(edit self, now: Minutes) -> Frame {
  @transmit(now, a_window) else panic("the window has room")
}

fn whole(stage: chain.Stage) -> Frame {
  span = Span { start: 0, end: two_steps(:base).size_at(stage) }
  Frame { sent_at: 0, speed: 100, chunks: [Chunk { chain: 0, stage, span }] }
}

test "the most urgent chain gets the link, and only what isn't reserved" {
  var base = node_at(:base, :mainland)
  base.collect(1)
  base.collect(0)
  base.begin_minute(0, 0, 100)
  expect base.frame_at(0).chunks
    == [Chunk { chain: 0, stage: 0, span: Span { start: 0, end: 5000 } }]
  expect base.transmit(1, Window { ..a_window, reserved: 134 }) is none
}

test "a result that arrives after the site has computed its own is dropped" {
  var mainland = node_at(:mainland, :mainland)
  mainland.receive(1, whole(1))
  for until in 2..=4 { mainland.work(until) }
  mainland.receive(4, whole(2))
  expect mainland.ledger.entries == [Publication { chain: 0, at: 4, computed_at: :mainland }]
  expect mainland.workload.jobs().is_empty()
}

test "the mainland stops when it hears that the base has published, and late data is ignored" {
  var base = node_at(:base, :base), mainland = node_at(:mainland, :base)
  base.collect(0)
  mainland.receive(1, whole(1))
  base.offer(0, 1, :base)
  base.receive(2, mainland.frame_at(1))
  mainland.receive(3, base.frame_at(2))
  mainland.receive(3, whole(1))
  expect mainland.workload.jobs().is_empty() and mainland.ledger.entries.is_empty()

  base.receive(4, mainland.frame_at(3))
  expect base.frame_at(4).published.is_empty()
}

test "a late frame doesn't replace newer news" {
  var base = node_at(:base, :base)
  base.receive(6, Frame { sent_at: 5, speed: 20 })
  base.receive(7, Frame { sent_at: 4, speed: 100 })
  expect base.peer_speed() == 20
}

test "the base keeps a published chain's job, unlisted, until the mainland has dropped its own" {
  var base = node_at(:base, :base), mainland = node_at(:mainland, :base)
  base.collect(0)
  base.begin_minute(0, 0, 100)
  mainland.receive(1, base.frame_at(0))
  base.offer(0, 1, :base)
  base.receive(2, mainland.frame_at(1))
  expect base.workload.jobs().size == 1

  news = base.frame_at(2)
  expect news.statuses.is_empty()
  mainland.receive(3, news)
  base.receive(4, mainland.frame_at(3))
  expect base.workload.jobs().is_empty()
}

// The mainland's frames are sent from minute 0 on, one a minute, and arrive at these minutes.
fn reason_after(arrivals: [Minutes]) -> Reason? {
  var base = node_at(:base, :base)
  for sent_at, now in arrivals { base.receive(now, Frame { sent_at, speed: 100 }) }
  base.review_reason
}

expect reason_after([1, 2]) is none
expect reason_after([1, 3]) == :late_news

test "a receipt for data that seemed lost prompts a review" {
  var base = node_at(:base, :base), mainland = node_at(:mainland, :base)
  base.collect(0)
  base.begin_minute(0, 0, 100)
  delayed = base.frame_at(0)
  base.receive(2, mainland.frame_at(1))
  base.begin_minute(2, 0, 100)
  mainland.receive(2, delayed)
  base.receive(3, mainland.frame_at(2))
  expect base.review_reason == :late_news
}

test "the link's speed ranks after the mainland's as a reason, and before a new dataset" {
  (speed, reason) = each((50, Reason.mainland_speed), (100, Reason.link_speed))
  var base = node_at(:base, :base)
  base.collect(0)
  base.receive(1, Frame { sent_at: 0, speed })
  base.begin_minute(1, 100, 50)
  expect base.decisions.map(logged => logged.reason) == [reason]
}

// Chain 0 expires at minute 3.
fn node_with_expiry(site: Site, readers: Site) -> Node {
  var setup = node_at(site, readers).setup
  setup.chains[0].expires = 3
  Node(site, setup)
}

test "a chain is dropped at its expiry, with no review" {
  var base = node_with_expiry(:base, :mainland)
  base.collect(0)
  base.begin_minute(0, 100, 100)
  base.workload.drop_expired(2)
  expect base.workload.jobs().size == 1
  base.workload.drop_expired(3)
  expect base.workload.jobs().is_empty() and base.review_reason is none
}

test "data that comes after the expiry is ignored, even by a site that never had the chain" {
  var mainland = node_with_expiry(:mainland, :mainland)
  mainland.receive(4, whole(each(0..=2)))
  expect mainland.workload.jobs().is_empty() and mainland.ledger.entries.is_empty()
}

test "news of a publication prompts a review only if it comes by the expiry" {
  now = each(3, 4)
  var base = node_with_expiry(:base, :mainland)
  base.receive(now, Frame { sent_at: now - 1, speed: 100, published: [0] })
  expect base.review_reason == if now == 3 { Reason.chain_finished } else { none }
}

// Each minute goes through `jobs`, so whatever piles up there slows the rest of the run.
test "while it hears nothing, the base has no more jobs than unpublished chains" (seed: Int) {
  var rng = random.new(seed)
  var setup = worlds.setup(edit rng, 12)
  setup.base_machines = 12
  for edit each in setup.chains { each.readers = :base }

  var base = Node(:base, setup)
  for now in 0..2 * 1440 {
    for id, each in setup.chains {
      if each.collected == now { base.collect(id) }
    }

    base.begin_minute(now, 100, 100)
    if setup.timetable.pass_at(now) is some(pass) {
      _ = base.transmit(now, pass.window)
    } else {
      collected = setup.chains.count(each => each.collected <= now)
      expect base.workload.jobs().size == collected - base.ledger.entries.size
    }

    base.work(now + 1)
  }
}

test "a published chain's data that seemed lost may turn up, until the chain expires" {
  var setup = node_at(:base, :base).setup
  setup.chains[0].expires = 10
  var base = Node(:base, setup), mainland = Node(:mainland, setup)
  base.collect(0)
  for now in 0..4 {
    base.begin_minute(now, 0, 100)
    mainland.receive(now + 1, base.frame_at(now))
  }

  base.offer(0, 4, :base)
  heard_at = each(10, 11)
  base.begin_minute(heard_at - 1, 0, 100)
  expect base.workload.jobs().is_empty()

  base.receive(heard_at, mainland.frame_at(9))
  expect base.workload.jobs().filter_map(each => each.peer?.as_of)
    == if heard_at == 10 { [9] } else { [] }
  expect workload.dormant_ids(base.workload).is_empty()
  base.begin_minute(heard_at, 0, 100)
  expect base.workload.jobs().is_empty()
}
