import ./chain { Chain }
import ./samples { two_steps }
import ./spans { Span }
import ./timetable { Timetable }

// It's always open, and carries 5,000 bytes of data a minute.
pub const a_window = Window { opens: 0, length: 1440, rate: 150, reserved: 50 }

pub fn two_chains(readers: Site, first_expires: Minutes? = none) -> Setup {
  first = Chain { ..two_steps(readers), expires: first_expires }
  Setup { timetable: Timetable { windows: [a_window] }, chains: [first, two_steps(readers)] }
}

pub fn frame_from(edit sender: Node, now: Minutes) -> Frame {
  sender.transmit(now, a_window) else panic("the window has room")
}

// Publishes chain 0, as if the node had just computed its result.
pub fn publish_first(edit publisher: Node, now: Minutes) { publisher.offer(0, now, publisher.site) }

fn whole(stage: chain.Stage) -> Frame {
  span = Span { start: 0, end: two_steps(:base).size_at(stage) }
  Frame { sent_at: 0, speed: 100, chunks: [Chunk { chain: 0, stage, span }] }
}

test "a result that arrives after the site has computed its own is dropped" {
  var mainland = Node(:mainland, two_chains(:mainland))
  _ = mainland.receive(1, whole(1))
  for until in 2..=4 { mainland.work(until) }
  _ = mainland.receive(4, whole(2))
  expect mainland.ledger.entries == [Publication { chain: 0, at: 4, computed_at: :mainland }]
  expect mainland.workload.jobs().is_empty()
}

test "the mainland stops when it hears that the base has published, and late data is ignored" {
  var base = Node(:base, two_chains(:base)), mainland = Node(:mainland, two_chains(:base))
  base.collect(0)
  _ = mainland.receive(1, whole(1))
  publish_first(edit base, 1)
  _ = base.receive(2, frame_from(edit mainland, 1))
  _ = mainland.receive(3, frame_from(edit base, 2))
  _ = mainland.receive(3, whole(1))
  expect mainland.workload.jobs().is_empty() and mainland.ledger.entries.is_empty()

  _ = base.receive(4, frame_from(edit mainland, 3))
  expect frame_from(edit base, 4).published.is_empty()
}

test "a late frame doesn't replace newer news" {
  var base = Node(:base, two_chains(:base))
  _ = base.receive(6, Frame { sent_at: 5, speed: 20 })
  _ = base.receive(7, Frame { sent_at: 4, speed: 100 })
  expect base.peer_speed() == 20
}

test "data that comes after the expiry is ignored, even by a site that never had the chain" {
  var mainland = Node(:mainland, two_chains(:mainland, first_expires: 3))
  _ = mainland.receive(4, whole(each(0..=2)))
  expect mainland.workload.jobs().is_empty() and mainland.ledger.entries.is_empty()
}
