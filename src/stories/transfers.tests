// Stories in which a transfer is broken off, or has no room.
import ../ledger { Publication }
import ../parser
import ../simulation { go_on_for, run }
import ./helpers { choices_in, story }

test "a transfer that's broken off resumes in the next window" {
  // It needs 80 minutes of the link, and gets 30 on the first day. The outage takes the receipt for
  // the last of those, so 51 are left.
  ended = story("""
    chain radar at=0m size=4720kB readers=mainland due=1d
    step invert base=5d mainland=20m output=1kB
    outage at=90m for=1h
    """)
  expect choices_in(ended) == [(0, :new_dataset, 0)]
  expect ended.publication(0)?.at == 1440 + 60 + 51 + 20
}

test "a result that's lost on its way south is sent again as the next window opens" {
  ended = story("""
    chain ice at=0m size=59kB readers=base due=1d
    step map base=5d mainland=20m output=1kB
    outage at=80m for=1h
    """)
  expect ended.all_published() == [Publication { chain: 0, at: 1440 + 61, computed_at: :mainland }]
}

test "losing a window doesn't write off what was sent in the one before" {
  // The last piece is sent in minute 119, too late for a receipt that day.
  var ended = story("""
    chain ice at=0m size=3540kB readers=mainland due=1d
    step map base=5h mainland=20m output=1kB
    outage at=1d for=1d
    """)
  go_on_for(edit ended, 2880)
  expect choices_in(ended) == [(0, :new_dataset, 0)]
  expect ended.all_published() == [Publication { chain: 0, at: 140, computed_at: :mainland }]
}

test "a plan that changes back still has the bytes that it sent" {
  // It needs 30 minutes of the link. 20 come before the outage, and 10 from minute 91.
  ended = story("""
    chain ice at=0m size=1770kB readers=base due=1d
    step map base=5h mainland=5m output=1kB
    outage at=80m for=10m
    """)
  expect choices_in(ended) == [(0, :new_dataset, 0), (85, :window_lost, 1), (91, :contact_made, 0)]
  expect ended.all_published() == [Publication { chain: 0, at: 107, computed_at: :mainland }]
}

test "nothing at all is sent in a window that's wholly reserved" {
  given = parser.parse("""
    run for=2d
    window at=1h for=1h rate=2kB/s reserved=2kB/s
    chain ice at=0m size=1B readers=mainland due=1d
    step map base=1m mainland=1m output=1B
    """)
  ended = run(given, 1)
  expect ended.now == 2880 and ended.link.usage.is_empty() and ended.publication(0) is none
}

test "thousands of the largest datasets wait for the link, and none will ever finish" {
  var lines = "run for=1m\n"
  for id in 0..9300 {
    lines.add("chain c{id} at=0m size=1PB readers=mainland due=1d\n")
    lines.add("step map base=1m mainland=1m output=1PB\n")
  }

  decisions = story(lines).base.decisions
  expect decisions.size == 9300 and decisions.all(logged => logged.decision.chosen.finish is none)
}
