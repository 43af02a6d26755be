// Stories in which the base chooses a plan, or a review changes one.
import ../ledger { Publication }
import ../report
import ../samples { rows_of }
import ../units { show_time }
import ./helpers { choices_in, chore, story }

test "the base reduces the data, and the mainland does the heavy step" {
  ended = story("""
    chain radar at=0m size=1GB readers=mainland due=1d
    step reduce base=30m mainland=1m output=590kB
    step invert base=5d mainland=20m output=1kB
    """)
  expect choices_in(ended) == [(0, :new_dataset, 1)]
  expect ended.all_published() == [Publication { chain: 0, at: 90, computed_at: :mainland }]
}

test "the base ships the raw data after all when its machine falls behind" {
  ended = story("""
    chain ice at=0m size=2950kB readers=base due=1d
    step map base=100m mainland=5m output=1kB
    slowdown site=base at=20m for=1d speed=50%
    """)
  expect choices_in(ended) == [(0, :new_dataset, 1), (20, :base_speed, 0)]
  expect ended.all_published() == [Publication { chain: 0, at: 116, computed_at: :mainland }]
}

test "the base takes the work back when it hears that the mainland has stopped" {
  (other_work, finish) = each(("", 100), (chore, 171))
  ended = story("""
    chain ice at=0m size=59kB readers=base due=1d
    step map base=100m mainland=20m output=1kB
    slowdown site=mainland at=70m for=1d speed=0%
    {other_work}
    """)
  expect choices_in(ended) == [(0, :new_dataset, 0), (71, :mainland_speed, 1)]
  expect ended.all_published() == [Publication { chain: 0, at: finish, computed_at: :base }]
}

test "the base takes the work back when the window closes without the result" {
  // The result is sent at minute 118. Two silent minutes are too few to lose the window.
  (other_work, finish) = each(("", 300), (chore, 420))
  ended = story("""
    chain ice at=0m size=59kB readers=base due=1d
    step map base=5h mainland=57m output=1kB
    outage at=118m for=2m
    {other_work}
    """)
  expect choices_in(ended) == [(0, :new_dataset, 0), (120, :window_closed, 1)]
  expect ended.all_published() == [Publication { chain: 0, at: finish, computed_at: :base }]
}

test "the base takes the work back when one lost frame makes the result miss the window" {
  // The round trip needs the window's every minute. The frame of minute 71 shows the loss.
  (other_work, finish) = each(("", 300), (chore, 372))
  ended = story("""
    chain ice at=0m size=2950kB readers=base due=1d
    step map base=5h mainland=9m output=1kB
    outage at=70m for=1m
    {other_work}
    """)
  expect choices_in(ended) == [(0, :new_dataset, 0), (72, :data_lost, 1)]
  expect rows_of(report.render(ended), "PLANS")
    .has("0d 01:12 ice all at base {show_time(finish)} 1d 01:01 data was lost on the link")
  expect ended.all_published() == [Publication { chain: 0, at: finish, computed_at: :base }]
}

test "the base takes the work back as soon as a lost piece makes the result miss the window" {
  // The result needs every minute from 70 on. The frame of minute 76 comes with a piece missing.
  (other_work, finish) = each(("", 300), (chore, 377))
  ended = story("""
    chain ice at=0m size=59kB readers=base due=400m
    step map base=5h mainland=9m output=2950kB
    outage at=75m for=1m
    {other_work}
    """)
  expect choices_in(ended) == [(0, :new_dataset, 0), (77, :result_coming, 1)]
  expect ended.all_published() == [Publication { chain: 0, at: finish, computed_at: :base }]
}

test "after a gap in the news, the base sees that the mainland has fallen behind" {
  // The round trip needs the window's every minute. The frame of minute 72 is two minutes' work
  // short.
  (other_work, finish) = each(("", 300), (chore, 373))
  ended = story("""
    chain ice at=0m size=59kB readers=base due=1d
    step map base=5h mainland=58m output=1kB
    outage at=70m for=2m
    slowdown site=mainland at=70m for=2m speed=0%
    {other_work}
    """)
  expect choices_in(ended) == [(0, :new_dataset, 0), (73, :late_news, 1)]
  expect ended.all_published() == [Publication { chain: 0, at: finish, computed_at: :base }]
}

test "when another chain finishes, the base sees that a result will miss the window" {
  // The result needs the window's last ten minutes. At minute 115, eight of its pieces are left,
  // and the link has been silent since 112.
  ended = story("""
    chain ice at=0m size=59kB readers=base due=1d
    step map base=5h mainland=49m output=590kB
    chain wind at=0m size=1GB readers=base due=2d
    step mean base=115m mainland=1m output=1kB
    outage at=112m for=4m
    """)
  expect choices_in(ended)
    == [(0, :new_dataset, 0), (0, :new_dataset, 1), (115, :chain_finished, 1)]
  expect ended.publication(0) == Publication { chain: 0, at: 415, computed_at: :base }
}

test "the base ships a chain when a more urgent dataset takes its machine" {
  ended = story("""
    chain wind at=20m size=1GB readers=base due=1h
    step mean base=30m mainland=1m output=1kB
    chain ice at=0m size=2950kB readers=base due=1d
    step map base=100m mainland=5m output=1kB
    """)
  expect choices_in(ended) == [(0, :new_dataset, 1), (20, :new_dataset, 1), (20, :new_dataset, 0)]
  expect ended.publication(1) == Publication { chain: 1, at: 116, computed_at: :mainland }
}

test "a chain isn't shipped to a mainland that's busy with one that the base took back" {
  // The mainland's one machine has ice until minute 985. If it were free, wind would end at 91.
  ended = story("""
    machines base=2 mainland=1
    chain ice at=0m size=59kB readers=base due=7h
    step map base=5h mainland=50m output=1kB
    chain wind at=70m size=59kB readers=mainland due=7h
    step mean base=30m mainland=1m output=1kB
    slowdown site=mainland at=65m for=2d speed=5%
    """)
  expect ended.publication(1) == Publication { chain: 1, at: 101, computed_at: :base }
  expect choices_in(ended)
    == [(0, :new_dataset, 0), (66, :mainland_speed, 1), (70, :new_dataset, 1)]
  expect rows_of(report.render(ended), "PLANS") == [
    "0d 00:00 ice ship raw data 0d 01:52",
    "0d 01:06 ice all at base 0d 05:00 1d 01:01 the mainland changed speed",
    "0d 01:10 wind all at base 0d 01:41",
  ]
}
