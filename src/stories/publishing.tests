// Stories in which both sites work on a chain, and one of them publishes it.
import ../ledger { Publication }
import ../node { FinishedStep }
import ../samples { report_for }
import ../simulation { go_on_for }
import ./helpers { choices_in, chore, story }

test "both sites finish a step in an outage, and readers at the base get one result" {
  (other_work, finish) = each(("", 300), (chore, 385))
  var ended = story("""
    chain ice at=0m size=590kB readers=base due=1d
    step map base=5h mainland=20m output=1kB
    outage at=80m for=1h
    {other_work}
    """)
  go_on_for(edit ended, 1440)
  expect choices_in(ended) == [(0, :new_dataset, 0), (85, :window_lost, 1)]
  expect ended.mainland.finished_steps[0] == [FinishedStep { step: 0, at: 90 }]
  expect ended.all_published() == [Publication { chain: 0, at: finish, computed_at: :base }]
}

test "both sites finish a step after a lost receipt, and readers on the mainland get one result" {
  (other_work, finish) = each(("", 360), (chore, 375))
  var ended = story("""
    chain ice at=1h size=590kB readers=mainland due=1d
    step map base=5h mainland=20m output=1kB
    outage at=70m for=1h
    {other_work}
    """)
  go_on_for(edit ended, 2880)
  expect choices_in(ended) == [(60, :new_dataset, 0), (75, :window_lost, 1)]
  expect ended.base.node.finished_steps[0] == [FinishedStep { step: 0, at: finish }]
  expect ended.all_published() == [Publication { chain: 0, at: 90, computed_at: :mainland }]
}

test "the mainland is busy with a published chain until the base has been able to tell it" {
  // The base publishes ice after the window, and the mainland hears at minute 1501. Wind waits
  // there from minute 71 until then, and takes 50 minutes.
  (other_work, finish) = each(("", 300), (chore, 366))
  ended = story("""
    machines base=1 mainland=1
    chain ice at=0m size=59kB readers=base due=7h
    step map base=5h mainland=50m output=1kB
    chain wind at=70m size=59kB readers=mainland due=2d
    step mean base=5d mainland=1m output=1kB
    chain snow at=400m size=59kB readers=mainland due=2d
    step sum base=5d mainland=1m output=1kB
    slowdown site=mainland at=65m for=2d speed=2%
    {other_work}
    """)
  expect ended.all_published().map(entry => entry.at) == [finish, 1551, 1601]
  expect ended.base.decisions.last_items(3).map(logged => logged.decision.chosen.finish)
    == [finish, 1551, 1601]
}

test "a published chain whose data seemed lost holds up an estimate once the mainland lists it" {
  // Ice's data arrives, but the outage takes its receipt. A day later, the base hears that ice
  // still has the mainland's machine. Snow's estimate allows for that, but is a minute early.
  printed = report_for("""
    machines base=1 mainland=1
    window at=1h for=1h rate=2kB/s reserved=1kB/s
    chain ice at=0m size=1kB readers=base due=7h
    step map base=5h mainland=50m output=1kB
    chain wind at=0m size=1kB readers=mainland due=2d
    step mean base=5d mainland=1m output=1kB
    chain snow at=1d1h1m size=1kB readers=mainland due=2d
    step sum base=5d mainland=1m output=1kB
    outage at=61m for=1h
    slowdown site=mainland at=61m for=2d speed=2%
    """)
  expect printed == """
    PLANS
    time      chain  plan           estimate  old plan's  reviewed because
    0d 00:00  ice    ship raw data  0d 01:52
    0d 00:00  wind   ship raw data  0d 01:52
    0d 01:06  ice    all at base    0d 05:00  1d 01:52    the window was lost
    1d 01:01  snow   ship raw data  1d 02:41

    STEPS
    chain  step  done at base  done on mainland  copy used
    ice    map   0d 05:00      -                 base
    wind   mean  -             1d 01:52          mainland
    snow   sum   -             1d 02:42          mainland

    LINK
    window    length      rate  reserved  our peak    north    south      lost  outage
    0d 01:00      1h  2.0 kB/s  1.0 kB/s    50 B/s  62.0 kB  60.0 kB  118.0 kB     59m
    1d 01:00      1h  2.0 kB/s  1.0 kB/s    34 B/s  62.0 kB  60.0 kB       0 B      0m

    RESULTS
    chain  readers   collected  deadline  reached readers
    ice    base      0d 00:00   0d 07:00  0d 05:00         on time
    wind   mainland  0d 00:00   2d 00:00  1d 01:52         on time
    snow   mainland  1d 01:01   3d 01:01  1d 02:42         on time

    The run ended at 1d 02:42: 3 on time, 0 late, 0 unfinished.
    """
}
