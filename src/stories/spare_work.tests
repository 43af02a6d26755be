// Stories in which the base does spare work.
import ../ledger { Publication }
import ../node { FinishedStep }
import ../samples { report_for }
import ../simulation { go_on_for }
import ./helpers { choices_in, story }

test "spare work publishes a result while the mainland is still working on it, and only once" {
  // The mainland would have the result back at minute 82, but slows down unheard.
  var ended = story("""
    chain ice at=0m size=59kB readers=base due=1d
    step map base=83m mainland=20m output=1kB
    outage at=79m for=4m
    slowdown site=mainland at=79m for=1d speed=1%
    """)
  go_on_for(edit ended, 1440)
  expect choices_in(ended) == [(0, :new_dataset, 0)]
  expect ended.all_published() == [Publication { chain: 0, at: 83, computed_at: :base }]
  expect ended.mainland.finished_steps.is_empty()
}

test "spare work for mainland readers sends nothing until a review changes the plan" {
  // The raw data's last piece is lost, which the base learns from the next window's first frame.
  ended = story("""
    chain ice at=0m size=3540kB readers=mainland due=1d
    step map base=141m mainland=20m output=1kB
    outage at=119m for=1m
    """)
  expect ended.base.node.finished_steps[0] == [FinishedStep { step: 0, at: 141 }]
  expect choices_in(ended) == [(0, :new_dataset, 0), (1501, :contact_made, 1)]
  expect ended.all_published() == [Publication { chain: 0, at: 1502, computed_at: :base }]
}

test "an idle base finishes a forecast during a long outage" {
  printed = report_for("""
    window at=2h for=4h rate=1MB/s reserved=250kB/s
    chain ice at=0m size=1GB readers=base due=2d
      step forecast base=30h mainland=30m output=10MB
    outage at=0m for=10d
    """)
  expect printed == """
    PLANS
    time      chain  plan           estimate  old plan's  reviewed because
    0d 00:00  ice    ship raw data  0d 02:54
    1d 02:05  ice    all at base    1d 06:00  2d 02:54    the window was lost

    STEPS
    chain  step      done at base  done on mainland  copy used
    ice    forecast  1d 06:00      -                 base

    LINK
    window    length      rate    reserved    our peak     north     south      lost  outage
    0d 02:00      4h  1.0 MB/s  250.0 kB/s  750.0 kB/s  225.2 MB  240.0 kB  225.4 MB      4h
    1d 02:00      4h  1.0 MB/s  250.0 kB/s  750.0 kB/s  225.2 MB  240.0 kB  225.4 MB      4h

    RESULTS
    chain  readers  collected  deadline  reached readers
    ice    base     0d 00:00   2d 00:00  1d 06:00         on time

    The run ended at 1d 06:00: 1 on time, 0 late, 0 unfinished.
    """
}

test "spare work gives way to a less urgent chain's planned work, and then resumes" {
  printed = report_for("""
    window at=10h for=2h rate=1MB/s reserved=0B/s
    chain ice at=0m size=100MB readers=base due=12h
      step calibrate base=2h mainland=5m output=1GB
      step forecast base=20h mainland=30m output=1MB
    chain wind at=1h size=500GB readers=base due=2d
      step mean base=3h mainland=5m output=1MB
    """)
  expect printed == """
    PLANS
    time      chain  plan           estimate  old plan's  reviewed because
    0d 00:00  ice    ship raw data  0d 10:38
    0d 01:00  wind   all at base    0d 04:00

    STEPS
    chain  step       done at base  done on mainland  copy used
    ice    calibrate  0d 05:00      0d 10:07          mainland (the other was discarded)
    ice    forecast   -             0d 10:37          mainland
    wind   mean       0d 04:00      -                 base

    LINK
    window    length      rate  reserved  our peak     north   south  lost  outage
    0d 10:00      2h  1.0 MB/s     0 B/s  1.0 MB/s  100.0 MB  1.0 MB   0 B      0m

    RESULTS
    chain  readers  collected  deadline  reached readers
    ice    base     0d 00:00   0d 12:00  0d 10:38         on time
    wind   base     0d 01:00   2d 01:00  0d 04:00         on time

    The run ended at 0d 10:38: 2 on time, 0 late, 0 unfinished.
    """
}

test "spare machines go by deadline, one to a chain, at the base's speed" {
  printed = report_for("""
    machines base=2 mainland=8
    window at=10h for=2h rate=1MB/s reserved=0B/s
    chain c at=0m size=1MB readers=base due=3d
      step clean base=1h mainland=1m output=500MB
      step model base=2d mainland=1m output=1MB
    chain b at=0m size=1MB readers=base due=2d
      step clean base=2h mainland=1m output=500MB
      step model base=2d mainland=1m output=1MB
    chain a at=0m size=1MB readers=base due=1d
      step clean base=4h mainland=1m output=500MB
      step model base=2d mainland=1m output=1MB
    slowdown site=base at=1h for=2h speed=50%
    """)
  expect printed == """
    PLANS
    time      chain  plan           estimate  old plan's  reviewed because
    0d 00:00  a      ship raw data  0d 10:04
    0d 00:00  b      ship raw data  0d 10:04
    0d 00:00  c      ship raw data  0d 10:04

    STEPS
    chain  step   done at base  done on mainland  copy used
    a      clean  0d 05:00      0d 10:02          mainland (the other was discarded)
    a      model  -             0d 10:03          mainland
    b      clean  0d 03:00      0d 10:02          mainland (the other was discarded)
    b      model  -             0d 10:03          mainland
    c      clean  -             0d 10:02          mainland
    c      model  -             0d 10:03          mainland

    LINK
    window    length      rate  reserved     our peak   north   south  lost  outage
    0d 10:00      2h  1.0 MB/s     0 B/s  50.017 kB/s  3.0 MB  3.0 MB   0 B      0m

    RESULTS
    chain  readers  collected  deadline  reached readers
    a      base     0d 00:00   1d 00:00  0d 10:04         on time
    b      base     0d 00:00   2d 00:00  0d 10:04         on time
    c      base     0d 00:00   3d 00:00  0d 10:04         on time

    The run ended at 0d 10:04: 3 on time, 0 late, 0 unfinished.
    """
}

test "a chain for mainland readers gets spare work only until the mainland has its data" {
  printed = report_for("""
    window at=1h for=1h rate=1MB/s reserved=0B/s
    chain sky at=0m size=50MB readers=mainland due=1d
      step map base=2d mainland=3h output=1MB
    chain quake at=3h size=3GB readers=mainland due=3d
      step detect base=30h mainland=10m output=10MB
      step locate base=3d mainland=10m output=1MB
    outage at=1d for=1d
    """)
  expect printed == """
    PLANS
    time      chain  plan               estimate  old plan's  reviewed because
    0d 00:00  sky    ship raw data      0d 04:01
    0d 03:00  quake  ship raw data      1d 02:11
    1d 01:05  quake  ship after detect  2d 01:11  2d 02:11    the window was lost

    STEPS
    chain  step    done at base  done on mainland  copy used
    sky    map     -             0d 04:01          mainland
    quake  detect  1d 09:00      -                 base
    quake  locate  -             2d 01:11          mainland

    LINK
    window    length      rate  reserved      our peak     north    south      lost  outage
    0d 01:00      1h  1.0 MB/s     0 B/s   833.35 kB/s   50.0 MB  60.0 kB       0 B      0m
    1d 01:00      1h  1.0 MB/s     0 B/s      1.0 MB/s  300.0 MB  60.0 kB  300.1 MB      1h
    2d 01:00      1h  1.0 MB/s     0 B/s  166.684 kB/s   10.0 MB  11.0 kB       0 B      0m

    RESULTS
    chain  readers   collected  deadline  reached readers
    sky    mainland  0d 00:00   1d 00:00  0d 04:01         on time
    quake  mainland  0d 03:00   3d 03:00  2d 01:11         on time

    The run ended at 2d 01:11: 2 on time, 0 late, 0 unfinished.
    """
}

test "spare work goes on while sent data is unconfirmed, and counts at the next review" {
  printed = report_for("""
    window at=1h for=1h rate=1MB/s reserved=0B/s
    chain ice at=0m size=3500MB readers=base due=2d
      step forecast base=25h10m mainland=30m output=1MB
    outage at=117m for=3m
    """)
  expect printed == """
    PLANS
    time      chain  plan           estimate  old plan's  reviewed because
    0d 00:00  ice    ship raw data  1d 01:01
    1d 01:01  ice    all at base    1d 01:10  1d 01:34    contact was made

    STEPS
    chain  step      done at base  done on mainland  copy used
    ice    forecast  1d 01:10      -                 base

    LINK
    window    length      rate  reserved  our peak    north    south     lost  outage
    0d 01:00      1h  1.0 MB/s     0 B/s  1.0 MB/s   3.5 GB  60.0 kB  80.0 MB      3m
    1d 01:00      1h  1.0 MB/s     0 B/s    17 B/s  10.0 kB  10.0 kB      0 B      0m

    RESULTS
    chain  readers  collected  deadline  reached readers
    ice    base     0d 00:00   2d 00:00  1d 01:10         on time

    The run ended at 1d 01:10: 1 on time, 0 late, 0 unfinished.
    """
}

test "a result that spare work publishes gets no more plans, and its lost data isn't sent again" {
  printed = report_for("""
    window at=1h for=1h rate=1MB/s reserved=0B/s
    chain ice at=0m size=100MB readers=base due=1d
      step forecast base=65m mainland=1m output=1kB
    chain wind at=70m size=500GB readers=base due=1d
      step mean base=20m mainland=1m output=1kB
    outage at=1h for=10m
    """)
  expect printed == """
    PLANS
    time      chain  plan           estimate  old plan's  reviewed because
    0d 00:00  ice    ship raw data  0d 01:04
    0d 01:10  wind   all at base    0d 01:30

    STEPS
    chain  step      done at base  done on mainland  copy used
    ice    forecast  0d 01:05      -                 base
    wind   mean      0d 01:30      -                 base

    LINK
    window    length      rate  reserved  our peak     north    south      lost  outage
    0d 01:00      1h  1.0 MB/s     0 B/s  1.0 MB/s  100.0 MB  30.0 kB  100.0 MB     10m

    RESULTS
    chain  readers  collected  deadline  reached readers
    ice    base     0d 00:00   1d 00:00  0d 01:05         on time
    wind   base     0d 01:10   1d 01:10  0d 01:30         on time

    The run ended at 0d 01:30: 2 on time, 0 late, 0 unfinished.
    """
}
