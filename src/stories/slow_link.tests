// Stories in which the link slows down.
import ../ledger { Publication }
import ../samples { report_for }
import ./helpers { choices_in, story }

test "the whole reserve comes out of a slowed rate, even if that leaves nothing" {
  (speed, sent) = each((100, 60_000), (75, 30_000), (51, 1200), (50, 0), (49, 0), (0, 0))
  ended = story("""
    run for=61m
    chain ice at=0m size=1MB readers=mainland due=1d
    step map base=5d mainland=1m output=1MB
    slowdown site=link at=1h for=1h speed={speed}%
    """)
  expect ended.link.usage.sum(usage => usage.north.sent) == sent
  expect ended.link.usage.is_empty() == (sent == 0)
}

test "a stopped link loses the window by its silence, and the transfer resumes once there's contact" {
  // It needs 30 minutes of the link. 20 come before the stop, and 10 from minute 91.
  ended = story("""
    chain ice at=0m size=1770kB readers=base due=1d
    step map base=5h mainland=5m output=1kB
    slowdown site=link at=80m for=10m speed={each(0, 50)}%
    """)
  expect choices_in(ended) == [(0, :new_dataset, 0), (80, :link_speed, 1), (91, :contact_made, 0)]
  expect ended.all_published() == [Publication { chain: 0, at: 107, computed_at: :mainland }]
  expect ended.link.data_sent[0] == 1_771_000
}

test "a link at half speed takes twice as long, as the first estimate foresees" {
  printed = report_for("""
    window at=2h for=3h rate=1MB/s reserved=0B/s
    chain ice at=0m size=3GB readers=mainland due=12h
      step forecast base=9d mainland=40m output=20MB
    slowdown site=link at=0m for=1d speed=50%
    """)
  expect printed == """
    PLANS
    time      chain  plan           estimate  old plan's  reviewed because
    0d 00:00  ice    ship raw data  0d 04:21

    STEPS
    chain  step      done at base  done on mainland  copy used
    ice    forecast  -             0d 04:21          mainland

    LINK
    window    length      rate  reserved    our peak   north     south  lost  outage
    0d 02:00      3h  1.0 MB/s     0 B/s  500.0 kB/s  3.0 GB  141.0 kB   0 B      0m

    RESULTS
    chain  readers   collected  deadline  reached readers
    ice    mainland  0d 00:00   0d 12:00  0d 04:21         on time

    The run ended at 0d 04:21: 1 on time, 0 late, 0 unfinished.
    """
}

test "the base filters the data after all when the link slows down" {
  printed = report_for("""
    window at=1h for=3h rate=1MB/s reserved=0B/s
    chain sky at=0m size=6GB readers=mainland due=12h
      step filter base=3h mainland=10m output=100MB
      step map base=9d mainland=20m output=1MB
    slowdown site=link at=2h for=6h speed=10%
    """)
  expect printed == """
    PLANS
    time      chain  plan               estimate  old plan's  reviewed because
    0d 00:00  sky    ship raw data      0d 03:11
    0d 02:00  sky    ship after filter  0d 03:37  2d 03:11    the link changed speed

    STEPS
    chain  step    done at base  done on mainland  copy used
    sky    filter  0d 03:00      -                 base
    sky    map     -             0d 03:37          mainland

    LINK
    window    length      rate  reserved  our peak   north     south  lost  outage
    0d 01:00      3h  1.0 MB/s     0 B/s  1.0 MB/s  3.7 GB  157.0 kB   0 B      0m

    RESULTS
    chain  readers   collected  deadline  reached readers
    sky    mainland  0d 00:00   0d 12:00  0d 03:37         on time

    The run ended at 0d 03:37: 1 on time, 0 late, 0 unfinished.
    """
}

test "the worst slowdown counts, and its end prompts a review between windows" {
  printed = report_for("""
    window at=6h for=1h rate=1MB/s reserved=0B/s
    chain fog at=0m size=1GB readers=base due=9h
      step forecast base=10h mainland=5m output=1MB
    chain wind at=4h size=500GB readers=base due=6h
      step mean base=10m mainland=1m output=1kB
    slowdown site=link at=0m for=4h speed=10%
    slowdown site=link at=0m for=1d speed=50%
    """)
  expect printed == """
    PLANS
    time      chain  plan           estimate  old plan's  reviewed because
    0d 00:00  fog    all at base    0d 10:00
    0d 04:00  fog    ship raw data  0d 06:40  0d 10:00    the link changed speed
    0d 04:00  wind   all at base    0d 04:10

    STEPS
    chain  step      done at base  done on mainland  copy used
    fog    forecast  -             0d 06:39          mainland
    wind   mean      0d 04:10      -                 base

    LINK
    window    length      rate  reserved    our peak   north   south  lost  outage
    0d 06:00      1h  1.0 MB/s     0 B/s  500.0 kB/s  1.0 GB  1.0 MB   0 B      0m

    RESULTS
    chain  readers  collected  deadline  reached readers
    fog    base     0d 00:00   0d 09:00  0d 06:40         on time
    wind   base     0d 04:00   0d 10:00  0d 04:10         on time

    The run ended at 0d 06:40: 2 on time, 0 late, 0 unfinished.
    """
}

test "the slowed rate is rounded down, each way" {
  printed = report_for("""
    window at=0m for=1h rate=1999B/s reserved=0B/s
    chain tide at=0m size=58941B readers=base due=1h
      step model base=9d mainland=5m output=589400B
    slowdown site=link at=0m for=1h speed=50%
    """)
  expect printed == """
    PLANS
    time      chain  plan           estimate  old plan's  reviewed because
    0d 00:00  tide   ship raw data  0d 00:17

    STEPS
    chain  step   done at base  done on mainland  copy used
    tide   model  -             0d 00:07          mainland

    LINK
    window    length        rate  reserved  our peak    north     south  lost  outage
    0d 00:00      1h  1.999 kB/s     0 B/s   999 B/s  75.9 kB  606.4 kB   0 B      0m

    RESULTS
    chain  readers  collected  deadline  reached readers
    tide   base     0d 00:00   0d 01:00  0d 00:17         on time

    The run ended at 0d 00:17: 1 on time, 0 late, 0 unfinished.
    """
}

test "a stopped link sends and loses nothing, and an estimate that needs it is never" {
  printed = report_for("""
    window at=1h for=1h rate=1MB/s reserved=0B/s
    chain quake at=0m size=1GB readers=mainland due=3h
      step locate base=9d mainland=10m output=1MB
    chain sky at=1h20m size=1MB readers=mainland due=3h
      step map base=9d mainland=5m output=2MB
    slowdown site=link at=1h10m for=20m speed=0%
    """)
  expect printed == """
    PLANS
    time      chain  plan           estimate  old plan's  reviewed because
    0d 00:00  quake  ship raw data  0d 01:27
    0d 01:20  sky    ship raw data  never

    STEPS
    chain  step    done at base  done on mainland  copy used
    quake  locate  -             0d 01:48          mainland
    sky    map     -             0d 01:43          mainland

    LINK
    window    length      rate  reserved  our peak   north    south  lost  outage
    0d 01:00      1h  1.0 MB/s     0 B/s  1.0 MB/s  1.0 GB  28.0 kB   0 B      0m

    RESULTS
    chain  readers   collected  deadline  reached readers
    quake  mainland  0d 00:00   0d 03:00  0d 01:48         on time
    sky    mainland  0d 01:20   0d 04:20  0d 01:43         on time

    The run ended at 0d 01:48: 2 on time, 0 late, 0 unfinished.
    """
}

test "a window that's slowed to its reserve carries nothing, and has no row in LINK" {
  printed = report_for("""
    window at=2h for=3h rate=1MB/s reserved=250kB/s
    chain ice at=0m size=2GB readers=mainland due=2d
    step forecast base=9d mainland=10m output=1MB
    slowdown site=link at=0m for=3d speed=40%
    slowdown site=link at=1d for=1d speed=25%
    """)
  expect printed == """
    PLANS
    time      chain  plan           estimate  old plan's  reviewed because
    0d 00:00  ice    ship raw data  1d 02:53

    STEPS
    chain  step      done at base  done on mainland  copy used
    ice    forecast  -             2d 02:53          mainland

    LINK
    window    length      rate    reserved    our peak     north     south  lost  outage
    0d 02:00      3h  1.0 MB/s  250.0 kB/s  150.0 kB/s    1.6 GB  180.0 kB   0 B      0m
    2d 02:00      3h  1.0 MB/s  250.0 kB/s  150.0 kB/s  380.2 MB   53.0 kB   0 B      0m

    RESULTS
    chain  readers   collected  deadline  reached readers
    ice    mainland  0d 00:00   2d 00:00  2d 02:53         late by 2h53m

    The run ended at 2d 02:53: 0 on time, 1 late, 0 unfinished.
    """
}
