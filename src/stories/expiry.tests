// Stories in which a chain can expire.
import ../ledger { Publication }
import ../samples { decisions_in, report_for }
import ../simulation { go_on_for }
import ./helpers { story }

test "a result is published exactly at its expiry and no later, however it reaches its readers" {
  (readers, size, base_time, finish) = each(
    ("base", "1GB", "10m", 10),
    ("mainland", "1GB", "10m", 61),
    ("mainland", "1kB", "5d", 81),
    ("base", "1kB", "5d", 82),
  )
  expires = finish - each(0, 1)
  var ended = story("""
    run for=1d
    chain ice at=0m size={size} readers={readers} due=1m expires={expires}m
    step map base={base_time} mainland=20m output=1kB
    """)
  go_on_for(edit ended, 60)
  expect ended.publication(0)?.at == if expires == finish { finish } else { none }
}

test "a chain that can't make it has the link until it expires, as the next one's estimate foresees" {
  // Ice needs 50 minutes of the link, and gets 30.
  ended = story("""
    chain ice at=0m size=2950kB readers=mainland due=1h expires=90m
    step map base=5d mainland=5m output=1kB
    chain wind at=0m size=59kB readers=mainland due=1d
    step mean base=5d mainland=1m output=1kB
    """)
  expect decisions_in(ended).map(decision => decision.chosen.finish) == [115, 92]
  expect ended.all_published() == [Publication { chain: 1, at: 92, computed_at: :mainland }]
}

test "the mainland drops a published chain at its expiry, without being told" {
  // The base publishes ice at minute 300. Wind waits for the mainland's machine until 420.
  ended = story("""
    machines base=1 mainland=1
    chain ice at=0m size=59kB readers=base due=7h expires=7h
    step map base=5h mainland=50m output=1kB
    chain wind at=70m size=59kB readers=mainland due=2d
    step mean base=5d mainland=1m output=1kB
    slowdown site=mainland at=65m for=2d speed=2%
    """)
  expect ended.all_published().map(entry => entry.at) == [300, 470]
  expect decisions_in(ended).last()?.chosen.finish == 470
}

test "a review after an expiry leaves the chain out, even for the time since the mainland's report" {
  // README.md gives this limit. Wind runs from ice's expiry at minute 240, but snow's estimate has
  // it running from the report of minute 119.
  ended = story("""
    machines base=1 mainland=1
    chain ice at=0m size=59kB readers=mainland due=4h expires=4h
    step map base=9d mainland=5h output=1kB
    chain wind at=0m size=59kB readers=mainland due=2d
    step mean base=9d mainland=1d output=1kB
    chain snow at=5h size=59kB readers=mainland due=2d
    step sum base=9d mainland=1m output=1kB
    """)
  expect decisions_in(ended).map(decision => decision.chosen.finish) == [361, 1680, 1560]
  expect ended.all_published().map(entry => entry.at) == [1680, 1681]
}

test "an expiry past the horizon changes nothing" {
  ended = story("""
    chain wind at=1d size=1GB readers=base due=1h expires=3650d
    step mean base=5m mainland=1m output=1kB
    """)
  expect ended.publication(0)?.at == 1445
}

test "an expired chain keeps its finished steps, and frees its machine" {
  printed = report_for("""
    window at=6h for=1h rate=1MB/s reserved=0B/s
    chain radar at=0m size=500GB readers=base due=2h expires=2h
      step clean base=30m mainland=1m output=500GB
      step track base=10h mainland=10m output=1MB
    chain wind at=0m size=1MB readers=base due=4h
      step mean base=1h mainland=1m output=1kB
    """)
  expect printed == """
    PLANS
    time      chain  plan         estimate  old plan's  reviewed because
    0d 00:00  radar  all at base  0d 10:30
    0d 00:00  wind   all at base  0d 03:00

    STEPS
    chain  step   done at base  done on mainland  copy used
    radar  clean  0d 00:30      -
    radar  track  -             -
    wind   mean   0d 03:00      -                 base

    LINK
    none

    RESULTS
    chain  readers  collected  deadline  reached readers
    radar  base     0d 00:00   0d 02:00  -                expired
    wind   base     0d 00:00   0d 04:00  0d 03:00         on time

    The run ended at 0d 03:00: 1 on time, 0 late, 1 expired, 0 unfinished.
    """
}

test "the mainland drops a chain in an outage, and the run ends at the last expiry" {
  printed = report_for("""
    machines base=1 mainland=1
    window at=1h for=1h rate=1MB/s reserved=0B/s
    chain ice at=0m size=1MB readers=mainland due=2h expires=3h
      step forecast base=9d mainland=5h output=1MB
    chain quake at=0m size=1MB readers=mainland due=4h
      step locate base=9d mainland=30m output=1MB
    chain sky at=0m size=1MB readers=base due=5h expires=6h
      step map base=9d mainland=1h output=1MB
    outage at=1h1m for=5d
    """)
  expect printed == """
    PLANS
    time      chain  plan           estimate  old plan's  reviewed because
    0d 00:00  ice    ship raw data  0d 06:01
    0d 00:00  quake  ship raw data  0d 03:30
    0d 00:00  sky    ship raw data  1d 01:01

    STEPS
    chain  step      done at base  done on mainland  copy used
    ice    forecast  -             -
    quake  locate    -             0d 03:30          mainland
    sky    map       -             0d 04:30

    LINK
    window    length      rate  reserved     our peak   north    south      lost  outage
    0d 01:00      1h  1.0 MB/s     0 B/s  50.017 kB/s  3.0 MB  60.0 kB  118.0 kB     59m

    RESULTS
    chain  readers   collected  deadline  reached readers
    ice    mainland  0d 00:00   0d 02:00  -                expired
    quake  mainland  0d 00:00   0d 04:00  0d 03:30         on time
    sky    base      0d 00:00   0d 05:00  -                expired

    The run ended at 0d 06:00: 1 on time, 0 late, 2 expired, 0 unfinished.
    """
}

test "a result that arrives exactly at its expiry is published, and an expired one isn't sent" {
  printed = report_for("""
    window at=1h for=1h rate=1MB/s reserved=0B/s
    chain fog at=0m size=1MB readers=base due=1h expires=1h11m
      step forecast base=9d mainland=10m output=2MB
    chain ice at=0m size=1MB readers=base due=1h expires=1h12m every=1d times=1
      step forecast base=9d mainland=10m output=2MB
    """)
  expect printed == """
    PLANS
    time      chain  plan           estimate  old plan's  reviewed because
    0d 00:00  fog    ship raw data  0d 01:12
    0d 00:00  ice/1  ship raw data  0d 01:12

    STEPS
    chain  step      done at base  done on mainland  copy used
    fog    forecast  -             0d 01:11
    ice/1  forecast  -             0d 01:11          mainland

    LINK
    window    length      rate  reserved    our peak   north   south  lost  outage
    0d 01:00      1h  1.0 MB/s     0 B/s  33.35 kB/s  2.0 MB  2.0 MB   0 B      0m

    RESULTS
    chain  readers  collected  deadline  reached readers
    fog    base     0d 00:00   0d 01:00  -                expired
    ice/1  base     0d 00:00   0d 01:00  0d 01:12         late by 12m

    TOTALS
    chain  datasets  on time  late  expired  unfinished  longest wait    sent
    fog           1        0     0        1           0             -  1.0 MB
    ice           1        0     1        0           0         1h12m  3.0 MB

    The run ended at 0d 01:12: 0 on time, 1 late, 1 expired, 0 unfinished.
    """
}

test "results that queue to come south arrive just when was estimated" {
  printed = report_for("""
    window at=0m for=24h rate=100kB/s reserved=25kB/s
    chain ice at=0m size=10MB readers=base due=1d every=6h times=3
    step grid base=5d mainland=10m output=2GB
    step model base=5d mainland=10m output=2GB
    step maps base=5d mainland=10m output=2GB
    """)
  expect printed == """
    PLANS
    time      chain  plan           estimate  old plan's  reviewed because
    0d 00:00  ice/1  ship raw data  0d 07:58
    0d 06:00  ice/2  ship raw data  0d 15:23
    0d 12:00  ice/3  ship raw data  0d 22:47

    STEPS
    chain  step   done at base  done on mainland  copy used
    ice/1  grid   -             0d 00:13          mainland
    ice/1  model  -             0d 00:23          mainland
    ice/1  maps   -             0d 00:33          mainland
    ice/2  grid   -             0d 06:13          mainland
    ice/2  model  -             0d 06:23          mainland
    ice/2  maps   -             0d 06:33          mainland
    ice/3  grid   -             0d 12:13          mainland
    ice/3  model  -             0d 12:23          mainland
    ice/3  maps   -             0d 12:33          mainland

    LINK
    window    length        rate   reserved   our peak    north   south  lost  outage
    0d 00:00      1d  100.0 kB/s  25.0 kB/s  75.0 kB/s  31.3 MB  6.0 GB   0 B      0m

    RESULTS
    chain  readers  collected  deadline  reached readers
    ice/1  base     0d 00:00   1d 00:00  0d 07:58         on time
    ice/2  base     0d 06:00   1d 06:00  0d 15:23         on time
    ice/3  base     0d 12:00   1d 12:00  0d 22:47         on time

    TOTALS
    chain  datasets  on time  late  expired  unfinished  longest wait    sent
    ice           3        3     0        0           0        10h47m  6.0 GB

    The run ended at 0d 22:47: 3 on time, 0 late, 0 unfinished.
    """
}
