// Whole reports of runs with priorities, repeating chains and results that expire.
import ../samples { report_for }

test "the link goes by priority, even if that makes the earliest deadline late" {
  printed = report_for("""
    window at=2h for=1h rate=1MB/s reserved=0B/s
    chain survey at=0m size=3GB readers=mainland due=3h priority=low
      step pack base=9d mainland=10m output=3GB
    chain ice at=0m size=1GB readers=mainland due=4h
      step forecast base=9d mainland=10m output=1MB
    chain quake at=0m size=100MB readers=mainland due=5h priority=high
      step locate base=9d mainland=10m output=1MB
    """)
  expect printed == """
    PLANS
    time      chain   plan           estimate  old plan's  reviewed because
    0d 00:00  quake   ship raw data  0d 02:12
    0d 00:00  ice     ship raw data  0d 02:29
    0d 00:00  survey  ship raw data  1d 02:19

    STEPS
    chain   step      done at base  done on mainland  copy used
    survey  pack      -             1d 02:19          mainland
    ice     forecast  -             0d 02:29          mainland
    quake   locate    -             0d 02:12          mainland

    LINK
    window    length      rate  reserved  our peak     north    south  lost  outage
    0d 02:00      1h  1.0 MB/s     0 B/s  1.0 MB/s    3.6 GB  60.0 kB   0 B      0m
    1d 02:00      1h  1.0 MB/s     0 B/s  1.0 MB/s  500.0 MB  19.0 kB   0 B      0m

    RESULTS
    chain   readers   collected  deadline  reached readers
    survey  mainland  0d 00:00   0d 03:00  1d 02:19         late by 23h19m
    ice     mainland  0d 00:00   0d 04:00  0d 02:29         on time
    quake   mainland  0d 00:00   0d 05:00  0d 02:12         on time

    The run ended at 1d 02:19: 2 on time, 1 late, 0 unfinished.
    """
}

test "an expired chain keeps its finished steps, and frees its machine" {
  printed = report_for("""
    window at=6h for=1h rate=1MB/s reserved=0B/s
    chain radar at=0m size=500GB readers=base due=2h expires=2h
      step clean base=30m mainland=1m output=500GB
      step track base=10h mainland=10m output=1MB
    chain wind at=0m size=1MB readers=base due=4h
      step mean base=1h mainland=1m output=1kB
    """)
  expect printed == """
    PLANS
    time      chain  plan         estimate  old plan's  reviewed because
    0d 00:00  radar  all at base  0d 10:30
    0d 00:00  wind   all at base  0d 03:00

    STEPS
    chain  step   done at base  done on mainland  copy used
    radar  clean  0d 00:30      -
    radar  track  -             -
    wind   mean   0d 03:00      -                 base

    LINK
    none

    RESULTS
    chain  readers  collected  deadline  reached readers
    radar  base     0d 00:00   0d 02:00  -                expired
    wind   base     0d 00:00   0d 04:00  0d 03:00         on time

    The run ended at 0d 03:00: 1 on time, 0 late, 1 expired, 0 unfinished.
    """
}

test "the mainland drops a chain in an outage, and the run ends at the last expiry" {
  printed = report_for("""
    machines base=1 mainland=1
    window at=1h for=1h rate=1MB/s reserved=0B/s
    chain ice at=0m size=1MB readers=mainland due=2h expires=3h
      step forecast base=9d mainland=5h output=1MB
    chain quake at=0m size=1MB readers=mainland due=4h
      step locate base=9d mainland=30m output=1MB
    chain sky at=0m size=1MB readers=base due=5h expires=6h
      step map base=9d mainland=1h output=1MB
    outage at=1h1m for=5d
    """)
  expect printed == """
    PLANS
    time      chain  plan           estimate  old plan's  reviewed because
    0d 00:00  ice    ship raw data  0d 06:01
    0d 00:00  quake  ship raw data  0d 03:30
    0d 00:00  sky    ship raw data  1d 01:01

    STEPS
    chain  step      done at base  done on mainland  copy used
    ice    forecast  -             -
    quake  locate    -             0d 03:30          mainland
    sky    map       -             0d 04:30

    LINK
    window    length      rate  reserved     our peak   north    south      lost  outage
    0d 01:00      1h  1.0 MB/s     0 B/s  50.017 kB/s  3.0 MB  60.0 kB  118.0 kB     59m

    RESULTS
    chain  readers   collected  deadline  reached readers
    ice    mainland  0d 00:00   0d 02:00  -                expired
    quake  mainland  0d 00:00   0d 04:00  0d 03:30         on time
    sky    base      0d 00:00   0d 05:00  -                expired

    The run ended at 0d 06:00: 1 on time, 0 late, 2 expired, 0 unfinished.
    """
}

test "TOTALS has a row for each line, and counts a dataset that was never collected" {
  printed = report_for("""
    run for=1d12h
    window at=2h for=1h rate=1MB/s reserved=0B/s
    chain sky at=0m size=100MB readers=mainland due=6h every=18h times=3
      step map base=2d mainland=10m output=1MB
    chain wind at=1h size=500GB readers=base due=1h
      step mean base=20m mainland=1m output=1kB
    """)
  expect printed == """
    PLANS
    time      chain  plan           estimate  old plan's  reviewed because
    0d 00:00  sky/1  ship raw data  0d 02:12
    0d 01:00  wind   all at base    0d 01:20
    0d 18:00  sky/2  ship raw data  1d 02:12

    STEPS
    chain  step  done at base  done on mainland  copy used
    wind   mean  0d 01:20      -                 base
    sky/1  map   -             0d 02:12          mainland
    sky/2  map   -             1d 02:12          mainland
    sky/3  map   -             -

    LINK
    window    length      rate  reserved  our peak     north    south  lost  outage
    0d 02:00      1h  1.0 MB/s     0 B/s  1.0 MB/s  100.0 MB  60.0 kB   0 B      0m
    1d 02:00      1h  1.0 MB/s     0 B/s  1.0 MB/s  100.0 MB  60.0 kB   0 B      0m

    RESULTS
    chain  readers   collected  deadline  reached readers
    wind   base      0d 01:00   0d 02:00  0d 01:20         on time
    sky/1  mainland  0d 00:00   0d 06:00  0d 02:12         on time
    sky/2  mainland  0d 18:00   1d 00:00  1d 02:12         late by 2h12m
    sky/3  mainland  1d 12:00   1d 18:00  -                unfinished

    TOTALS
    chain  datasets  on time  late  expired  unfinished  longest wait      sent
    sky           3        1     1        0           1         8h12m  200.0 MB
    wind          1        1     0        0           0           20m       0 B

    The run ended at 1d 12:00: 2 on time, 1 late, 1 unfinished.
    """
}

test "a stale forecast doesn't hold up the next, and its lost data counts as sent" {
  printed = report_for("""
    window at=2h for=3h rate=1MB/s reserved=250kB/s
    chain ice at=0m size=7GB readers=mainland due=12h expires=1d every=1d times=4
      step forecast base=5d mainland=40m output=20MB
    outage at=1d for=1d
    """)
  expect printed == """
    PLANS
    time      chain  plan           estimate  old plan's  reviewed because
    0d 00:00  ice/1  ship raw data  0d 05:16
    1d 00:00  ice/2  ship raw data  1d 05:16
    2d 00:00  ice/3  ship raw data  2d 05:16
    3d 00:00  ice/4  ship raw data  3d 05:16

    STEPS
    chain  step      done at base  done on mainland  copy used
    ice/1  forecast  -             0d 05:16          mainland
    ice/2  forecast  -             -
    ice/3  forecast  -             2d 05:16          mainland
    ice/4  forecast  -             3d 05:16          mainland

    LINK
    window    length      rate    reserved    our peak     north     south      lost  outage
    0d 02:00      3h  1.0 MB/s  250.0 kB/s  750.0 kB/s    7.0 GB  180.0 kB       0 B      0m
    1d 02:00      3h  1.0 MB/s  250.0 kB/s  750.0 kB/s  225.1 MB  180.0 kB  225.3 MB      3h
    2d 02:00      3h  1.0 MB/s  250.0 kB/s  750.0 kB/s    7.0 GB  180.0 kB       0 B      0m
    3d 02:00      3h  1.0 MB/s  250.0 kB/s  750.0 kB/s    7.0 GB  180.0 kB       0 B      0m

    RESULTS
    chain  readers   collected  deadline  reached readers
    ice/1  mainland  0d 00:00   0d 12:00  0d 05:16         on time
    ice/2  mainland  1d 00:00   1d 12:00  -                expired
    ice/3  mainland  2d 00:00   2d 12:00  2d 05:16         on time
    ice/4  mainland  3d 00:00   3d 12:00  3d 05:16         on time

    TOTALS
    chain  datasets  on time  late  expired  unfinished  longest wait     sent
    ice           4        3     0        1           0         5h16m  21.2 GB

    The run ended at 3d 05:16: 3 on time, 0 late, 1 expired, 0 unfinished.
    """
}

test "a result that arrives exactly at its expiry is published, and an expired one isn't sent" {
  printed = report_for("""
    window at=1h for=1h rate=1MB/s reserved=0B/s
    chain fog at=0m size=1MB readers=base due=1h expires=1h11m
      step forecast base=9d mainland=10m output=2MB
    chain ice at=0m size=1MB readers=base due=1h expires=1h12m every=1d times=1
      step forecast base=9d mainland=10m output=2MB
    """)
  expect printed == """
    PLANS
    time      chain  plan           estimate  old plan's  reviewed because
    0d 00:00  fog    ship raw data  0d 01:12
    0d 00:00  ice/1  ship raw data  0d 01:12

    STEPS
    chain  step      done at base  done on mainland  copy used
    fog    forecast  -             0d 01:11
    ice/1  forecast  -             0d 01:11          mainland

    LINK
    window    length      rate  reserved    our peak   north   south  lost  outage
    0d 01:00      1h  1.0 MB/s     0 B/s  33.35 kB/s  2.0 MB  2.0 MB   0 B      0m

    RESULTS
    chain  readers  collected  deadline  reached readers
    fog    base     0d 00:00   0d 01:00  -                expired
    ice/1  base     0d 00:00   0d 01:00  0d 01:12         late by 12m

    TOTALS
    chain  datasets  on time  late  expired  unfinished  longest wait    sent
    fog           1        0     0        1           0             -  1.0 MB
    ice           1        0     1        0           0         1h12m  3.0 MB

    The run ended at 0d 01:12: 0 on time, 1 late, 1 expired, 0 unfinished.
    """
}

test "results that queue to come south arrive just when was estimated" {
  printed = report_for("""
    window at=0m for=24h rate=100kB/s reserved=25kB/s
    chain ice at=0m size=10MB readers=base due=1d every=6h times=3
    step grid base=5d mainland=10m output=2GB
    step model base=5d mainland=10m output=2GB
    step maps base=5d mainland=10m output=2GB
    """)
  expect printed == """
    PLANS
    time      chain  plan           estimate  old plan's  reviewed because
    0d 00:00  ice/1  ship raw data  0d 07:58
    0d 06:00  ice/2  ship raw data  0d 15:23
    0d 12:00  ice/3  ship raw data  0d 22:47

    STEPS
    chain  step   done at base  done on mainland  copy used
    ice/1  grid   -             0d 00:13          mainland
    ice/1  model  -             0d 00:23          mainland
    ice/1  maps   -             0d 00:33          mainland
    ice/2  grid   -             0d 06:13          mainland
    ice/2  model  -             0d 06:23          mainland
    ice/2  maps   -             0d 06:33          mainland
    ice/3  grid   -             0d 12:13          mainland
    ice/3  model  -             0d 12:23          mainland
    ice/3  maps   -             0d 12:33          mainland

    LINK
    window    length        rate   reserved   our peak    north   south  lost  outage
    0d 00:00      1d  100.0 kB/s  25.0 kB/s  75.0 kB/s  31.3 MB  6.0 GB   0 B      0m

    RESULTS
    chain  readers  collected  deadline  reached readers
    ice/1  base     0d 00:00   1d 00:00  0d 07:58         on time
    ice/2  base     0d 06:00   1d 06:00  0d 15:23         on time
    ice/3  base     0d 12:00   1d 12:00  0d 22:47         on time

    TOTALS
    chain  datasets  on time  late  expired  unfinished  longest wait    sent
    ice           3        3     0        0           0        10h47m  6.0 GB

    The run ended at 0d 22:47: 3 on time, 0 late, 0 unfinished.
    """
}
