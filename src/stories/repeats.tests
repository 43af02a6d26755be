// Stories in which a chain line repeats, so that the report has TOTALS.
import ../samples { report_for }

test "TOTALS has a row for each line, and counts a dataset that was never collected" {
  printed = report_for("""
    run for=1d12h
    window at=2h for=1h rate=1MB/s reserved=0B/s
    chain sky at=0m size=100MB readers=mainland due=6h every=18h times=3
      step map base=2d mainland=10m output=1MB
    chain wind at=1h size=500GB readers=base due=1h
      step mean base=20m mainland=1m output=1kB
    """)
  expect printed == """
    PLANS
    time      chain  plan           estimate  old plan's  reviewed because
    0d 00:00  sky/1  ship raw data  0d 02:12
    0d 01:00  wind   all at base    0d 01:20
    0d 18:00  sky/2  ship raw data  1d 02:12

    STEPS
    chain  step  done at base  done on mainland  copy used
    wind   mean  0d 01:20      -                 base
    sky/1  map   -             0d 02:12          mainland
    sky/2  map   -             1d 02:12          mainland
    sky/3  map   -             -

    LINK
    window    length      rate  reserved  our peak     north    south  lost  outage
    0d 02:00      1h  1.0 MB/s     0 B/s  1.0 MB/s  100.0 MB  60.0 kB   0 B      0m
    1d 02:00      1h  1.0 MB/s     0 B/s  1.0 MB/s  100.0 MB  60.0 kB   0 B      0m

    RESULTS
    chain  readers   collected  deadline  reached readers
    wind   base      0d 01:00   0d 02:00  0d 01:20         on time
    sky/1  mainland  0d 00:00   0d 06:00  0d 02:12         on time
    sky/2  mainland  0d 18:00   1d 00:00  1d 02:12         late by 2h12m
    sky/3  mainland  1d 12:00   1d 18:00  -                unfinished

    TOTALS
    chain  datasets  on time  late  expired  unfinished  longest wait      sent
    sky           3        1     1        0           1         8h12m  200.0 MB
    wind          1        1     0        0           0           20m       0 B

    The run ended at 1d 12:00: 2 on time, 1 late, 1 unfinished.
    """
}

test "a stale forecast doesn't hold up the next, and its lost data counts as sent" {
  printed = report_for("""
    window at=2h for=3h rate=1MB/s reserved=250kB/s
    chain ice at=0m size=7GB readers=mainland due=12h expires=1d every=1d times=4
      step forecast base=5d mainland=40m output=20MB
    outage at=1d for=1d
    """)
  expect printed == """
    PLANS
    time      chain  plan           estimate  old plan's  reviewed because
    0d 00:00  ice/1  ship raw data  0d 05:16
    1d 00:00  ice/2  ship raw data  1d 05:16
    2d 00:00  ice/3  ship raw data  2d 05:16
    3d 00:00  ice/4  ship raw data  3d 05:16

    STEPS
    chain  step      done at base  done on mainland  copy used
    ice/1  forecast  -             0d 05:16          mainland
    ice/2  forecast  -             -
    ice/3  forecast  -             2d 05:16          mainland
    ice/4  forecast  -             3d 05:16          mainland

    LINK
    window    length      rate    reserved    our peak     north     south      lost  outage
    0d 02:00      3h  1.0 MB/s  250.0 kB/s  750.0 kB/s    7.0 GB  180.0 kB       0 B      0m
    1d 02:00      3h  1.0 MB/s  250.0 kB/s  750.0 kB/s  225.1 MB  180.0 kB  225.3 MB      3h
    2d 02:00      3h  1.0 MB/s  250.0 kB/s  750.0 kB/s    7.0 GB  180.0 kB       0 B      0m
    3d 02:00      3h  1.0 MB/s  250.0 kB/s  750.0 kB/s    7.0 GB  180.0 kB       0 B      0m

    RESULTS
    chain  readers   collected  deadline  reached readers
    ice/1  mainland  0d 00:00   0d 12:00  0d 05:16         on time
    ice/2  mainland  1d 00:00   1d 12:00  -                expired
    ice/3  mainland  2d 00:00   2d 12:00  2d 05:16         on time
    ice/4  mainland  3d 00:00   3d 12:00  3d 05:16         on time

    TOTALS
    chain  datasets  on time  late  expired  unfinished  longest wait     sent
    ice           4        3     0        1           0         5h16m  21.2 GB

    The run ended at 3d 05:16: 3 on time, 0 late, 1 expired, 0 unfinished.
    """
}
