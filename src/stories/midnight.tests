// Stories that begin in a window that crosses midnight.
import ../samples { report_for }

test "the first day's dataset goes as quickly as the next day's" {
  printed = report_for("""
    window at=23h for=3h rate=1MB/s reserved=250kB/s
    chain ice at=0m size=1MB readers=mainland due=6h every=1d times=2
    step map base=1d mainland=10m output=1MB
    """)
  expect printed == """
    PLANS
    time      chain  plan           estimate  old plan's  reviewed because
    0d 00:00  ice/1  ship raw data  0d 00:11
    1d 00:00  ice/2  ship raw data  1d 00:11

    STEPS
    chain  step  done at base  done on mainland  copy used
    ice/1  map   -             0d 00:11          mainland
    ice/2  map   -             1d 00:11          mainland

    LINK
    window    length      rate    reserved     our peak   north     south  lost  outage
    0d 00:00      2h  1.0 MB/s  250.0 kB/s  16.684 kB/s  1.1 MB  120.0 kB   0 B      0m
    0d 23:00      3h  1.0 MB/s  250.0 kB/s  16.684 kB/s  1.0 MB   71.0 kB   0 B      0m

    RESULTS
    chain  readers   collected  deadline  reached readers
    ice/1  mainland  0d 00:00   0d 06:00  0d 00:11         on time
    ice/2  mainland  1d 00:00   1d 06:00  1d 00:11         on time

    TOTALS
    chain  datasets  on time  late  expired  unfinished  longest wait    sent
    ice           2        2     0        0           0           11m  2.0 MB

    The run ended at 1d 00:11: 2 on time, 0 late, 0 unfinished.
    """
}

test "an estimate counts on just what's left of the day before's window" {
  printed = report_for("""
    window at=23h for=3h rate=1MB/s reserved=250kB/s
    chain ice at=0m size=9GB readers=mainland due=2d
    step map base=5d mainland=10m output=1MB
    """)
  expect printed == """
    PLANS
    time      chain  plan           estimate  old plan's  reviewed because
    0d 00:00  ice    ship raw data  1d 00:31

    STEPS
    chain  step  done at base  done on mainland  copy used
    ice    map   -             1d 00:31          mainland

    LINK
    window    length      rate    reserved    our peak   north     south  lost  outage
    0d 00:00      2h  1.0 MB/s  250.0 kB/s  750.0 kB/s  5.4 GB  120.0 kB   0 B      0m
    0d 23:00      3h  1.0 MB/s  250.0 kB/s  750.0 kB/s  3.6 GB   91.0 kB   0 B      0m

    RESULTS
    chain  readers   collected  deadline  reached readers
    ice    mainland  0d 00:00   2d 00:00  1d 00:31         on time

    The run ended at 1d 00:31: 1 on time, 0 late, 0 unfinished.
    """
}

test "what's left of a window is lost if all of it is silent, though that's under five minutes" {
  printed = report_for("""
    window at=23h for=1h3m rate=1MB/s reserved=250kB/s
    chain fog at=0m size=1MB readers=base due=6h
    step forecast base=2h mainland=1m output=1kB
    outage at=0m for=3m
    """)
  expect printed == """
    PLANS
    time      chain  plan           estimate  old plan's  reviewed because
    0d 00:00  fog    ship raw data  0d 00:03
    0d 00:03  fog    all at base    0d 02:00  0d 23:03    the window was lost

    STEPS
    chain  step      done at base  done on mainland  copy used
    fog    forecast  0d 02:00      -                 base

    LINK
    window    length      rate    reserved     our peak   north   south    lost  outage
    0d 00:00      3m  1.0 MB/s  250.0 kB/s  16.684 kB/s  1.0 MB  3.0 kB  1.0 MB      3m

    RESULTS
    chain  readers  collected  deadline  reached readers
    fog    base     0d 00:00   0d 06:00  0d 02:00         on time

    The run ended at 0d 02:00: 1 on time, 0 late, 0 unfinished.
    """
}
