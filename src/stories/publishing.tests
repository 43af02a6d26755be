// Stories in which both sites work on a chain, and one of them publishes it.
import ../samples { report_for }

test "a published chain whose data seemed lost holds up an estimate once the mainland lists it" {
  // Ice's data arrives, but the outage takes its receipt. A day later, the base hears that ice
  // still has the mainland's machine. Snow's estimate allows for that, but is a minute early.
  printed = report_for("""
    machines base=1 mainland=1
    window at=1h for=1h rate=2kB/s reserved=1kB/s
    chain ice at=0m size=1kB readers=base due=7h
    step map base=5h mainland=50m output=1kB
    chain wind at=0m size=1kB readers=mainland due=2d
    step mean base=5d mainland=1m output=1kB
    chain snow at=1d1h1m size=1kB readers=mainland due=2d
    step sum base=5d mainland=1m output=1kB
    outage at=61m for=1h
    slowdown site=mainland at=61m for=2d speed=2%
    """)
  expect printed == """
    PLANS
    time      chain  plan           estimate  old plan's  reviewed because
    0d 00:00  ice    ship raw data  0d 01:52
    0d 00:00  wind   ship raw data  0d 01:52
    0d 01:06  ice    all at base    0d 05:00  1d 01:52    the window was lost
    1d 01:01  snow   ship raw data  1d 02:41

    STEPS
    chain  step  done at base  done on mainland  copy used
    ice    map   0d 05:00      -                 base
    wind   mean  -             1d 01:52          mainland
    snow   sum   -             1d 02:42          mainland

    LINK
    window    length      rate  reserved  our peak    north    south      lost  outage
    0d 01:00      1h  2.0 kB/s  1.0 kB/s    50 B/s  62.0 kB  60.0 kB  118.0 kB     59m
    1d 01:00      1h  2.0 kB/s  1.0 kB/s    34 B/s  62.0 kB  60.0 kB       0 B      0m

    RESULTS
    chain  readers   collected  deadline  reached readers
    ice    base      0d 00:00   0d 07:00  0d 05:00         on time
    wind   mainland  0d 00:00   2d 00:00  1d 01:52         on time
    snow   mainland  1d 01:01   3d 01:01  1d 02:42         on time

    The run ended at 1d 02:42: 3 on time, 0 late, 0 unfinished.
    """
}
