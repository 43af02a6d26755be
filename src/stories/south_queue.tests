// Stories in which results queue to come south.
import ../samples { report_for }

test "a result that's coming south holds up the next one's estimate only until it expires" {
  // Ice needs the link until minute 102, but expires at 60. Fog then needs it for ten minutes.
  printed = report_for("""
    window at=0m for=24h rate=2kB/s reserved=1kB/s
    chain ice at=0m size=1kB readers=base due=1h expires=1h
    step map base=9d mainland=1m output=5900kB
    chain fog at=10m size=1kB readers=base due=2h
    step forecast base=9d mainland=1m output=590kB
    """)
  expect printed == """
    PLANS
    time      chain  plan           estimate  old plan's  reviewed because
    0d 00:00  ice    ship raw data  0d 01:42
    0d 00:10  fog    ship raw data  0d 01:10

    STEPS
    chain  step      done at base  done on mainland  copy used
    ice    map       -             0d 00:02
    fog    forecast  -             0d 00:12          mainland

    LINK
    window    length      rate  reserved  our peak    north   south  lost  outage
    0d 00:00      1d  2.0 kB/s  1.0 kB/s  1.0 kB/s  72.0 kB  4.0 MB   0 B      0m

    RESULTS
    chain  readers  collected  deadline  reached readers
    ice    base     0d 00:00   0d 01:00  -                expired
    fog    base     0d 00:10   0d 02:10  0d 01:10         on time

    The run ended at 0d 01:10: 1 on time, 0 late, 1 expired, 0 unfinished.
    """
}
