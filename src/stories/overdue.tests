// Stories that end while results are still to come.
import ../samples { report_for }

test "results that an outage has kept past their deadlines are overdue, and still waiting" {
  printed = report_for("""
    run for=3d
    window at=2h for=3h rate=1MB/s reserved=250kB/s
    chain met at=0m size=1MB readers=mainland due=6h every=1d times=5
    step pack base=1h mainland=10m output=1kB
    chain local at=3h size=1TB readers=base due=2h
    step plot base=1h mainland=10m output=1kB
    outage at=1d for=100d
    """)
  expect printed == """
    PLANS
    time      chain  plan         estimate  old plan's  reviewed because
    0d 00:00  met/1  all at base  0d 02:01
    0d 03:00  local  all at base  0d 04:00
    1d 00:00  met/2  all at base  1d 02:01
    2d 00:00  met/3  all at base  2d 02:01

    STEPS
    chain  step  done at base  done on mainland  copy used
    local  plot  0d 04:00      -                 base
    met/1  pack  0d 01:00      -                 base
    met/2  pack  1d 01:00      -
    met/3  pack  2d 01:00      -
    met/4  pack  -             -
    met/5  pack  -             -

    LINK
    window    length      rate    reserved  our peak     north     south      lost  outage
    0d 02:00      3h  1.0 MB/s  250.0 kB/s    34 B/s  181.0 kB  180.0 kB       0 B      0m
    1d 02:00      3h  1.0 MB/s  250.0 kB/s    34 B/s  181.0 kB  180.0 kB  361.0 kB      3h
    2d 02:00      3h  1.0 MB/s  250.0 kB/s    50 B/s  182.0 kB  180.0 kB  362.0 kB      3h

    RESULTS
    chain  readers   collected  deadline  reached readers
    local  base      0d 03:00   0d 05:00  0d 04:00         on time
    met/1  mainland  0d 00:00   0d 06:00  0d 02:01         on time
    met/2  mainland  1d 00:00   1d 06:00  -                overdue
    met/3  mainland  2d 00:00   2d 06:00  -                overdue
    met/4  mainland  3d 00:00   3d 06:00  -                unfinished
    met/5  mainland  4d 00:00   4d 06:00  -                unfinished

    TOTALS
    chain  datasets  on time  late  overdue  expired  unfinished  longest wait    sent
    met           5        1     0        2        0           2            2d  4.0 kB
    local         1        1     0        0        0           0            1h     0 B

    The run ended at 3d 00:00: 2 on time, 0 late, 2 overdue, 2 unfinished.
    """
}

test "a chain is overdue from the minute of its deadline, unless it's published or expired" {
  printed = report_for("""
    run for=6h
    machines base=5 mainland=8
    window at=21h for=3h rate=1MB/s reserved=250kB/s
    chain just at=0m size=1MB readers=base due=4h
    step plot base=6h mainland=10m output=1kB
    chain gone at=0m size=1MB readers=mainland due=5h expires=6h
    step pack base=1h mainland=10m output=1kB
    chain kept at=0m size=1MB readers=mainland due=5h expires=6h1m
    step pack base=1h mainland=10m output=1kB
    chain edge at=0m size=1MB readers=mainland due=6h
    step pack base=1h mainland=10m output=1kB
    chain later at=0m size=1MB readers=mainland due=6h1m
    step pack base=1h mainland=10m output=1kB
    """)
  expect printed == """
    PLANS
    time      chain  plan         estimate  old plan's  reviewed because
    0d 00:00  just   all at base  0d 06:00
    0d 00:00  gone   all at base  0d 21:01
    0d 00:00  kept   all at base  0d 21:01
    0d 00:00  edge   all at base  0d 21:01
    0d 00:00  later  all at base  0d 21:01

    STEPS
    chain  step  done at base  done on mainland  copy used
    just   plot  0d 06:00      -                 base
    gone   pack  0d 01:00      -
    kept   pack  0d 01:00      -
    edge   pack  0d 01:00      -
    later  pack  0d 01:00      -

    LINK
    none

    RESULTS
    chain  readers   collected  deadline  reached readers
    just   base      0d 00:00   0d 04:00  0d 06:00         late by 2h
    gone   mainland  0d 00:00   0d 05:00  -                expired
    kept   mainland  0d 00:00   0d 05:00  -                overdue
    edge   mainland  0d 00:00   0d 06:00  -                overdue
    later  mainland  0d 00:00   0d 06:01  -                unfinished

    The run ended at 0d 06:00: 0 on time, 1 late, 2 overdue, 1 expired, 1 unfinished.
    """
}

test "a month that ends in an outage doesn't look healthy" {
  printed = report_for("""
    window at=2h for=3h rate=1MB/s reserved=250kB/s
    chain met at=0m size=1MB readers=mainland due=6h every=1d times=365
    step pack base=1h mainland=10m output=1kB
    outage at=1d for=100d
    """)
  expect printed.ends_with("""
    chain  datasets  on time  late  overdue  expired  unfinished  longest wait      sent
    met         365        1     0       29        0         335           29d  436.0 kB

    The run ended at 30d 00:00: 1 on time, 0 late, 29 overdue, 335 unfinished.
    """)
}
