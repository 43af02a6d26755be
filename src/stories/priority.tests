// Stories in which chains have different priorities.
import ../node { FinishedStep }
import ../samples { report_for }
import ./helpers { story }

test "planned work of low priority comes before spare work of high priority" {
  ended = story("""
    chain ice at=0m size=59kB readers=base due=1h priority=high
    step trim base=10m mainland=1m output=1GB
    step map base=5h mainland=1m output=1kB
    chain wind at=0m size=1GB readers=base due=1d priority=low
    step mean base=30m mainland=1m output=1kB
    """)
  expect ended.publication(1)?.at == 30
  expect ended.base.node.finished_steps[0] == [FinishedStep { step: 0, at: 40 }]
}

test "the link goes by priority, even if that makes the earliest deadline late" {
  printed = report_for("""
    window at=2h for=1h rate=1MB/s reserved=0B/s
    chain survey at=0m size=3GB readers=mainland due=3h priority=low
      step pack base=9d mainland=10m output=3GB
    chain ice at=0m size=1GB readers=mainland due=4h
      step forecast base=9d mainland=10m output=1MB
    chain quake at=0m size=100MB readers=mainland due=5h priority=high
      step locate base=9d mainland=10m output=1MB
    """)
  expect printed == """
    PLANS
    time      chain   plan           estimate  old plan's  reviewed because
    0d 00:00  quake   ship raw data  0d 02:12
    0d 00:00  ice     ship raw data  0d 02:29
    0d 00:00  survey  ship raw data  1d 02:19

    STEPS
    chain   step      done at base  done on mainland  copy used
    survey  pack      -             1d 02:19          mainland
    ice     forecast  -             0d 02:29          mainland
    quake   locate    -             0d 02:12          mainland

    LINK
    window    length      rate  reserved  our peak     north    south  lost  outage
    0d 02:00      1h  1.0 MB/s     0 B/s  1.0 MB/s    3.6 GB  60.0 kB   0 B      0m
    1d 02:00      1h  1.0 MB/s     0 B/s  1.0 MB/s  500.0 MB  19.0 kB   0 B      0m

    RESULTS
    chain   readers   collected  deadline  reached readers
    survey  mainland  0d 00:00   0d 03:00  1d 02:19         late by 23h19m
    ice     mainland  0d 00:00   0d 04:00  0d 02:29         on time
    quake   mainland  0d 00:00   0d 05:00  0d 02:12         on time

    The run ended at 1d 02:19: 2 on time, 1 late, 0 unfinished.
    """
}
