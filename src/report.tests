import ./samples { report_for, rows_of, two_steps }

// The deadline is minute 60, and the run ends at 200.
fn verdict_for(reached: Minutes?, expires: Minutes?) -> Text {
  subject = Chain { ..two_steps(:base), due: 60, expires }
  show_verdict(subject, Fate(subject, reached, 200))
}

test verdict_for {
  60, none   => "on time"
  121, none  => "late by 1h1m"
  none, none => "overdue"
  60, 60     => "on time"
  121, 121   => "late by 1h1m"
  none, 200  => "expired"
  none, 201  => "overdue"
}

test "the last line counts the expired, even if there are none, when any chain can expire" {
  printed = report_for("""
    run for=1h
    chain wind at=0m size=1MB readers=base due=5m
    step mean base=5m mainland=1m output=1kB
    chain ice at=1h size=1MB readers=base due=0m expires=1m
    step map base=5m mainland=1m output=1kB
    """)
  expect printed.lines().last()
    == "The run ended at 0d 01:00: 1 on time, 0 late, 1 overdue, 0 expired, 0 unfinished."
}

test "a result with no way to its readers is overdue, and no copy of its step is used" {
  printed = report_for("""
    run for=1d
    chain ice at=0m size=1MB readers=mainland due=1h
    step map base=10m mainland=1m output=1kB
    chain wind at=0m size=1MB readers=base due=1m
    step mean base=5m mainland=1m output=1kB
    """)
  expect rows_of(printed, "PLANS").has("0d 00:00 ice all at base never")
  expect rows_of(printed, "STEPS").has("ice map 0d 00:15 -")
  expect rows_of(printed, "RESULTS").has("ice mainland 0d 00:00 0d 01:00 - overdue")
  expect printed.lines().last()
    == "The run ended at 1d 00:00: 0 on time, 1 late, 1 overdue, 0 unfinished."
}

test "the copy that's used is the one that was published, whatever the last plan was" {
  printed = report_for("""
    window at=0m for=1h rate=2kB/s reserved=1kB/s
    chain ice at=0m size=59kB readers=mainland due=1d
    step trim base=10m mainland=1m output=59kB
    step map base=5h mainland=1h output=1kB
    outage at=1m for=1h
    """)
  expect rows_of(printed, "PLANS")
    .has("0d 00:06 ice all at base 1d 00:01 1d 01:02 the window was lost")
  expect rows_of(printed, "STEPS")
    .has("ice trim 0d 00:10 0d 00:02 mainland (the other was discarded)")
  expect rows_of(printed, "STEPS").has("ice map - 0d 01:02 mainland")
}

test "our peak is the busier direction's, rounded up, and an outage counts until the run ends" {
  // Three frames go each way. The last one south is 31,000 bytes, which is 516.7 a second.
  printed = report_for("""
    window at=0m for=1h rate=2kB/s reserved=1kB/s
    chain ice at=0m size=1kB readers=base due=1h
    step map base=5h mainland=1m output=30kB
    outage at=10m for=10m
    """)
  expect rows_of(printed, "LINK").has("0d 00:00 1h 2.0 kB/s 1.0 kB/s 517 B/s 4.0 kB 33.0 kB 0 B 0m")
}

test "a full link of 10 megabits a second isn't shown to eat into its reserve" {
  printed = report_for("""
    window at=0m for=1h rate=1.25MB/s reserved=500kB/s
    chain ice at=0m size=1GB readers=mainland due=1h
    step map base=5h mainland=1m output=1kB
    """)
  expect rows_of(printed, "LINK")
    .any(row => row.starts_with("0d 00:00 1h 1.25 MB/s 500.0 kB/s 750.0 kB/s "))
}

test "a window whose speed changes has one row, with the timetable's rate and no outage" {
  // Ten frames go each way at 75%, none in the next two minutes, and eight at 60%.
  printed = report_for("""
    run for=20m
    window at=0m for=1h rate=2kB/s reserved=1kB/s
    chain ice at=0m size=1MB readers=mainland due=1h
    step map base=5d mainland=1m output=1MB
    slowdown site=link at=0m for=1h speed=75%
    slowdown site=link at=10m for=2m speed=0%
    slowdown site=link at=11m for=1h speed=60%
    """)
  expect rows_of(printed, "LINK")
    == ["0d 00:00 1h 2.0 kB/s 1.0 kB/s 500 B/s 396.0 kB 18.0 kB 0 B 0m"]
}

type Spare = Int where 17 <= it <= 5_000_000_000
type Reserve = Int where 0 <= it <= 5_000_000_000

test "a full window's rate, reserve and peak can be read back exactly" (
  spare: Spare,
  reserved: Reserve,
) {
  printed = report_for("""
    run for=1m
    window at=0m for=1h rate={reserved + spare}B/s reserved={reserved}B/s
    chain ice at=0m size=1PB readers=mainland due=1h
    step map base=3650d mainland=1m output=1PB
    """)
  row = rows_of(printed, "LINK")[0]
  expect row.starts_with("0d 00:00 1h ")
  words = row.words().list()
  expect [3, 5, 7].map(at => units.parse_rate("{words[at]}{words[at + 1]}"))
    == [reserved + spare, reserved, spare]
}

test "a result that arrives just at its deadline is counted as on time" {
  printed = report_for("""
    chain wind at=0m size=1MB readers=base due=5m
    step mean base=5m mainland=1m output=1kB
    """)
  expect printed.lines().last() == "The run ended at 0d 00:05: 1 on time, 0 late, 0 unfinished."
}

test "chains with one deadline are planned by priority, and listed in the file's order" {
  printed = report_for("""
    chain wind at=0m size=1MB readers=base due=1h priority=low
    step mean base=5m mainland=1m output=1kB
    chain ice at=0m size=1MB readers=base due=1h priority=high
    step map base=10m mainland=1m output=1kB
    """)
  expect rows_of(printed, "PLANS")
    == ["0d 00:00 ice all at base 0d 00:10", "0d 00:00 wind all at base 0d 00:15"]
  expect rows_of(printed, "STEPS") == ["wind mean 0d 00:15 - base", "ice map 0d 00:10 - base"]
  expect rows_of(printed, "RESULTS") == [
    "wind base 0d 00:00 0d 01:00 0d 00:15 on time",
    "ice base 0d 00:00 0d 01:00 0d 00:10 on time",
  ]
}

test "a scenario with no chains has every section, with nothing in it" {
  printed = report_for("# Nothing is planned yet.\n")
  expect printed == """
    PLANS
    none

    STEPS
    none

    LINK
    none

    RESULTS
    none

    The run ended at 0d 00:00: 0 on time, 0 late, 0 unfinished.
    """
}
