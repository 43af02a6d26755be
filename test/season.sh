#!/bin/sh
# Runs the built program, $PROGRAM, on a year of work and on the largest values that it accepts.
set -eu

expect_ending() {
  tail -n 1 out | grep -q -- "$1" || { echo "expected '$1', but got: $(tail -n 1 out)"; exit 1; }
}

awk 'BEGIN {
  print "run for=400d\nmachines base=2 mainland=16\nnoise lost=5% late=5% repeated=5%"
  print "window at=2h for=3h rate=1MB/s reserved=250kB/s"
  print "window at=14h for=90m rate=400kB/s reserved=200kB/s"
  for (day = 0; day < 365; day += 5) print "outage at=" day "d3h for=5h"
  for (day = 0; day < 365; day += 30) print "slowdown site=base at=" day "d for=2d speed=30%"
  for (i = 0; i < 2000; i++) {
    readers = i % 3 ? "mainland" : "base"
    printf "chain c%d at=%dm size=%dMB readers=%s due=2d\n", i, i * 262, 100 + i * 977 % 4900, readers
    printf "step clean base=%dm mainland=5m output=%dMB\n", 10 + i * 31 % 200, 1 + i * 613 % 2000
    printf "step model base=%dm mainland=25m output=%dMB\n", 10 + i * 83 % 900, 1 + i % 50
  }
}' > year
"$PROGRAM" year > out
expect_ending ' 0 unfinished'
grep -q 'the other was discarded' out
"$PROGRAM" year | cmp - out

# All year, our peak leaves each window's reserve free. The columns are the rate, reserve and peak.
awk 'function bytes(at) { return $at * ($(at + 1) == "MB/s" ? 1e6 : $(at + 1) == "kB/s" ? 1e3 : 1) }
  $5 ~ /B\/s$/ { windows++; if (bytes(6) + bytes(8) > bytes(4)) { print "over: " $0; over = 1 } }
  END { exit over || windows < 2 * 364 }' out

cat > largest <<'END'
run for=3650d
machines base=9223372036854775807 mainland=9223372036854775807
window at=23h59m for=24h rate=10GB/s reserved=0B/s
chain endless at=0m size=1PB readers=base due=3650d
  step first base=3650d mainland=3650d output=1PB
  step second base=3650d mainland=3650d output=1PB
chain huge at=3640d size=1PB readers=base due=3650d
  step only base=3650d mainland=1m output=1PB
chain last at=3649d23h size=1PB readers=mainland due=3650d
  step only base=3650d mainland=1m output=1PB
outage at=3649d23h30m for=3650d
slowdown site=base at=1d for=3650d speed=1%
END
"$PROGRAM" largest > out
expect_ending 'ended at 3650d 00:00: 1 on time, 0 late, 1 overdue, 1 unfinished'

# Ten years of ordinary work take a few seconds. The machine is slowed each night to save power.
awk 'BEGIN {
  print "run for=3650d\nwindow at=2h for=6h rate=1MB/s reserved=250kB/s"
  for (day = 0; day < 3650; day++) {
    print "slowdown site=base at=" day "d20h for=8h speed=50%\noutage at=" day "d3h for=10m"
    for (hour = 0; hour < 24; hour += 4) {
      print "chain c" day "-" hour " at=" day "d" hour "h size=1GB readers=base due=1d"
      print "step model base=1h mainland=10m output=1MB"
    }
  }
}' > decade
timeout 30 "$PROGRAM" decade > out || { echo "a decade failed, or took over 30 s"; exit 1; }
expect_ending '21900 on time, 0 late, 0 unfinished'

# The most datasets that a file may repeat take a few seconds.
cat > repeats <<'END'
run for=3650d
window at=2h for=6h rate=1MB/s reserved=250kB/s
chain ice at=0m size=1GB readers=base due=1d every=50m times=100000
  step model base=10m mainland=10m output=1MB
END
timeout 30 "$PROGRAM" repeats > out || { echo "100,000 repeats failed, or took over 30 s"; exit 1; }
expect_ending '100000 on time, 0 late, 0 unfinished'

# So does an outage in which all of them expire, since no backlog builds up.
cat > expiring <<'END'
run for=3650d
window at=2h for=6h rate=1MB/s reserved=250kB/s
chain ice at=0m size=1GB readers=mainland due=1h expires=3h every=50m times=100000
  step model base=10m mainland=10m output=1MB
outage at=0m for=3650d
END
timeout 30 "$PROGRAM" expiring > out || { echo "100,000 expiries failed, or took over 30 s"; exit 1; }
expect_ending 'ended at 3472d 07:30: 0 on time, 0 late, 100000 expired, 0 unfinished'

# The fastest link, at its lowest speed, carries the largest dataset in under 116 days.
cat > iced <<'END'
run for=3650d
window at=0m for=24h rate=10GB/s reserved=0B/s
chain huge at=0m size=1PB readers=mainland due=3650d
  step only base=3650d mainland=1m output=1PB
slowdown site=link at=0m for=3650d speed=1%
slowdown site=link at=3650d for=3650d speed=0%
END
"$PROGRAM" iced > out
expect_ending 'ended at 115d 17:48: 1 on time'
