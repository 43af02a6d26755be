#!/bin/sh
# Runs a year, and then ten years, of a base's ordinary work and trouble.
set -eu
. "$(dirname "$0")/helpers.sh"

awk 'BEGIN {
  print "run for=400d\nmachines base=2 mainland=16\nnoise lost=5% late=5% repeated=5%"
  print "window at=2h for=3h rate=1MB/s reserved=250kB/s"
  print "window at=14h for=90m rate=400kB/s reserved=200kB/s"
  for (day = 0; day < 365; day += 5) print "outage at=" day "d3h for=5h"
  for (day = 0; day < 365; day += 30) print "slowdown site=base at=" day "d for=2d speed=30%"
  for (i = 0; i < 2000; i++) {
    readers = i % 3 ? "mainland" : "base"
    printf "chain c%d at=%dm size=%dMB readers=%s due=2d\n", i, i * 262, 100 + i * 977 % 4900, readers
    printf "step clean base=%dm mainland=5m output=%dMB\n", 10 + i * 31 % 200, 1 + i * 613 % 2000
    printf "step model base=%dm mainland=25m output=%dMB\n", 10 + i * 83 % 900, 1 + i % 50
  }
}' > year
run year
expect_ending ' 0 unfinished'
expect_line 'the other was discarded'
mv out first
run year
cmp first out

# All year, our peak leaves each window's reserve free. The columns are the rate, reserve and peak.
awk 'function bytes(at) { return $at * ($(at + 1) == "MB/s" ? 1e6 : $(at + 1) == "kB/s" ? 1e3 : 1) }
  $5 ~ /B\/s$/ { windows++; if (bytes(6) + bytes(8) > bytes(4)) { print "over: " $0; over = 1 } }
  END { exit over || windows < 2 * 364 }' out

# Ten years of ordinary work take a few seconds. The machine is slowed each night to save power.
awk 'BEGIN {
  print "run for=3650d\nwindow at=2h for=6h rate=1MB/s reserved=250kB/s"
  for (day = 0; day < 3650; day++) {
    print "slowdown site=base at=" day "d20h for=8h speed=50%\noutage at=" day "d3h for=10m"
    for (hour = 0; hour < 24; hour += 4) {
      print "chain c" day "-" hour " at=" day "d" hour "h size=1GB readers=base due=1d"
      print "step model base=1h mainland=10m output=1MB"
    }
  }
}' > decade
run decade
expect_ending '21900 on time, 0 late, 0 unfinished'
