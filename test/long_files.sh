#!/bin/sh
# A line costs next to nothing in the minutes that it isn't about. So each of these takes a second
# or two, where reading every line in every minute would take several minutes.
set -eu

check() {
  awk -v line="$2" 'BEGIN {
    print "run for=3650d\nwindow at=0m for=24h rate=1MB/s reserved=0B/s"
    print "chain last at=3649d23h size=1B readers=base due=1h"
    print "step only base=1m mainland=1m output=1B"
    for (i = 0; i < 40000; i++) { text = line; gsub(/AT/, i * 131, text); print text }
  }' > in
  timeout 30 "$PROGRAM" in > out || { echo "40,000 $1 failed, or took over 30 s"; exit 1; }
  tail -n 1 out | grep -q ' 0 late, 0 unfinished' || { echo "$1: $(tail -n 1 out)"; exit 1; }
}

check chains 'chain cAT at=ATm size=1B readers=base due=1h\nstep only base=1m mainland=1m output=1B'
check outages 'outage at=ATm for=10m'
check slowdowns 'slowdown site=base at=ATm for=10m speed=50%'
check 'link slowdowns' 'slowdown site=link at=ATm for=10m speed=50%'
