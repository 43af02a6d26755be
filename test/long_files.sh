#!/bin/sh
# A line costs next to nothing in the minutes that it isn't about. So each of these takes a second
# or two, where reading every line in every minute would take several minutes.
set -eu
. "$(dirname "$0")/helpers.sh"

# The arguments are a name, and a line to give 40,000 times, with a new minute for each AT.
check() {
  awk -v line="$2" 'BEGIN {
    print "run for=3650d\nwindow at=0m for=24h rate=1MB/s reserved=0B/s"
    print "chain last at=3649d23h size=1B readers=base due=1h"
    print "step only base=1m mainland=1m output=1B"
    for (i = 0; i < 40000; i++) { text = line; gsub(/AT/, i * 131, text); print text }
  }' > "$1"
  run "$1"
  expect_ending ' 0 late, 0 unfinished'
}

check chains 'chain cAT at=ATm size=1B readers=base due=1h\nstep only base=1m mainland=1m output=1B'
check outages 'outage at=ATm for=10m'
check slowdowns 'slowdown site=base at=ATm for=10m speed=50%'
check link_slowdowns 'slowdown site=link at=ATm for=10m speed=50%'
