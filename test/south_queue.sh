#!/bin/sh
# The base reviews every plan at each frame of a result, so a queue to come south is the most that a
# backlog can cost. Each of these takes a few seconds.
set -eu

one_window='window at=0m for=24h rate=100kB/s reserved=25kB/s'

# The arguments are the days, the number of steps, more keys for the chain and the other lines.
run() {
  {
    echo "run for=$1d"
    echo "chain ice at=0m size=10MB readers=base due=1d every=6h times=1460 $3"
    for step in $(seq "$2"); do echo "step s$step base=5d mainland=10m output=2GB"; done
    echo "$4"
  } > in
  timeout 30 "$PROGRAM" in > out || { echo "this failed, or took over 30 s:"; head in; exit 1; }
}

expect_totals() { grep -Eq "^ice +$1\$" out || { tail -n 4 out; exit 1; }; }

year='1460 +12 +1190 +255 +0 +3 +64d16h4m +2.3 TB'
run 365 3 '' "$one_window"
expect_totals "$year"
