#!/bin/sh
# The base reviews every plan at each frame of a result, so a queue to come south is the most that a
# backlog can cost. Each of these takes a few seconds.
set -eu
. "$(dirname "$0")/helpers.sh"

one_window='window at=0m for=24h rate=100kB/s reserved=25kB/s'

# The arguments are a name, the days, the number of steps, more keys for the chain and other lines.
run_queue() {
  {
    echo "run for=$2d"
    echo "chain ice at=0m size=10MB readers=base due=1d every=6h times=1460 $4"
    for step in $(seq "$3"); do echo "step s$step base=5d mainland=10m output=2GB"; done
    echo "$5"
  } > "$1"
  run "$1"
}

year_totals='^ice +1460 +12 +1190 +255 +0 +3 +64d16h4m +2.3 TB$'
run_queue one_window 365 3 '' "$one_window"
expect_line "$year_totals"

# The same link, cut into windows of this many minutes.
windows() {
  for at in $(seq 0 "$1" 1439); do echo "window at=${at}m for=$1m rate=100kB/s reserved=25kB/s"; done
}

run_queue hourly_windows 365 3 '' "$(windows 60)"
expect_line "$year_totals"

# Nothing else that a review depends on makes it slow either.
run_queue short_windows 120 3 '' "$(windows 5)"
run_queue long_chains 120 40 '' "$one_window"
run_queue trouble 180 3 'expires=25d' "$(windows 60)
noise lost=5% late=5% repeated=5%
slowdown site=link at=30d for=90d speed=80%
slowdown site=base at=60d for=90d speed=70%"
