#!/bin/sh
# An outage in which nothing waits takes a few seconds to simulate, however many chains it lasts for.
set -eu
. "$(dirname "$0")/helpers.sh"

# The arguments are a name, the number of datasets and the trouble. The base publishes each result
# two hours after its collection.
check() {
  {
    echo "run for=400d"
    echo "machines base=24 mainland=8"
    for hour in $(seq 0 2 22); do echo "window at=${hour}h for=12m rate=1MB/s reserved=250kB/s"; done
    echo "chain met at=0m size=1MB readers=base due=2h every=5m times=$2"
    echo "step model base=2h mainland=1m output=10kB"
    echo "$3"
  } > "$1"
  run "$1"
  expect_line "^met +$2 +$2 +0 +0 +0 +2h "
}

check winter 50000 'outage at=0m for=180d'
check year 100000 'outage at=10d7m for=360d'
check all_lost 100000 'noise lost=100%'
