#!/bin/sh
# An outage in which nothing waits takes a few seconds to simulate, however many chains it lasts for.
set -eu

# The base publishes each result two hours after its collection.
check() {
  {
    echo "run for=400d"
    echo "machines base=24 mainland=8"
    for hour in $(seq 0 2 22); do echo "window at=${hour}h for=12m rate=1MB/s reserved=250kB/s"; done
    echo "chain met at=0m size=1MB readers=base due=2h every=5m times=$1"
    echo "step model base=2h mainland=1m output=10kB"
    echo "$2"
  } > in
  timeout 30 "$PROGRAM" in > out || { echo "$1 datasets with $2 failed, or took over 30 s"; exit 1; }
  grep -Eq "^met +$1 +$1 +0 +0 +0 +2h " out || { tail -n 3 out; exit 1; }
}

check 50000 'outage at=0m for=180d'
check 100000 'outage at=10d7m for=360d'
check 100000 'noise lost=100%'
