#!/bin/sh
# Runs the largest values that a scenario may give.
set -eu
. "$(dirname "$0")/helpers.sh"

cat > largest <<'END'
run for=3650d
machines base=9223372036854775807 mainland=9223372036854775807
window at=23h59m for=24h rate=10GB/s reserved=0B/s
chain endless at=0m size=1PB readers=base due=3650d
  step first base=3650d mainland=3650d output=1PB
  step second base=3650d mainland=3650d output=1PB
chain huge at=3640d size=1PB readers=base due=3650d
  step only base=3650d mainland=1m output=1PB
chain last at=3649d23h size=1PB readers=mainland due=3650d
  step only base=3650d mainland=1m output=1PB
outage at=3649d23h30m for=3650d
slowdown site=base at=1d for=3650d speed=1%
END
run largest
expect_ending 'ended at 3650d 00:00: 1 on time, 0 late, 1 overdue, 1 unfinished'

# The fastest link, at its lowest speed, carries the largest dataset in under 116 days.
cat > iced <<'END'
run for=3650d
window at=0m for=24h rate=10GB/s reserved=0B/s
chain huge at=0m size=1PB readers=mainland due=3650d
  step only base=3650d mainland=1m output=1PB
slowdown site=link at=0m for=3650d speed=1%
slowdown site=link at=3650d for=3650d speed=0%
END
run iced
expect_ending 'ended at 115d 17:48: 1 on time'

# The most datasets that a file may repeat take a few seconds.
cat > repeats <<'END'
run for=3650d
window at=2h for=6h rate=1MB/s reserved=250kB/s
chain ice at=0m size=1GB readers=base due=1d every=50m times=100000
  step model base=10m mainland=10m output=1MB
END
run repeats
expect_ending '100000 on time, 0 late, 0 unfinished'

# So does an outage in which all of them expire, since no backlog builds up.
cat > expiring <<'END'
run for=3650d
window at=2h for=6h rate=1MB/s reserved=250kB/s
chain ice at=0m size=1GB readers=mainland due=1h expires=3h every=50m times=100000
  step model base=10m mainland=10m output=1MB
outage at=0m for=3650d
END
run expiring
expect_ending 'ended at 3472d 07:30: 0 on time, 0 late, 100000 expired, 0 unfinished'
