# Compute Here or Ship North

An Antarctic base has little computing power and a few hours of satellite contact a day. This program simulates the base and the mainland as they decide how far to process each dataset before shipping it, resume broken transfers, and think again when a window is lost or a machine falls behind.

    stet build
    tmp/main examples/storm.txt
    tmp/main examples/storm.txt --seed 7

It prints each plan and why it changed, where each step ran, each window's traffic, and when the results reached their readers. [examples/storm.out](examples/storm.out) is the whole report, which begins:

    PLANS
    time      chain      plan                  estimate  old plan's  reviewed because
    0d 00:00  telescope  ship after filter     0d 08:07
    0d 01:00  sea-ice    ship after calibrate  0d 03:13
    0d 03:05  sea-ice    all at base           0d 08:05  0d 14:02    the window was lost

The same scenario and seed always give the same run. The exit code is 0 even if results were late, 1 for a mistake in the scenario, 2 for a wrong command line or a file that can't be read, and 3 if output was lost.

## Writing a scenario

    run for=7d                  # stop by then, finished or not (default 30d)
    machines base=1 mainland=8  # these are the defaults

    # A window repeats daily. Its rate and its reserve apply in each direction.
    window at=2h for=3h rate=1MB/s reserved=250kB/s

    # A dataset is collected at the base at 1h, and its result is due 12h after that.
    # Its readers are at the base or on the mainland.
    chain sea-ice at=1h size=1.5GB readers=base due=12h
      step calibrate base=1h mainland=5m  output=1.4GB  # the running time at each site
      step forecast  base=5h mainland=40m output=20MB

    # Trouble, which the nodes aren't told of.
    outage at=3h for=5h
    slowdown site=base at=17h for=1d speed=20%
    noise lost=2% late=1% repeated=1%  # the chance for each frame; any may be left out

Times are whole minutes, counted from the start of the run, and the report's `1d 02:30` is a scenario's `1d2h30m`. So that the totals fit in 64 bits, times go up to 3650d, sizes to 1PB and rates to 10GB/s.

## How the nodes work

- **Talking.** While a window is open, each node sends one frame a minute, with its progress, its receipts and as much data as fits beside the reserve ([node](src/node.stet), [upload](src/upload.stet)). After five silent minutes it treats the rest of the window as lost, until it hears something ([contact](src/contact.stet)).
- **Planning.** A plan is a split: the base runs the steps before it, and the mainland the rest. Whenever something changes, the base estimates every split from the work and bytes that are left, its own speed and what the mainland last reported ([planner](src/planner.stet), [forecast](src/forecast.stet), [plan](src/plan.stet)). The earliest deadline gets the machines and the link first.
- **Publishing.** Only the readers' site may publish, and it takes the first copy that it computes or receives. So the sites needn't agree on anything in an outage ([ledger](src/ledger.stet)).

## What's proved, and what's tested

| Proved | Only tested |
|-|-|
| Each frame that's put on the link leaves room in its minute for its window's whole reserve. | Finding the window that's open, and sending just one frame each way in a minute. |
| A review changes a plan only to one with a strictly sooner estimate, and never keeps one when another has a sooner estimate. | The estimates themselves, including that they count the bytes already sent, and when reviews happen. |
| The two sites' ledgers never hold more than one result for a chain between them, and the readers' ledger accepts the first copy that it's offered. | That every result gets there once the trouble is over. |
| A transfer never sends a byte that it has marked as confirmed. | That receipts mark the right bytes, and that all the others do get sent. |
| A site takes up data that it was sent only once it has recorded every byte as received. | That each step waits for its input and takes at least its running time. |

Reading scenarios and writing the report are only tested. The tests include stories that were worked out by hand, calm random worlds that are compared with a plain model, and stormy ones in which an audit taps the link. Arithmetic and indexes that aren't proved safe are checked at run time.
