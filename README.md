# Compute Here or Ship North

An Antarctic base has little computing power and a few hours of satellite contact a day. Each dataset that it collects goes through a *chain* of analysis steps, and the last step's output is a result that its *readers* need by a deadline. The base can run the steps itself, ship the raw data north to the mainland's machines, or run the first few and ship what they produce.

This program simulates the two sites as they make that choice, resume broken transfers, and think again when a satellite window is lost, the link slows down or a machine falls behind. You describe the work and the trouble in a *scenario*, and it reports where each step ran and when each result arrived.

## Running it

From the project's top folder, build the program and run [the example](examples/storm.txt), in which a storm takes most of a window and then the base's one machine slows down:

    stet build
    tmp/main examples/storm.txt

It prints this report:

    PLANS
    time      chain      plan                  estimate  old plan's  reviewed because
    0d 00:00  telescope  ship after filter     0d 08:07
    0d 01:00  sea-ice    ship after calibrate  0d 03:13
    0d 03:05  sea-ice    all at base           0d 07:30  0d 14:02    the window was lost
    0d 16:00  seismic    all at base           1d 02:01
    0d 17:00  seismic    ship raw data         1d 03:10  2d 02:01    the base changed speed

    STEPS
    chain      step       done at base  done on mainland  copy used
    sea-ice    calibrate  0d 02:00      -                 base
    sea-ice    forecast   0d 07:30      0d 03:14          base (the other was discarded)
    seismic    detect     -             1d 03:01          mainland
    seismic    locate     -             1d 03:11          mainland
    telescope  filter     0d 02:30      -                 base
    telescope  map        -             1d 05:03          mainland
    telescope  fit        -             1d 08:03          mainland

    LINK
    window    length        rate    reserved    our peak   north     south      lost  outage
    0d 02:00      3h    1.0 MB/s  250.0 kB/s  750.0 kB/s  2.9 GB  180.0 kB  315.2 MB      2h
    0d 14:00   1h30m  400.0 kB/s  200.0 kB/s  200.0 kB/s  1.0 GB   12.0 MB   24.0 MB      0m
    1d 02:00      3h    1.0 MB/s  250.0 kB/s  750.0 kB/s  2.8 GB  180.0 kB    5.0 kB      0m

    RESULTS
    chain      readers   collected  deadline  reached readers
    sea-ice    base      0d 01:00   0d 13:00  0d 07:30         on time
    seismic    mainland  0d 16:00   1d 04:00  1d 03:11         on time
    telescope  mainland  0d 00:00   2d 00:00  1d 08:03         on time

    The run ended at 1d 08:03: 3 on time, 0 late, 0 unfinished.

The example's link also has random noise. To try other luck with that, add a seed, as in `tmp/main examples/storm.txt --seed 7`. The same scenario and seed always give the same report.

The exit code is 0 even if results were late, overdue or expired. It's 1 for a mistake in the scenario, 2 for a wrong command line or a file that can't be read, and 3 if output was lost.

## Reading the report

Times count from the start of the run, so `1d 02:30` is what a scenario calls `1d2h30m`. The run ends as soon as every result has reached its readers or expired, or else when the scenario's time is up.

**PLANS** has a row for each chain's first plan, and for each change to it. A plan is a *split*: the base runs the steps before it, and the mainland runs the rest. The "estimate" is when the base expected the result to reach its readers, or "never". When something happens that could upset its plans, the base holds a *review*, in which it estimates every split again and moves to any that's quicker. Then "old plan's" gives the estimate, at that moment, for the plan that it dropped, and "reviewed because" says what had happened.

**STEPS** says when each site finished each step, with a dash if it didn't. Both sites may run the same step, so "copy used" names the site whose output went into the readers' result. It's blank if they got no result.

**LINK** has a row for each window in which anything was sent. Its first four columns give the window's opening time, its length, its rate and the part of that rate that's reserved for the base's other communications. Those come from the timetable, however slow the link was. The rest say what happened:
- "our peak" is the rate at which the sites sent in their busiest minute, in the busier direction.
- "north" is all that the base sent, and "south" is all that the mainland sent. They include the sites' news for each other, which costs 1 kB a minute each way.
- "lost" is how much of those two never arrived.
- "outage" is how much of the window the scenario's outages took, up to the end of the run.

**RESULTS** says when each result was due and when it reached its readers. Each chain gets one of five verdicts, which the last line counts:

| Verdict | Meaning |
|-|-|
| on time | The result came by its deadline. |
| late | The result came after its deadline, and the row says by how much. |
| overdue | The result hadn't come when the run ended, though its deadline had. It hadn't expired. |
| expired | The result hadn't come by the chain's expiry, when the sites gave it up. |
| unfinished | The run ended before the deadline, with no result. The dataset may not even have been collected. |

**TOTALS** appears if any chain line repeats with `every=`, and has a row for each chain line, in the file's order. It counts that line's verdicts. Its "longest wait" runs from a dataset's collection until the result came, or until the end of the run for an overdue one. Expired and unfinished chains have no wait. Its "sent" is all of the line's data that was put on the link, both ways, including what was lost or sent again, but not the sites' news.

## Writing a scenario

A scenario is a text file, in which `#` begins a comment. This one has every kind of line:

    run for=7d                  # stop by then, finished or not (default 30d)
    machines base=1 mainland=8  # these are the defaults

    # A window repeats daily. Its rate and its reserve apply in each direction.
    # One that crosses midnight is already open as the run begins.
    window at=2h for=3h rate=1MB/s reserved=250kB/s

    # A dataset is collected at the base at 1h, and its result is due 12h after that.
    # Its readers are at the base or on the mainland.
    chain sea-ice at=1h size=1.5GB readers=base due=12h
      step calibrate base=1h mainland=5m  output=1.4GB  # the running time at each site
      step forecast  base=5h mainland=40m output=20MB

    # This line stands for 30 chains, fog/1 to fog/30, which are collected a day apart.
    chain fog at=0m size=200MB readers=base due=6h every=1d times=30 priority=high expires=1d
      step forecast base=8h mainland=20m output=1MB

    # Trouble, which the sites aren't told of.
    outage at=3h for=5h
    slowdown site=base at=17h for=1d speed=20%  # or site=mainland
    slowdown site=link at=2h for=6h speed=40%

    # In a window, each site sends one message a minute, which is called a frame.
    # These are the chances for each frame, and any of them may be left out.
    noise lost=2% late=1% repeated=1%

A chain line has four optional keys:
- `every=` and `times=` go together, and a file's `times=` may add up to 100000. Each chain counts `due=` and `expires=` from its own collection.
- `priority=` is high, normal or low, and is normal by default.
- `expires=` says when the result becomes worthless, and can't be less than `due=`. Both sites drop the chain then, even in an outage.

While the link is slowed, an open window carries that percentage of its rate each way, and the whole reserve comes out of that. So at 40%, the window above leaves us 150kB/s. Both sites know the link's speed at once, but not how long it will last.

Sizes and rates are in bytes, so `8Gb` and `8Mb/s` are refused. Percentages are whole numbers, and times are whole minutes. So that the totals fit in 64 bits, times go up to 3650d, sizes to 1PB and rates to 10GB/s.

## How the sites decide

- **They talk in frames.** A frame has a site's news, which is its progress and its receipts for data, and then as much data as fits beside the reserve ([node](src/node.stet), [upload](src/upload.stet)). After five silent minutes, a site treats the rest of the window as lost, until it hears something ([contact](src/contact.stet)).
- **The base plans.** [NOTES.md](NOTES.md) lists what prompts a review ([base](src/base.stet)). An estimate comes from the work and bytes that are left, the base's own speed and what the mainland last reported ([planner](src/planner.stet), [forecast](src/forecast.stet), [plan](src/plan.stet)). The highest priority gets the machines and the link first, and within it the earliest deadline.
- **Idle machines do spare work.** A base machine that no plan needs runs a chain's next step anyway, past its split, in case the link stays down ([machines](src/machines.stet), [job](src/job.stet)). What it has done counts at the next review, and a result that it finishes for readers at the base goes to them at once.
- **Only the readers' site publishes.** It gives them the first copy of the result that it computes or receives, so the sites needn't agree on anything in an outage ([ledger](src/ledger.stet)). The other site drops the chain when it hears of that ([workload](src/workload.stet)).

## Limits

### What to allow for when you plan

- Bulk data needs a low priority or a realistic deadline. A chain keeps its place even if it can't be on time, so it holds up everything behind it.
- A chain is served as usual until it expires, even if it can't make it. So on an overloaded link or machine, one chain after another may be partly served and then expire.
- A plan changes for any gain, whatever that costs less urgent chains. One with hours to spare may take a whole window to gain a minute, and make the next a day later.
- The mainland carries on with work that the base has taken back, even while they're in contact. That can make another chain late.
- Estimates assume that a slowdown lasts, in later windows too. So a short one can change a plan that would have been fine, even between windows.
- A review after an expiry leaves that chain out altogether, and forgets that others waited behind it on the mainland. Estimates can then be too early until the mainland is next heard.
- A shorter outage can be worse than a longer one. Data that's lost in a window's last four minutes is taken to have arrived until the next contact, where five silent minutes would have shown the loss.
- Late frames can cost as much as lost ones, since their data is sent again. With `late=50%`, a 7GB dataset took nearly 12GB.
- A link that's slowed to its reserve carries nothing of ours, just as at 0%. LINK counts no outage for that, and has no row for a window that's silent throughout.

### What the simulation simplifies

- A frame counts against the minute that it's sent in. So a late one can arrive while the link is stopped or the window is shut.
- A frame's news always costs 1 kB, which is too little for hundreds of waiting chains. A real link would have less room for data than the report shows.

### Slips to avoid in a scenario

- A step belongs to the last chain line above it. So commenting out just a chain's line gives its steps to the chain before, with no warning.
- Two steps of a chain may share a name, and then "ship after filter" doesn't say which.
- A size needs no B: `8G` is eight gigabytes, and `8` is eight bytes.

### How long a run takes

Each frame and each review goes through every chain that's under way, whether it's waiting or running, and a review tries each one's splits. So the time grows with the run's length, the number of chains under way and their steps. More windows, noise and results coming south bring more reviews. If a backlog keeps growing, which one repeating line can cause, twice the days take four times as long. Its report can be long too, since any gain changes a plan.

These were timed on one core of a recent server. A chain has one step unless its row says otherwise.

| Run | Time |
|-|-|
| 100,000 datasets, with one window a day and none waiting | 1 s |
| The same with 8 steps, 24 windows a day and light noise | 2 s |
| The same with 50 steps and one window | 6 s, and 3.3GB of memory |
| 365 datasets with 1,000 steps | 2 s |
| Ten years of 144 windows a day | 2 s |
| 100,000 datasets in a year's outage, with 24 running at once | 1 s |
| 100,000 datasets, with 150 always running or waiting | 5 to 7 s |
| 100,000 datasets, with 600 always waiting | 20 s |
| 10,000 datasets, with 600 running at once | 6 s |
| A year of four 3-step chains a day, whose queue to go north grows to nearly 300 | 1 s |
| The same with a queue to come south, with one window a day or 24 | 5 s |
| That queue with 30 steps, or else for two years | 15 to 20 s |

## What's proved, and what's tested

`stet prove --thorough` proves the middle column for every input, and `stet test --thorough --scripts` runs the tests.

| Rule | Proved | Only tested |
|-|-|-|
| The reserve | In every minute of any run, all that's sent each way, with headers and lost frames, fits in an open window beside its whole reserve. A scenario that's accepted never has two windows open at once. | The link's figures in the report, such as "our peak". |
| A slow link | In every minute of a link slowdown, all that's sent each way fits in the slowed rate beside the whole reserve. Where slowdowns overlap, it fits the worst. | That the link uses all the room that's left and speeds up again afterward, and the estimates and reviews that follow a change of speed. |
| Changing a plan | When a chain is reviewed, its plan changes only if its estimated finish gets sooner, and afterward no other split has a sooner estimate. The old plan and the new are estimated from the same facts. | The estimates themselves, when reviews happen, which chains they take in, and that nothing but a review changes a plan. |
| Bytes already sent | A transfer's count of bytes left to send is exact: it leaves out those that are confirmed or still waiting for a receipt. This assumes that no receipt names bytes past the data's end. | That the estimates use that count, and when a site stops waiting for a receipt. |
| One result | In any run, the two sites publish at most one result for a chain between them, and only at its readers' site. A site never takes one back, and the readers' ledger accepts the first copy that it's offered. | That every result that hasn't expired gets there once the trouble is over. |
| Resuming | A transfer never forgets the bytes that a receipt has confirmed, and never picks them to send again. It has a piece to send as long as any byte is neither confirmed nor waiting for a receipt. | That only a receipt confirms bytes, that receipts are true and reach the right transfer, that a transfer outlives a change of plan, and that lost bytes are sent again. |
| Whole inputs | When a piece of data arrives, a site records just those bytes, and counts the data as whole only once it has every byte. | That each step waits for its input and takes at least its running time. |
| Sharing machines | No more chains are picked to run in a minute than there are machines to share, and none is picked twice. Planned work goes before spare work, and each kind goes in the queue's order. No machine is left over while a chain has either. | That each site shares out its own number of machines, which chains have planned or spare work, that the queue is in order of priority and deadline, and that just the picked chains run. |
| Expiry | In any run, no result is published after its expiry. From that time, neither site runs the chain or sends its data. Dropping the expired chains drops no other. | That a result is published if it arrives exactly at its expiry, that later news is ignored, that estimates foresee an expiry, and when the run ends. |
| Overdue results | A chain whose deadline has come is never judged "unfinished", and one is judged "on time" just if its result came by its deadline. | That the report prints those verdicts and counts each chain once, which of late, overdue and expired the others get, and the longest wait. |
| The timetable | A window is found open just when the time of day is within it, on the first day as on any other. | That what's left of the day before's window has the right length, and that estimates count on the same windows. |

Several rules share these gaps:
- The link's proofs count a frame once, in the minute that it's sent, and take its news to cost 1 kB. So with late or repeated frames, more can arrive in a minute than the rate allows.
- It's only tested that a frame carries the pieces that a transfer picked, and that each is recorded as the right chain's and step's data.
- Reading scenarios, including repeats, and writing the report are only tested, apart from refusing windows that overlap.
- The proofs don't show that a run ends without a panic: arithmetic and indexes that aren't proved safe are checked at run time.

A module's own tests are beside it, and whole runs are tested in these folders:
- [src/stories](src/stories) has small scenarios with known answers, by subject.
- [src/random_runs](src/random_runs) has random scenarios, in which the rules have to hold and estimates have to come true.
- [src/models](src/models) has what those are checked against: an audit of the link, and plain versions of both sites. They share no code with the sites, but they do follow the same rules.
- [test](test) has scripts that run the largest inputs, long outages and queues through the built program, with a time limit.
