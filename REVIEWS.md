# Reviews

## 2027-01-08, at b373512
One bug, which is slowness. I found no wrong report and no panic.

### Bug: a long outage takes minutes to simulate, though no chain waits
A dataset comes every five minutes, and the dish is down all winter:

    { echo "run for=400d"
      echo "machines base=24 mainland=8"
      for h in $(seq 0 2 22); do echo "window at=${h}h for=12m rate=1MB/s reserved=250kB/s"; done
      echo "chain met at=0m size=1MB readers=base due=2h every=5m times=50000"
      echo "step model base=2h mainland=1m output=10kB"
      echo "outage at=0m for=180d"; } > winter.txt
    time tmp/main winter.txt | tail -3

**Right answer:** the report in a few seconds. README.md says "100,000 datasets take a second or two if none waits". None waits here: each gets a base machine at once, and is published two hours later.

**What it did:** it took 143 s, and 152 s on a second run. The results are right, with 50,000 on time and a longest wait of 2h. With one change to the file:

| Change | Time |
|-|-|
| No outage | 2.7 s |
| `slowdown site=link at=0m for=180d speed=0%` in place of the outage | 1.1 s |
| `expires=2h` on the chain line, which changes only the report's last line | 5.6 s |
| `times=25000`, which halves the run | 37 s |

A small base shows it too. With two machines, two windows a day and an 8h step every 6h, 14,000 datasets took 53 s in a ten-year outage, and 0.5 s without one.

### Gaps for the owner to decide
I tried the gaps that README.md and NOTES.md name. These could hurt a user, though most are settled rules. The window is `at=2h for=3h rate=1MB/s reserved=250kB/s` unless another is given.
- **A link at 25% is dead, and the report doesn't show it.** The reserve takes all of it (NOTES.md's open question). Three days of that made a 1kB result 2d20h late. LINK had no row for those days, and no outage.
- **A slowdown that touches no window can make a result late.** With the link at 0% from 00:10 to 01:50, an urgent chain's plan became a two-day step on the base's one machine, and then changed back. It gained nothing, and another chain that was due at 01:30 came at 02:40 in place of 01:00.
- **A shorter outage can be far worse.** Data that's lost in a window's last four minutes is taken to have arrived. With a thin second window at 14h, losing the last five minutes gave a result at 14:02, and losing the last four gave it at 1d 02:01, nine hours late.
- **A hopeless chain keeps its place.** One of 200GB held up a 1kB result for 24 days. With 1GB every 10m and `expires=25h`, 5.6 TB was sent, and just 8 of 100,000 results arrived.
- **An estimate after an expiry can be too early.** The story in simulation.tests gives 1d 02:00 for a result that comes at 1d 04:01.
- **The link's limits count a frame when it's sent, and its news as 1 kB.** A late frame of 40MB arrived while the link was at 0%. A window of 17B/s carried news of about 1,000 chains every minute.
- **Running chains are as slow to simulate as waiting ones,** which README.md's limit doesn't say. With the link at 0% and 144 running at the base, 50,000 datasets took 49 s.

These aren't named anywhere, and an owner could want them as they are:
- A window that crosses midnight isn't open as the run begins. With `at=23h for=3h`, a dataset that's collected at 0m waits 23 hours, and one at 1d goes at once.
- A size needs no B. `8Gb` is refused, but `8G` is gigabytes and `8` is eight bytes.
- A file whose lines end in a lone CR, and that begins with a comment, gives an empty report and exit code 0.

### What I tried that held
- 20,000 random files with short and touching windows, priorities, expiries, outages, noise and all three kinds of slowdown, checked from their reports. Every chain was published in time for its expiry or else expired, steps took their time and kept their order, and each change of plan improved. Peaks fitted the slowed rate, LINK had just the right rows, and "the link changed speed" had the right minute and rank.
- In those files, overlapping link slowdowns gave the same report as their worst speeds written out, cut up, reversed and doubled. A link that was always slow matched a timetable with lower rates.
- 60,000 files in which the least urgent chain came after the last slowdown of the link or the base. Where no other plan changed later, its estimate was never too early.
- Odd sizes, times, rates, percentages and names, and values at and past the limits. CR LF, a byte order mark, text that isn't UTF-8, an empty file, a folder and a pipe.
- 100,000 repeats with noise and a daily link slowdown (1.4 s), a chain of 1,000 steps (2.8 s), and ten years of 144 windows a day (7.6 s).

### What's called proved
In a scratch copy, each of these slips left all 102 claims proved, and failed a test. So these jobs are only tested:
- A transfer marks bytes as confirmed when it gives up waiting for them.
- A frame labels a piece as the wrong stage's data.
- The base is given the mainland's number of machines.

## 2027-01-08, a second review, at 3d20356
One more bug, which is slowness again. I found no wrong report and no panic. The code is as it was, so the bug above is still open.

### Bug: a year of four datasets a day takes minutes, if results queue to come south
The link is always open, and carries 6.5GB a day. The results come to 8GB a day:

    run for=365d
    window at=0m for=24h rate=100kB/s reserved=25kB/s
    chain ice at=0m size=10MB readers=base due=1d every=6h times=1460
    step grid base=5d mainland=10m output=2GB
    step model base=5d mainland=10m output=2GB
    step maps base=5d mainland=10m output=2GB

**Right answer:** the report in a few seconds. README.md warns of "a backlog of thousands", and says that 100,000 datasets take "half a minute if 150 are always waiting". This has 1,460 datasets, and a backlog that grows from none to about 260. It has no trouble, and no plan ever changes.

**What it did:** it took 86 s alone, and 103 s and 109 s beside another run. With changes to the file, mostly timed beside another run:

| Change | Time |
|-|-|
| `readers=mainland size=2GB`, so that a slightly longer queue waits to go north | 5.4 s |
| `output=1.5GB`, so that nothing queues | 1.3 s |
| `expires=25d`, so that at most 100 wait | 70 s |
| `run for=182d` | 28 s |
| The same link written as 24 one-hour windows, which gives the same TOTALS | 527 s |

### Gaps for the owner to decide
These are gaps in README.md and NOTES.md that the first review didn't list. The window is `at=2h for=3h rate=1MB/s reserved=250kB/s` unless another is given.
- **A minute's gain for one chain can cost another a day.** At 2h, an 8GB chain with 17 hours to spare took the whole window to finish at 05:00, where the base would have finished it at 05:01. The 1GB chain behind it came at 1d 02:22 in place of 0d 02:24, and was late.
- **Work that a plan has given up can make another chain late.** The mainland had one machine, which fell to 25% at 02:10. At 02:11 the base took a chain back. The window stayed open until 05:00, but the mainland ran its copy until 09:34, and that copy was discarded. The ten-minute step behind it missed the window, and was four hours late.
- **Late frames can cost as much as lost ones.** With `noise late=50%` and nothing lost, 11.8GB was sent for a 7GB dataset, which came 23 hours later than without noise. At 100%, it was 14.6GB.
- **A run that's cut short can look healthy.** With a daily chain that's due in 6h, and an outage from day 1, the default 30d gave "0 late" and a longest wait of 2h1m. 29 results were overdue, by up to four weeks. They count as "unfinished", along with 335 that were never collected.
- **"A second or two" for 100,000 datasets needs short chains and few windows.** With 8 steps, 24 windows a day and light noise, they took 41 s, though every result came within an hour. With 50 steps and one window, they took 10 s and 3.2GB of memory.

These aren't named anywhere, and an owner could want them as they are:
- Commenting out just a chain's line gives its steps to the chain above, with no warning. Do that to `telescope` in examples/storm.txt, and `sea-ice` gets five steps and is late.
- Two steps of a chain may share a name, and then "ship after filter" doesn't say which.

### What I tried that held
- 150,000 random files, with collections and trouble placed near the windows' edges. Every chain was published or expired, and no estimate was earlier than its review. The copies that STEPS calls used ran in order and took their time. TOTALS' "sent" covered the data that those copies needed, and was no more than LINK's.
- In those files, reversing the windows and the trouble and giving the trouble twice changed nothing. Without noise, nor did repeating every frame, and starting three days later only moved the times. Without link slowdowns, adding the same amount to each rate and reserve changed no plan or result.
- 10,000 of them had one chain and no noise, and I worked out every split's finish apart from the program. With no trouble, the result came at exactly the best of those. With trouble, it never came sooner.
- `noise lost=` at 1%, 10%, 50% and 99% lost that share of 96,000 frames. A 5TB transfer got through with all three kinds of noise at 50% (6 s).
- The largest seeds, wrong command lines, odd file names, a link and a loop of links, a full disk and a closed output. Each gave README.md's exit code.
- examples/storm.txt cut at every byte, given twice and in UTF-16, its report given as a scenario, and names in wide letters.
