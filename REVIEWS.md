# Reviews

## 2027-01-08, at b373512
One bug, which is slowness. I found no wrong report and no panic.

### Bug: a long outage takes minutes to simulate, though no chain waits
A dataset comes every five minutes, and the dish is down all winter:

    { echo "run for=400d"
      echo "machines base=24 mainland=8"
      for h in $(seq 0 2 22); do echo "window at=${h}h for=12m rate=1MB/s reserved=250kB/s"; done
      echo "chain met at=0m size=1MB readers=base due=2h every=5m times=50000"
      echo "step model base=2h mainland=1m output=10kB"
      echo "outage at=0m for=180d"; } > winter.txt
    time tmp/main winter.txt | tail -3

**Right answer:** the report in a few seconds. README.md says "100,000 datasets take a second or two if none waits". None waits here: each gets a base machine at once, and is published two hours later.

**What it did:** it took 143 s, and 152 s on a second run. The results are right, with 50,000 on time and a longest wait of 2h. With one change to the file:

| Change | Time |
|-|-|
| No outage | 2.7 s |
| `slowdown site=link at=0m for=180d speed=0%` in place of the outage | 1.1 s |
| `expires=2h` on the chain line, which changes only the report's last line | 5.6 s |
| `times=25000`, which halves the run | 37 s |

A small base shows it too. With two machines, two windows a day and an 8h step every 6h, 14,000 datasets took 53 s in a ten-year outage, and 0.5 s without one.

### Gaps for the owner to decide
I tried the gaps that README.md and NOTES.md name. These could hurt a user, though most are settled rules. The window is `at=2h for=3h rate=1MB/s reserved=250kB/s` unless another is given.
- **A link at 25% is dead, and the report doesn't show it.** The reserve takes all of it (NOTES.md's open question). Three days of that made a 1kB result 2d20h late. LINK had no row for those days, and no outage.
- **A slowdown that touches no window can make a result late.** With the link at 0% from 00:10 to 01:50, an urgent chain's plan became a two-day step on the base's one machine, and then changed back. It gained nothing, and another chain that was due at 01:30 came at 02:40 in place of 01:00.
- **A shorter outage can be far worse.** Data that's lost in a window's last four minutes is taken to have arrived. With a thin second window at 14h, losing the last five minutes gave a result at 14:02, and losing the last four gave it at 1d 02:01, nine hours late.
- **A hopeless chain keeps its place.** One of 200GB held up a 1kB result for 24 days. With 1GB every 10m and `expires=25h`, 5.6 TB was sent, and just 8 of 100,000 results arrived.
- **An estimate after an expiry can be too early.** The story in simulation.tests gives 1d 02:00 for a result that comes at 1d 04:01.
- **The link's limits count a frame when it's sent, and its news as 1 kB.** A late frame of 40MB arrived while the link was at 0%. A window of 17B/s carried news of about 1,000 chains every minute.
- **Running chains are as slow to simulate as waiting ones,** which README.md's limit doesn't say. With the link at 0% and 144 running at the base, 50,000 datasets took 49 s.

These aren't named anywhere, and an owner could want them as they are:
- A window that crosses midnight isn't open as the run begins. With `at=23h for=3h`, a dataset that's collected at 0m waits 23 hours, and one at 1d goes at once.
- A size needs no B. `8Gb` is refused, but `8G` is gigabytes and `8` is eight bytes.
- A file whose lines end in a lone CR, and that begins with a comment, gives an empty report and exit code 0.

### What I tried that held
- 20,000 random files with short and touching windows, priorities, expiries, outages, noise and all three kinds of slowdown, checked from their reports. Every chain was published in time for its expiry or else expired, steps took their time and kept their order, and each change of plan improved. Peaks fitted the slowed rate, LINK had just the right rows, and "the link changed speed" had the right minute and rank.
- In those files, overlapping link slowdowns gave the same report as their worst speeds written out, cut up, reversed and doubled. A link that was always slow matched a timetable with lower rates.
- 60,000 files in which the least urgent chain came after the last slowdown of the link or the base. Where no other plan changed later, its estimate was never too early.
- Odd sizes, times, rates, percentages and names, and values at and past the limits. CR LF, a byte order mark, text that isn't UTF-8, an empty file, a folder and a pipe.
- 100,000 repeats with noise and a daily link slowdown (1.4 s), a chain of 1,000 steps (2.8 s), and ten years of 144 windows a day (7.6 s).

### What's called proved
In a scratch copy, each of these slips left all 102 claims proved, and failed a test. So these jobs are only tested:
- A transfer marks bytes as confirmed when it gives up waiting for them.
- A frame labels a piece as the wrong stage's data.
- The base is given the mainland's number of machines.
