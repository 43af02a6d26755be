# Notes

## Rules that must always hold
1. In each minute, all that we send either way fits in an open window, at the link's present speed, beside the whole reserve. A slow link never shrinks the reserve, and the windows are open at the same times on every day, the first included.
2. A plan changes only if its estimated finish improves, counting the bytes already sent.
3. Readers get one result for a chain, even if both sites finished the same step.
4. A broken transfer resumes: what is known to have arrived is never sent again.
5. No step runs, and no result is published, at a site that doesn't have all of its data.
6. Once the link and the machines work again, every result reaches its readers, unless it expires first.
7. The base never uses more machines than it has, or two for one chain. Planned work gets them first, and none is idle while a chain could have it for spare work.
8. No result is published after its expiry, and from then on neither site spends machine time on that chain or sends its data.
9. A repeating line gives the same report as its chains written out in its place, but for TOTALS.
10. Every chain is counted exactly once, and none whose deadline has come is called just "unfinished".

## Other rules that a user would notice

### Sites and chains
- The two sites share nothing but the timetable, the chains' descriptions and the frames that cross the link. Each may have any number of machines, and neither runs out of storage.
- A step uses one machine, and can be paused and resumed at no cost. Only the last step's output is published.
- Both sites serve chains by priority, then deadline, then the file's order, which is what "more urgent" means. That goes for machines, the link, spare work, estimates and one review's rows in PLANS.
- The mainland carries on with what it has been sent until the chain expires or it hears that the result is published, even if the base has finished the chain itself. Estimates for less urgent chains allow for that work.

### Reviews and estimates
- The base reviews every plan when a dataset is collected, contact is made, a window is lost or closes, the link's speed changes, or it learns that a site's speed has changed, that data it sent was lost, or that a chain has finished. It also reviews them at each frame that it hears while a result is coming south, and when news comes late: a frame is late, follows a missing one, or confirms data that seemed lost. Nothing else prompts a review.
- Where several reasons for a review apply, PLANS gives one. "The link changed speed" ranks after a lost window and a change in either site's speed, and before the rest.
- Among splits that finish together, the one with the fewest bytes left to send is chosen, and then the earliest split.
- A site always knows the present speed of its own machines and of the link, even between windows or in an outage. Estimates assume that later windows will open. An estimate is "never" if it needs stopped machines, needs a link on which no window has room for data, or ends after day 3650.

### Spare work
- Spare work runs the base's next unfinished step of a collected chain, and so on to its last, at the base's present speed, whether or not the link is in trouble. If the mainland is already past a split that the base hasn't reached, it begins short of the split.
- A chain gets none once the base knows that it's published. A chain for mainland readers gets none while the mainland is known to hold its plan's data, or a later stage. Data that's sent but unconfirmed isn't known to be held.
- It changes no plan and sends nothing. Spare work that's still to come counts in no chain's estimate.
- If it finishes a result for readers at the base, the chain has finished, whatever its plan says. It gets no more rows in PLANS, and none of its data is sent.

### Expiry
- A result, data or news that arrives exactly at the expiry counts, and any that arrives later is ignored. From its expiry, a chain gets no more rows in PLANS, and it's "expired" even if the run ends just then.
- A chain's own estimates ignore its expiry, and it holds up other chains' estimates only until then.

### The link and trouble
- A frame arrives as the next minute begins, or 1 to 10 minutes after that if it's late. An outage loses the frames that are sent during it.
- If the reserve leaves less than 1 kB in a minute at the link's present speed, no frame is sent, so none is lost. That silence can still lose the window.
- A site sends only its news in a window that it thinks is lost. A window of under five minutes is lost if all of it is silent.
- Data counts as sent until a later frame fails to confirm it or its window is lost. So a lost receipt may cause a resend.
- If a window crosses midnight, what's left of the day before's counts as a window that opens at 0d 00:00, and is just that long. That goes for estimates, lost windows and LINK.
- Where one site's slowdowns overlap, or the link's do, the worst one counts. A slowed rate is rounded down to a whole byte a second.

### Reading a scenario
- These are mistakes: windows that overlap, every=0m, times= below 1, a collection after 3650d, and expires=0m. Too high a total of times= is a mistake on the line that takes it over.
- A chain's name that's used twice, whether written or made, is a mistake on the later line. A repeating line uses up its own name too, so a plain `ice` beside a repeating `ice` is refused.
- A size can't end in a small b, but its other letters may be in either case. A rate needs a capital B.
- LF, CR LF and a lone CR each end one line, even mixed in a file, and count as one in a mistake's line number.

### The report
- STEPS and RESULTS go by deadline, and then the file's order.
- Sizes are rounded down to a tenth of their unit, and rates are printed in full.
- The last line counts the expired, even 0 of them, just if some chain has expires=. It and TOTALS count the overdue, just after the late, only if some chain is overdue.
