# Notes

## Open questions
None.

## Rules that must always hold
1. Our transfers never use the capacity that is reserved for the base's other communications.
2. A plan changes only if its estimated finish improves, counting the bytes already sent.
3. Readers get one result for a chain, even if both sites finished the same step.
4. A broken transfer resumes: what is known to have arrived is never sent again.
5. No step runs, and no result is published, at a site that doesn't have all of its data.
6. Once the link and the machines work again, every result reaches its readers, unless it expires first.
7. Spare work never takes a machine that planned work could use, and the base never uses more machines than it has.
8. No base machine is idle while a chain could have it for spare work.
9. No result is published after its expiry, and from then on neither site spends machine time on that chain or sends its data.
10. A repeating line gives the same report as its chains written out in its place, but for TOTALS.
11. In no minute does the link carry more than its slowed rate, either way.
12. Every chain is counted exactly once, and none whose deadline has come is called just "unfinished".
13. The timetable is open at the same times on every day, the first included, and always keeps its reserve.
14. A slow link never shrinks the reserve. All of it comes out of the slowed rate, and we get what's left.

## Other rules that a user would notice
- There are two nodes, the base and the mainland, and each has any number of machines. They share nothing but the timetable, the chains' descriptions and the frames that cross the link.
- A chain has one deadline and one readers' site. Its result is its last step's output, and the outputs of other steps aren't published.
- "Improves" means the changed chain's own finish, by any amount, even at a less urgent chain's cost.
- The base reviews every plan when a dataset is collected, contact is made, a window is lost or closes, the link's speed changes, or it learns that a site's speed has changed, that data it sent was lost, or that a chain has finished. It also reviews them at each frame that it hears while a result is coming south, and when news comes late: a frame is late, follows a missing one, or confirms data that seemed lost.
- Where several reasons for a review apply, PLANS gives one. "The link changed speed" ranks after a lost window and a change in either site's speed, and before the rest.
- Among splits that finish together, the one with the fewest bytes left to send is chosen, and then the earliest split.
- Both sites serve chains by priority, then deadline, then the file's order, which is what "more urgent" means. That goes for machines, the link, spare work, estimates and one review's rows in PLANS. STEPS and RESULTS go by deadline, and then the file's order.
- A chain that can't meet its deadline, or has missed it, carries on and keeps its place until it expires.
- These are mistakes on a chain's line: every= or times= alone, every=0m, times= below 1, a collection after 3650d, taking the file's total of times= above 100000, and an expires= that's 0m or less than due=. A name that's used twice, whether written or made, is a mistake on the later line. A repeating line uses up its own name too, so a plain `ice` beside a repeating `ice` is refused.
- A result that reaches its readers exactly at its expiry is published. From that time each site drops the chain by its own clock, even in an outage, and it gets no more rows in PLANS. News that arrives exactly at the expiry is heard, and prompts the reviews that it usually would. Data or news that arrives later is ignored.
- A chain's own estimates ignore its expiry, and it holds up other chains' estimates only until then. An expiry prompts no review. A review after it leaves the chain out altogether, even for the time since the mainland's last report.
- Each minute, planned work gets the base's machines first. Each one left over does spare work, whether or not the link is in trouble: it runs the base's next unfinished step of a collected chain, past that chain's split, and so on to its last step. If the mainland is already past a split that the base hasn't reached, spare work begins short of the split.
- A chain never has two base machines in one minute. Spare work runs at the base's current speed, gives way at once to any chain's planned work, and resumes where it stopped. STEPS lists its steps like any others.
- A chain gets no spare work once the base knows that it's published. A chain for mainland readers gets none while the mainland is known to hold its plan's data, or a later stage. Data that's sent but unconfirmed isn't known to be held.
- Spare work changes no plan, sends nothing, and is no new reason for a review. At a review, the work already done counts in the estimates. Spare work still to come doesn't, and holds up no other chain's estimate.
- If spare work finishes the last step for readers at the base, the result is published then, whatever the plan says, and prompts a review as any finished chain does. After that, the chain gets no more rows in PLANS, and none of its data is sent.
- A step uses one machine, and can be paused and resumed at no cost. Neither site runs out of storage.
- During a slowdown with site=link, an open window carries that percentage of its rate each way, rounded down to a whole byte a second. No other key takes "link".
- A node always knows the present speed of its own machines and of the link, even between windows or in an outage, but not how long either will last. Estimates assume that the latest speeds last, and that later windows will open. An estimate is "never" if it needs stopped machines, needs a link on which no window has room for data, or ends after day 3650.
- The mainland carries on with what it has been sent until the chain expires or it hears that the result is published, even if the base has changed its plan or finished the chain itself. Estimates for less urgent chains allow for that work.
- A frame's news costs 1 kB, however many chains it covers. If the reserve leaves less than that in a minute at the link's present speed, as it does at 0%, no frame is sent, so none is lost. That silence loses a window as any other does.
- If a window crosses midnight, what's left of the day before's counts as a window that opens at 0d 00:00, and is just that long. That goes for estimates, lost windows and LINK.
- LINK has one row for each window in which anything was sent. Its rate is the timetable's, however slow the link was, and its outage column counts only outage lines.
- A frame arrives as the next minute begins, or 1 to 10 minutes after that if it's late. An outage loses the frames that are sent during it. A frame counts once, against the rate of the minute that it's sent in, even if the link delays or repeats it.
- Data counts as sent until a later frame fails to confirm it or its window is lost. So a late frame or a lost receipt may cause a resend, and data that's lost in a window's last four minutes is taken to have arrived until the next contact.
- A node sends only headers in a window that it thinks is lost. A window of under five minutes is lost if all of it is silent.
- Where one site's slowdowns overlap, or the link's do, the worst one counts. A slowdown that begins or ends without changing the speed prompts no review. Windows may not overlap.
- LF, CR LF and a lone CR each end one line, even mixed in a file, and count as one in a mistake's line number.
- A size that ends in a small b, such as 8Gb, is a mistake, since that means bits. Its other letters may be in either case. A rate needs a capital B too. The report rounds sizes down to a tenth of their unit, and prints rates in full.
- A run ends as soon as every chain is published or expired. The report lists the steps that were finished by then, and not those that were only begun.
- An unpublished chain is "expired" if its expiry is no later than the run's end. Otherwise it's "overdue" if its deadline is no later than that, and else "unfinished", even if it was never collected. STEPS keeps its finished steps, with no copy used. The last line counts the expired, even 0 of them, if any chain has expires=. It and TOTALS count the overdue, just after the late, only if some chain is overdue.
- TOTALS appears if any line has every=, with a row for each chain line in the file's order. Its longest wait is from collection to readers for a published result, and to the run's end for an overdue one. Other chains have no wait. Its "sent" is all the data that was put on the link, both ways, including what was lost or sent again, without headers.
