# Notes

## Open questions
- **Does spare work begin short of the split?** It can. If the mainland is already past a chain's split, the base has no planned work on it, even if it hasn't reached the split itself. For readers at the base, spare work then goes on from the base's next unfinished step. The alternative is to leave the machine idle.
- **Does a result that spare work publishes prompt a review?** It does, as any finished chain always has, since that frees the link for the others. "No new reason for a review" is taken to mean that no other step of spare work prompts one.

## Rules that must always hold
1. Our transfers never use the capacity that is reserved for the base's other communications.
2. A plan changes only if its estimated finish improves, counting the bytes already sent.
3. Readers get one result for a chain, even if both sites finished the same step.
4. A broken transfer resumes: what is known to have arrived is never sent again.
5. No step runs, and no result is published, at a site that doesn't have all of its data.
6. Once the link and the machines work again, every result reaches its readers.
7. Spare work never takes a machine that planned work could use, and the base never uses more machines than it has.
8. No base machine is idle while a chain could have it for spare work.

## Other rules that a user would notice
- There are two nodes, the base and the mainland, and each has any number of machines. They share nothing but the timetable, the chains' descriptions and the frames that cross the link.
- A chain has one deadline and one readers' site. Its result is its last step's output, and the outputs of other steps aren't published.
- "Improves" means the changed chain's own finish, by any amount, even at a less urgent chain's cost.
- The base reviews every plan when a dataset is collected, contact is made, a window is lost or closes, or it learns that a site's speed has changed, that data it sent was lost, or that a chain has finished. It also reviews them at each frame that it hears while a result is coming south, and when news comes late: a frame is late, follows a missing one, or confirms data that seemed lost.
- Among splits that finish together, the one with the fewest bytes left to send is chosen, and then the earliest split.
- Chains with the same deadline are served in the file's order. A chain that can't meet its deadline, or has missed it, carries on and keeps its place.
- Each minute, planned work gets the base's machines first. Each one left over does spare work, whether or not the link is in trouble: it runs the base's next unfinished step of a collected chain, past that chain's split, and so on to its last step.
- Chains get spare work in order of deadline, and a chain never has two base machines in one minute. Spare work runs at the base's current speed, gives way at once to any chain's planned work, and resumes where it stopped. STEPS lists its steps like any others.
- A chain gets no spare work once the base knows that it's published. A chain for mainland readers gets none while the mainland is known to hold its plan's data, or a later stage. Data that's sent but unconfirmed isn't known to be held.
- Spare work changes no plan, sends nothing, and is no new reason for a review. At a review, the work already done counts in the estimates. Spare work still to come doesn't, and holds up no other chain's estimate.
- If spare work finishes the last step for readers at the base, the result is published then, whatever the plan says. After that, the chain gets no more rows in PLANS, and none of its data is sent.
- A step uses one machine, and can be paused and resumed at no cost. Neither site runs out of storage.
- A node always knows its own machines' speed. Estimates assume that the latest speeds last, and that later windows will open. An estimate is "never" if it needs stopped machines or ends after day 3650.
- The mainland carries on with what it has been sent until it hears that the result is published, even if the base has changed its plan or finished the chain itself. Estimates for less urgent chains allow for that work.
- A frame's news costs 1 kB, however many chains it covers. If the reserve leaves less than that in a minute, nothing is sent, and the window isn't in the report.
- A frame arrives as the next minute begins, or 1 to 10 minutes after that if it's late. An outage loses the frames that are sent during it. A frame that the link repeats is counted once.
- Data counts as sent until a later frame fails to confirm it or its window is lost. So a late frame or a lost receipt may cause a resend, and data that's lost in a window's last four minutes is taken to have arrived until the next contact.
- A node sends only headers in a window that it thinks is lost. A window of under five minutes is lost if all of it is silent.
- Where slowdowns overlap, the worst one counts. Windows may not overlap.
- A size that ends in a small b, such as 8Gb, is a mistake, since that means bits. Its other letters may be in either case. A rate needs a capital B too. The report rounds sizes down to a tenth of their unit, and prints rates in full.
- A run ends as soon as every result is published. The report lists the steps that were finished by then, and not those that were only begun.
