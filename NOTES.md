# Notes

## Open questions
SPEC.md is a short brief. These are the readings that were chosen.
- **What is a node?** There is one for each site, the base and the mainland, and each has any number of machines. They share nothing but the timetable, the chains' descriptions and the frames that cross the link.
- **Does a deadline belong to a step or a chain?** To a chain. Its result is the last step's output, and its readers are at one of the two sites. The outputs of other steps aren't published.
- **Whose finish has to improve?** That of the chain whose plan changes. Chains are planned in order of deadline, so an urgent chain may gain at a later one's cost. It may take the link to gain a minute, and make another chain a day late. The alternative is to refuse a gain that costs another chain its deadline.
- **Should a chain that can't meet its deadline keep its place?** It does. So 200GB that's hopelessly late can hold up a 1kB result for weeks. The alternative is to serve the chains that can still be on time first.
- **Should an idle base compute in case the link stays down?** It doesn't, since it expects the next window to open. In a ten-day outage, it never starts a step that takes over a day. It also takes data that was lost in a window's last four minutes to have arrived, until it next hears from the mainland. The alternative is to run the steps on any idle machine.
- **How small a gain is worth a change of plan?** Any, even a minute, and every waiting chain is reviewed each time. So a base that's weeks behind revises its plans often, and the run's time and its report grow with the square of the backlog. The alternatives are a least gain, or planning a chain only when its turn is near.
- **What does a frame's news cost?** 1 kB, however many chains it covers. A real link would need more with hundreds waiting, and that would have to come out of the data's share to keep the reserve free.

## Rules that must always hold
1. Our transfers never use the capacity that is reserved for the base's other communications.
2. A plan changes only if its estimated finish improves, counting the bytes already sent.
3. Readers get one result for a chain, even if both sites finished the same step.
4. A broken transfer resumes: what is known to have arrived is never sent again.
5. No step runs, and no result is published, at a site that doesn't have all of its data.
6. Once the link and the machines work again, every result reaches its readers.

## Other rules that a user would notice
- The base reviews every plan when a dataset is collected, contact is made, a window is lost or closes, or it learns that a site's speed has changed, that data it sent was lost, or that a chain has finished. It also reviews them at each frame that it hears while a result is coming south, and when news comes late: a frame is late, follows a missing one, or confirms data that seemed lost.
- Among splits that finish together, the one with the fewest bytes left to send is chosen, and then the earliest split.
- Chains with the same deadline are served in the file's order. A chain that misses its deadline carries on, and keeps its place.
- A step uses one machine, and can be paused and resumed at no cost. Neither site runs out of storage.
- A node always knows its own machines' speed. Estimates assume that the latest speeds last, and that later windows will open. An estimate is "never" if it needs stopped machines or ends after day 3650.
- The mainland carries on with what it has been sent until it hears that the result is published, even if the base has changed its plan. Estimates for less urgent chains allow for that work.
- If the reserve leaves less than a frame's 1 kB in a minute, nothing is sent, and the window isn't in the report.
- A frame arrives as the next minute begins, or 1 to 10 minutes after that if it's late. An outage loses the frames that are sent during it. A frame that the link repeats is counted once.
- Data counts as sent until a later frame fails to confirm it or its window is lost. So data whose receipt was lost or late may be sent twice.
- A node sends only headers in a window that it thinks is lost. A window of under five minutes is lost if all of it is silent.
- Where slowdowns overlap, the worst one counts. Windows may not overlap.
- A size's unit may be in either case, so 8Gb is 8 gigabytes. A rate needs a capital B. The report rounds sizes down to a tenth of their unit, and prints rates in full.
- A run ends as soon as every result is published. The report lists the steps that were finished by then, and not those that were only begun.
