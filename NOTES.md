# Notes

## Open questions
SPEC.md is a short brief. These are the readings that were chosen.
- **What is a node?** There is one for each site, the base and the mainland, and each has any number of machines. They share nothing but the timetable, the chains' descriptions and the frames that cross the link.
- **Does a deadline belong to a step or a chain?** To a chain. Its result is the last step's output, and its readers are at one of the two sites. The outputs of other steps aren't published.
- **Whose finish has to improve?** That of the chain whose plan changes. Chains are planned in order of deadline, so an urgent chain may gain at a later one's cost.

## Rules that must always hold
1. Our transfers never use the capacity that is reserved for the base's other communications.
2. A plan changes only if its estimated finish improves, counting the bytes already sent.
3. Readers get one result for a chain, even if both sites finished the same step.
4. A broken transfer resumes: what is known to have arrived is never sent again.
5. No step runs, and no result is published, at a site that doesn't have all of its data.
6. Once the link and the machines work again, every result reaches its readers.
