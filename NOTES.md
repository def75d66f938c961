# Notes

## Open questions about the spec
None.

## Rules that must always hold
1. A patch counts once toward an alert's coverage, at its probability in that alert's newest map, whatever the alert's terms.
2. A telescope only holds patches that it can see for the whole exposure, by the windows in force at each moment of it. A visibility notice that changes nothing from its arrival on cancels nothing.
3. A second look never begins sooner than the minimum gap after the first one ended.
4. A retraction or new terms cancel the work that no alert needs any more, and no other work.
5. A patch that's lost to clouds or a timeout isn't counted, and goes back in the queue.
6. No telescope has two assignments at once, and no patch is assigned to two telescopes at once.
7. A slow or dead telescope never holds up the alerts or the other telescopes.
8. A telescope never waits for so long that it could have finished another exposure.
9. A patch is only assigned if an unretracted alert needs it, inside its region and beginning by its deadline.
10. A status's four parts add up to the newest map's total, with each patch counted once.
11. A rejection loses no other look, and leaves every coverage figure as if the rejected one had never been recorded.
12. A refused notice changes nothing.
13. A redirection never gives up an exposure that there was time to finish.
14. An "observed" that arrives on time for a running job is counted, however busy the worker is.

## Other rules that a user would notice

### Choosing a field
- A field is centered on a patch that the telescope can see, and holds the patches that lie wholly inside it. Only those that were assigned count as seen.
- A patch is worth the sum of its weighted probabilities for the alerts that need it. A second look that's due is worth as much as a first, and doesn't wait for the unseen patches.
- Nothing is observed for an alert before its `event_time`, even if that's in the future. A first look is made even if its second can't begin by the deadline.
- A field's cost is the time to wait, turn and expose. It's judged at its first useful moment, and again whenever one of its patches comes into view or falls due, for a redirection too.
- A wait's limit (rule 8) carries over from one plan to the next, until the telescope is assigned a job.
- Free telescopes choose in the order that they're listed. Of equal choices, the center that's listed first wins, and then the earlier start.
- `run` sends a job that it has waited for up to 2 s before the turn has to begin, in case it wakes late. A rehearsal sends it on the dot.

### Canceling and redirecting
- A job is needed if an alert needs a look at any one of its patches, and one that goes on keeps all of them.
- A revision cancels a job that no alert needs any more. It also redirects one that no unrevised alert needs, if another field offers more weighted probability per second than finishing does, unless there's time for both (rule 13). That field may overlap the job's, or need a wait. A new alert interrupts nothing.
- A canceled job's patches are free at once, without waiting for the telescope to confirm, and an answer to it isn't counted.
- After a canceled or missed exposure, a telescope may be anywhere along its turn, so its next turn is allowed the time for both.

### After a miss
- A telescope that misses an exposure rests until it would have ended, and goes to the back of the order of choosing. Its `retry_seconds` run from the end of that rest, or from the miss if that's later, to its next assignment of those patches. One that hasn't missed them may take them at once.
- If another telescope then misses the same patch, the first one's wait starts again, unless it has made a look in between, or it was clouded out and the other failed or timed out.

### Notices and answers
- In `run`, a notice arrives when its line is read, by the worker's clock and to the microsecond. Notices and answers take effect in the order that they arrived, and at a signal, all that has arrived is handled before the final report.
- A job's look ends when its telescope answers, so the minimum gap runs from then. An "observed" that's up to one second early counts at the exposure's end.
- A retraction holds even if it arrives before its alert. A retracted alert stays in the reports, where looks made for other alerts still add to its coverage.
- A notice that names an unknown patch or telescope is refused whole. A rejection that names no patches is accepted, and finds no look.

### Numbers
- A map may add up to less than 1. One that adds up to at most 1.001 is scaled down to 1, and a larger one is refused. Probabilities are rounded to 12 places. A patch whose probability is then 0 isn't on the map, so a status never names it.
- A region is measured against the map's own probabilities, so one of 0.9 holds all of a map that adds up to 0.8.
- Times are kept to the microsecond. A length of time is refused above about 36,000 years.
- Each percentage in a line of text is rounded by itself, so a status's four can miss their total in the last place.
