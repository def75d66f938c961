# Notes

## Open questions about the spec
None.

## Rules that must always hold
1. A patch counts once toward an alert's coverage, at its probability in that alert's newest map.
2. A telescope only holds patches that it can see for the whole exposure, by the windows in force at each moment of it. A visibility notice that changes nothing from its arrival on cancels nothing.
3. A second look never begins sooner than the minimum gap after the first one ended.
4. A retraction cancels the work that no other alert needs, and no other work.
5. A patch that's lost to clouds or a timeout isn't counted, and goes back in the queue.
6. No telescope has two assignments at once, and no patch is assigned to two telescopes at once.
7. A slow or dead telescope never holds up the alerts or the other telescopes.
8. A telescope never waits for so long that it could have finished another exposure.
9. A patch is only assigned if an unretracted alert needs it, inside its region and beginning by its deadline.
10. New terms cancel the work that no alert needs any more, and no other work. They never change a coverage figure.
11. A status's four parts add up to the newest map's total, with each patch counted once.
12. After a rejection, every coverage figure is what it would be if that look had never been recorded.
13. A rejection loses no other look, at that patch or at any other.
14. A refused notice changes nothing.
15. A redirection never gives up an exposure that there was time to finish.
16. An "observed" that arrives on time for a running job is counted, however busy the worker is.

## Other rules that a user would notice
- A field is centered on a patch that the telescope can see, and holds the patches that lie wholly inside it. Only those that were assigned count as seen.
- A free telescope takes the field with the most weighted probability per second of turning and exposing. So a near field can go before a likelier one that's far away.
- A second look doesn't wait for every unseen patch. Once it's due, it competes at its patch's weighted probability.
- A look made for one alert counts for another if it began at or after the other's event.
- An alert is followed until every patch of its region has had two looks, its deadline passes, or it's retracted. A first look is made even if its second can't begin by the deadline, and a patch gets no preference because its deadline is near.
- A patch that several alerts need is worth the sum of their probabilities, each multiplied by its alert's weight.
- A field is judged at its first useful moment, and again whenever one of its patches comes into view or falls due. The wait counts as part of its cost. This goes for redirections too.
- A wait's limit carries over from one plan to the next, and ends when the telescope is assigned a job.
- Free telescopes choose in the order that they're listed, and one that misses an exposure goes to the back. Of equal choices, the center that's listed first wins, and then the earlier start.
- A telescope that misses an exposure rests until it would have ended. Its `retry_seconds` run from then, or from the miss if that's later, to its next assignment of those patches. One that hasn't missed them may take them at once.
- If another telescope then misses the same patch, the first one's wait starts again, unless it has made a look in between. But a failure or a timeout never restarts the wait of a telescope whose last miss there was for clouds. So a busy telescope gets its chance at the patch, if its jobs are no longer than `retry_seconds`.
- After a canceled or missed exposure, a telescope may be anywhere along its turn, so its next turn is allowed the time for both.
- A revision cancels a job that no alert needs any more. It also redirects one that no unrevised alert needs, if another field offers more weighted probability per second than finishing does. That field may overlap the job's, or need a wait, but a job is finished if the telescope could then turn from its field, settle, and begin the better one no later than the redirection would. A new alert interrupts nothing.
- A job that new terms leave needed at any one of its patches goes on with all of them.
- If a first look is rejected, the next one at that patch becomes the first, and the minimum gap runs from its end.
- A running second look whose first is rejected goes on, as a first look. If the patch has another look that's too recent, it's of no use there, and the job is canceled unless an alert needs it at some patch (rule 3). A rejection redirects nothing.
- A look isn't recorded until its telescope answers, so an exposure that's still running can't be rejected.
- A rejection's `start` has to match to the microsecond. One that names no patches is accepted, and finds no look.
- In `run`, a visibility or status notice arrives when its line is read, by the worker's clock and to the microsecond.
- Notices and answers take effect in the order that they arrived. So a notice that was read before an answer came can still cancel its job, and one that was still in the pipe can't. At a signal, all that has arrived is handled before the final report.
- A canceled job's patches are free at once, without waiting for the telescope to confirm. So if a DELETE is lost, two real telescopes can expose one patch. It still counts once.
- An "observed" that's up to one second early counts at the exposure's end.
- If a telescope answers after its exposure's end, the minimum gap runs from the answer. An answer after a timeout or a cancellation isn't counted.
- A retraction holds even if it arrives before its alert. A retracted alert stays in the reports, where looks made for other alerts still add to its coverage.
- Nothing is observed for an alert before its `event_time`, even if that's in the future.
- A map may add up to less than 1. One that adds up to at most 1.001 is scaled down to 1, and a larger one is refused. Probabilities are rounded to 12 places. A patch whose probability is then 0 isn't on the map, so a status never names it.
- A region is measured against the map's own probabilities, so one of 0.9 holds all of a map that adds up to 0.8.
- `null` is refused in every term. Like any other length of time, a deadline is refused above about 36,000 years.
- Each percentage in a line of text is rounded by itself, so a status's four can miss their total in the last place.
- A notice that names an unknown patch or telescope is refused whole.
- `run` sends a job that it has waited for up to 2 s before the turn has to begin, in case it wakes late. A rehearsal sends it on the dot.
