# Reviews

## 2027-01-08, at 9faa259

Two bugs, neither of them in rejections.

### What was tried

All of it ran on the built program.

- 6,000 generated clear nights, with revisions, retractions, terms, new windows, outside looks,
  rejections and statuses, against a brute-force model. Every assignment, cancellation, rejection
  and status agreed, as did the coverage at each moment.
- Times in the years 0 and 9999, with offsets, a leap second and parts of a microsecond. Periods of
  30,000 years. Bad UTF-8, deep nesting, a line cut short, and the program's own output as input.
- Live telescopes that hang, refuse connections, close idle ones, or answer early or late. 150 at
  once. An exposure of 330 s. SIGTERM during a flood of notices, and with the output unread. A kill
  while busy, and a restart that kept a rejection.
- Skies of 49,152 and 196,608 patches, with up to 100 old alerts.

### Bug 1: alerts past their deadline slow the worker until its assignments come too late

**Input.** The observatory of `test/whole_sky.py 196608`, with its four telescopes parked at ra 100
and `"default_terms": {"deadline_seconds": 86400}`. Send `run` 100 alerts, with events 2 to 101 days
ago, each with that script's whole-sky map around ra 250. Then give each telescope an hour's window
on every patch, and let the worker go quiet. Then send one new alert, with the map around ra 100.
The telescopes refuse a start that has passed, as README.md requires and example/telescopes.py does.

**Right answer.** The four telescopes begin on the new alert. The old ones need no look, and only
one alert is being searched, where README.md gives 0.3 s an assignment for three. A deadline is the
way to end a real alert's search, so any worker that's left running collects these.

**What it did.** The assignments arrived 9.3 s after the alert, and 1.6 to 4.1 s after their own
`start`. All four were refused, and printed as "the telescope failed". Reading the old alerts, as a
restart would, took 287 s. With each old alert retracted, reading took 18 s, and the assignments
arrived in 0.6 s and were accepted.

It's quicker to see in a 45-minute rehearsal, where the old alerts change no assignment:

| Patches | With no old alerts | With old alerts |
|-|-|-|
| 49,152 | 2.3 s | 8.2 s for 10, and 34 s for 50 (14 s if they're also given a region of 0) |
| 196,608 | 22 s | 149 s for 30 |

### Bug 2 (minor): a region takes in patches that lie just outside it

**Input.** Patches a to g, 10 degrees apart, which one telescope with a one-patch field sees for an
hour. Send `{"type":"terms","id":"A","region":0.9}`, then alert A with 0.9 at a and
0.016666666666666666 (which is 0.1 / 6) at each of the other six, and then a status.

**Right answer.** 90% to do and 10% outside the region, and two exposures, both of a. The map adds
up to no more than 1, and the patches likelier than b add up to 0.9, which isn't less than the
region. That's what it does with five patches of 0.02 in place of the six.

**What it did.** It printed "100.00% to do" and "0.00% outside the region", and made 14 exposures.

### For the owner to decide

Each of these was seen. Gaps that earlier tickets accepted are left out.

1. **A dead telescope can cost a working one its retry.** Take `retry_seconds` 5, and one patch in
   view for 10 s. A telescope with 1 s exposures is clouded out once, tries again, and covers 100%.
   Add one with 4 s exposures that refuses connections, and the first never tries again: 0%.
   NOTES.md says that the wait starts again, but its rule 7 says that a dead telescope never holds
   up another. Which should give way?
2. **A misspelled term is dropped in silence.** `{"type":"terms","id":"A","deadline":60}` sets no
   deadline, puts the alert's other terms back to their defaults, prints nothing and exits with 0.
   The same slip in `default_terms` is refused. Should a notice's be?
3. **A near deadline earns no preference.** An alert with 90% in one patch and 60 s left lost to one
   with 100% in another and no deadline. It ended at 0%, though there was time for a first look at
   both.
4. **After a rejection, a job sent as a second look can begin inside the gap.** With a gap of 600 s
   and two earlier looks at a, a job took "a(2nd) b", and the older look was then rejected. The job
   went on for b, and began 350 s after the look that was left. The coverage was right, and a was
   taken again, but the telescope was never told that its picture wasn't a second look.
5. **An "observed" that comes after the timeout is lost.** Nothing says that it came, so nobody
   knows to send an `observed` notice for the picture.
6. **An `observed` notice that ends even 0.5 s ahead of the worker's clock is refused,** though a
   telescope's answer is allowed 1 s. Neither README.md nor NOTES.md says so.
7. **Without `--json`, no look's start is printed.** So that output can't be used to reject a look,
   or to carry on after a restart.
