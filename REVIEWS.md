# Reviews

## 2027-01-08, at 9faa259

Two bugs, neither of them in rejections.

### What was tried

All of it ran on the built program.

- 6,000 generated clear nights, with revisions, retractions, terms, new windows, outside looks,
  rejections and statuses, against a brute-force model. Every assignment, cancellation, rejection
  and status agreed, as did the coverage at each moment.
- Times in the years 0 and 9999, with offsets, a leap second and parts of a microsecond. Periods of
  30,000 years. Bad UTF-8, deep nesting, a line cut short, and the program's own output as input.
- Live telescopes that hang, refuse connections, close idle ones, or answer early or late. 150 at
  once. An exposure of 330 s. SIGTERM during a flood of notices, and with the output unread. A kill
  while busy, and a restart that kept a rejection.
- Skies of 49,152 and 196,608 patches, with up to 100 old alerts.

### Bug 1: alerts past their deadline slow the worker until its assignments come too late

**Input.** The observatory of `test/whole_sky.py 196608`, with its four telescopes parked at ra 100
and `"default_terms": {"deadline_seconds": 86400}`. Send `run` 100 alerts, with events 2 to 101 days
ago, each with that script's whole-sky map around ra 250. Then give each telescope an hour's window
on every patch, and let the worker go quiet. Then send one new alert, with the map around ra 100.
The telescopes refuse a start that has passed, as README.md requires and example/telescopes.py does.

**Right answer.** The four telescopes begin on the new alert. The old ones need no look, and only
one alert is being searched, where README.md gives 0.3 s an assignment for three. A deadline is the
way to end a real alert's search, so any worker that's left running collects these.

**What it did.** The assignments arrived 9.3 s after the alert, and 1.6 to 4.1 s after their own
`start`. All four were refused, and printed as "the telescope failed". Reading the old alerts, as a
restart would, took 287 s. With each old alert retracted, reading took 18 s, and the assignments
arrived in 0.6 s and were accepted.

It's quicker to see in a 45-minute rehearsal, where the old alerts change no assignment:

| Patches | With no old alerts | With old alerts |
|-|-|-|
| 49,152 | 2.3 s | 8.2 s for 10, and 34 s for 50 (14 s if they're also given a region of 0) |
| 196,608 | 22 s | 149 s for 30 |

### Bug 2 (minor): a region takes in patches that lie just outside it

**Input.** Patches a to g, 10 degrees apart, which one telescope with a one-patch field sees for an
hour. Send `{"type":"terms","id":"A","region":0.9}`, then alert A with 0.9 at a and
0.016666666666666666 (which is 0.1 / 6) at each of the other six, and then a status.

**Right answer.** 90% to do and 10% outside the region, and two exposures, both of a. The map adds
up to no more than 1, and the patches likelier than b add up to 0.9, which isn't less than the
region. That's what it does with five patches of 0.02 in place of the six.

**What it did.** It printed "100.00% to do" and "0.00% outside the region", and made 14 exposures.

### For the owner to decide

Each of these was seen. Gaps that earlier tickets accepted are left out.

1. **A dead telescope can cost a working one its retry.** Take `retry_seconds` 5, and one patch in
   view for 10 s. A telescope with 1 s exposures is clouded out once, tries again, and covers 100%.
   Add one with 4 s exposures that refuses connections, and the first never tries again: 0%.
   NOTES.md says that the wait starts again, but its rule 7 says that a dead telescope never holds
   up another. Which should give way?
2. **A misspelled term is dropped in silence.** `{"type":"terms","id":"A","deadline":60}` sets no
   deadline, puts the alert's other terms back to their defaults, prints nothing and exits with 0.
   The same slip in `default_terms` is refused. Should a notice's be?
3. **A near deadline earns no preference.** An alert with 90% in one patch and 60 s left lost to one
   with 100% in another and no deadline. It ended at 0%, though there was time for a first look at
   both.
4. **After a rejection, a job sent as a second look can begin inside the gap.** With a gap of 600 s
   and two earlier looks at a, a job took "a(2nd) b", and the older look was then rejected. The job
   went on for b, and began 350 s after the look that was left. The coverage was right, and a was
   taken again, but the telescope was never told that its picture wasn't a second look.
5. **An "observed" that comes after the timeout is lost.** Nothing says that it came, so nobody
   knows to send an `observed` notice for the picture.
6. **An `observed` notice that ends even 0.5 s ahead of the worker's clock is refused,** though a
   telescope's answer is allowed 1 s. Neither README.md nor NOTES.md says so.
7. **Without `--json`, no look's start is printed.** So that output can't be used to reject a look,
   or to carry on after a restart.

## 2027-01-08, at c1bb564

Three more bugs. The code hasn't changed since the review above, so its two still stand.

### What was tried

All of it ran on the built program.

- 4,000 generated nights with clouds, timeouts and 1,731 redirections. Every assignment kept to its
  windows, field, turn, gap and retry, no two overlapped, and the final coverage was right. This
  didn't judge which field was best.
- Live replies that were chunked, cut short, compressed, huge or empty, or said "observed" under an
  error status. URLs with a path or a query. `nohup`, a suspended worker, an output file that
  reaches its size limit, and unread standard error.
- Bursts of up to 15,000 notices during an exposure, some with a cancellation or SIGTERM among them.
- Fields at the pole and across ra 0. NaN, underflow and repeated names in a map.
- A restart after a retraction. A ten-hour night, fields of 20 and 60 degrees, 100 earlier surveys
  of the whole sky, and a month of windows.

### Bug 3: a burst of notices loses a look that was answered on time

**Input.** The patches of `test/whole_sky.py 196608`, and the default timeout of 30 s. One telescope
has a 3 degree field, 10 s exposures, 5 s to settle and no turning cost, and answers as
example/telescopes.py does. Start `run` with its output going to a file. Send three alerts with that
script's maps, around ra 100, 105 and 110, and a 70 s window on every patch. Three seconds later,
send 15,000 `observed` notices at once, each for one patch and since the event, as when loading
other observatories' pointings.

**Right answer.** The telescope answered "observed" at 16 s, as its exposure ended. That's within
`timeout_seconds`, so the look counts. It does if the same outside looks come in one notice, and the
telescope then makes three more.

**What it did.** At 47 s it gave the job up as `timed_out`, and the look was never printed or
counted. It printed the next assignment at 47 s too, but that reached the telescope over 20 s later,
after its start, and was refused. So the telescope got no look counted, and the exit code was 0.
That happened in both of two runs. With 5,000 notices the answer was taken 4 s late, and with
10,000, 29.6 s late.

It's quicker to see with one alert on one patch. During a 10 s exposure, send 2,000 `report`
notices, and leave the output unread for 45 s. The look was lost in all of five runs, though
README.md only warns that the search pauses. Suspending the worker until after the timeout loses it
too, with no burst at all.

### Bug 4: a revision gives up an exposure that there was time to finish

**Input.** Rehearse patches a at ra 90 and b at ra 92, both at dec 0. One telescope, parked at ra 0
and dec 0, has a one-patch field, 60 s exposures, 1 s a degree and 5 s to settle. The gap is 1800 s.
It sees a from 95 to 300 s, and b from 200 to 1000 s. Alert A comes at 0 s with `{"a":1}`, so a is
exposed from 95 to 155 s. At 100 s, revision 2 has `{"a":0.2,"b":0.8}`.

**Right answer.** Finish a at 155 s, leave for b at 193 s, and expose it from 200 s: 100% covered.
NOTES.md says that "a job is finished if there's time before the turn". That's what it does if the
telescope was parked at ra 90, though by 100 s it's making the very same exposure.

**What it did.** At 100 s it printed "gives up a: the new map has a better field". It still began b
at 200 s, so nothing was gained, and a set unseen: 80% covered.

### Bug 5 (minor): README.md's restart drops retracted alerts from the reports

**Input.** Give `run` alert A with `{"a":0.6,"b":0.4}`, let it observe a, and retract A. Restart it
in README.md's order: the `observed` line, the retraction, and then the visibility and the alert.
Send `report`.

**Right answer.** "A retracted: 60.00% covered, 0.00% twice", the figures from before the restart.
NOTES.md says that a retracted alert stays in the reports. It does if the retraction is sent last.

**What it did.** It printed only "A revision 1 is ignored: the alert is retracted". Neither that
report nor the final one had a line for A.

### For the owner to decide

Each of these was seen. The numbers go on from the review above.

8. **Two telescopes under cloud can keep a patch from an idle, clear one.** W sees only p, which
   holds 90%, and is clouded there once. X and Y are always clouded at p, but make looks elsewhere.
   With 1 s exposures and `retry_seconds` 8, they tried p 19 times in its 90 s window, and each miss
   restarted W's wait. W never tried again: 6% covered, where W alone covers 90% in 10 s. It depends
   on timing. In five other runs, with retries of 3 to 8 s, W got p after 8 to 89 s. NOTES.md allows
   it, as in gap 1, but here no telescope is dead, and README.md's advice on `retry_seconds` was
   followed. Should the wait have a limit?
9. **A picture that's already taken can be canceled.** A telescope took 3 s to answer after its
   exposure. A region of 0, sent in that time, canceled the job, and the look was never counted.
   New windows spare a job whose exposure is over. Should the other notices?
10. **Windows for later nights slow tonight's planning.** With 30 nights of them on 49,152 patches,
    a 45-minute search took 53 s to rehearse, and not 6 s. Live on 196,608 patches, with three
    alerts and 5 s to settle, two of four telescopes got their first assignment over 4 s after its
    start. With 14 nights, all were in time. One 60 degree field is slow too: 2.5 s an assignment
    and 1.6 GB, on 49,152 patches. README.md's figures mention neither. Are such inputs expected?
