# Sky search dispatcher

A worker that turns changing gravitational wave sky maps into telescope assignments. It drives all
the telescopes at once, sends each to the field with the most probability per second, goes back
later for a second look, and redirects work when an alert is revised or retracted. Each alert can
have a weight, a region and a deadline, and a status says what's left for other observatories. A
look whose picture proves bad can be rejected, and is then made again.

A telescope may wait a little for a patch that's about to come into view or fall due, if that pays
for the wait. The planner looks no further ahead, so a patch gets no preference because it's about
to set, or its deadline is near.

## Try it

    stet build
    tmp/main rehearse example/observatory.json example/night.jsonl

`rehearse` plays a script of notices on a simulated clock and simulated telescopes. For bad weather,
add `--clouds 30 --timeouts 10 --seed 7`. Among the lines that it prints are:

    2027-03-01T09:00:00.000Z wide #1 takes a2 a3 a4 for S270301a
    2027-03-01T09:01:20.000Z wide #1 gives up a2 a3 a4: the new map has a better field
    2027-03-01T09:01:20.000Z wide #3 takes b1 b2 b3 for S270301a
    2027-03-01T09:34:14.070Z wide #9 takes b1(2nd) b2(2nd) b3(2nd) for S270301a
    2027-03-01T09:36:24.070Z S270301a revision 2: 100.00% covered, 100.00% twice

`run` is the real thing. It reads notices from standard input as they come, and calls the telescopes
over HTTP. Here it drives a stand-in, which takes about 70 seconds:

    python3 example/telescopes.py 8701 90 &
    sleep 1; now=$(date -u +%FT%TZ); soon=$(date -u -d '+5 min' +%FT%TZ)
    tmp/main run example/observatory.json <<END
    {"type":"visibility","telescope":"quick","windows":[{"patches":["a1"],"start":"$now","end":"$soon"}]}
    {"type":"alert","id":"S1","revision":1,"event_time":"$now","map":{"a1":0.7,"b1":0.3}}
    END

It stops when its input has ended and there's no more work that it can do, or at Ctrl-C or SIGTERM,
which cancel the running exposures. Either way, it ends by reporting each alert's coverage. With
`--json`, both commands print a JSON object for each event.

The exit code is 1 if `run` reported and skipped a bad line, 2 for a bad command line, observatory
or script, and 3 if output was lost.

## Warnings for an operator

- **Keep reading the output.** While nobody reads it, the search pauses once the pipe is full, and
  that includes retractions. Assignments that were made still go out, and an answer that arrives
  within the timeout counts as of its arrival, however long the pause and however many notices are
  waiting.
- **Don't suspend the worker during an exposure.** It can't know when an answer came while it was
  suspended, and takes it to arrive as it wakes. If that's after the timeout, the look is lost.
- **Before a restart, park each telescope, or set its `parked_at` to where it points.** The worker
  takes it to be there, so its first turn could otherwise get too little time.
- **Have a visibility feed begin its windows a little in the past.** If its clock runs ahead of the
  worker's, windows that begin "now" leave holes, and each hole cancels the running exposure.
- **A silent telescope holds its own patches until the timeout.** Its failures and timeouts never
  put off the retry of a telescope that was clouded out there. But if that retry falls due while the
  silent one has the patch, it has to wait, and the patch may set.

## The observatory

See [example/observatory.json](example/observatory.json). Angles are in degrees.

| Field | Meaning |
|-|-|
| `patches` | Each patch's `name`, and the `ra` and `dec` of its center |
| `patch_degrees` | The diameter of a circle that holds any one patch |
| `minimum_gap_seconds` | From the end of a first look to the start of the second |
| `timeout_seconds` | How long after an exposure's end its answer may come (default 30) |
| `retry_seconds` | How long a telescope leaves alone the patches that it missed (default 300). Make it longer than any telescope's turn and exposure, so that a busy one can take them |
| `default_terms` | Optional. An object with any of the three [terms](#terms), to change their defaults |
| `telescopes` | Each one's `name`, `url`, `parked_at`, `exposure_seconds`, and the three below |
| `field_degrees` | The diameter of its round field of view |
| `turn_seconds_per_degree` | Its turning cost |
| `settle_seconds` | Added to every turn. It has to cover the time to plan and deliver an assignment too |

With three alerts that each cover the whole sky, planning takes about 0.03 s an assignment for
49,152 patches, and about 0.3 s and 900 MB for 196,608. At that size, each idle telescope adds about
0.1 s to every round of planning. Terms don't slow it down.

An alert that's past its deadline, or has a region of 0, adds nothing to planning, and next to
nothing to a look. On 196,608 patches, it takes 0.1 s to read, as a retracted one does. It also adds
about 0.02 s to a status, or to a notice of a look at the whole sky, since those go through its map.

## Notices

Each is a JSON object on one line, with times in RFC 3339. In a rehearsal's script, each also has
`at`, the time that it arrives.

A `terms` notice is refused if it has any field but `type`, `at`, `id` and the three terms, and the
alert keeps the terms that it had. Every other notice ignores the fields that it doesn't know, so
printed lines can be [sent again](#after-a-restart).

| `type` | Other fields | Effect |
|-|-|-|
| `alert` | `id`, `revision`, `event_time`, `map` of patch names to probabilities | Adds an alert, or replaces its map if the revision is higher |
| `retraction` | `id` | Ends the alert for good |
| `terms` | `id`, and any of `weight`, `region` and `deadline_seconds` | Replaces all of that alert's [terms](#terms) |
| `visibility` | `telescope`, `windows` that each have `patches`, `start` and `end` | Replaces all of that telescope's windows, from the notice's arrival on. It has none at first |
| `observed` | `patches`, `start`, `end` | Records a look that was made elsewhere, or by an earlier run |
| `rejected` | `patches`, `start` | [Takes away](#rejecting-a-look) the looks at those patches that began at `start` |
| `report` | | Prints every alert's coverage |
| `status` | | Prints [what's left](#status) of each unretracted alert, and changes nothing |

For the time before a `visibility` notice arrives, the windows that were then in force stand. A
running job goes on if the new ones hold its patches and its center for what remains of its
exposure. Any hole in that time cancels it at once, even one between the arrival and a window's
start. A job whose exposure is over is never canceled for visibility.

### Terms

    {"type":"terms","id":"S1","weight":10,"region":0.9,"deadline_seconds":86400}

| Field | Allowed | Default |
|-|-|-|
| `weight` | A whole number, 1 to 100 | 1 |
| `region` | 0 to 1, rounded as probabilities are | 1 |
| `deadline_seconds` | At least 0.001 | No deadline |

- **Weight.** Wherever fields are ranked, redirections included, the alert's probabilities are
  multiplied by its weight. Reported figures are never weighted.
- **Region.** A patch is in the region if the strictly likelier patches of the newest map, seen or
  not, add up to less than `region`. So equal patches are in or out together, and 0 pauses the
  search. The alert needs no look, first or second, outside its region.
- **Deadline.** It falls that long after the newest revision's `event_time`. The alert needs no look
  that begins after it, and one that begins by then may finish. The alert stays in the reports, and
  new terms or a revision can reopen its search.

A field that's left out takes its default, and not its last value. The observatory can change the
defaults, as in `"default_terms": {"region": 0.9}`. Terms may come before their alert, last through
revisions, and never revive a retracted alert. The notice prints no line of its own.

`null` is refused in every term. To free one alert from a default deadline, give it a very long one,
which overrides the default: `"deadline_seconds":1000000000` is over 31 years.

New terms cancel at once any job that no alert needs any more, and redirect nothing. Coverage still
counts every look since the event, even outside the region or after the deadline.

### Status

`{"type":"status"}` prints a line for each unretracted alert, in order of id:

    2027-03-01T09:00:00.000Z S1 status: 30.00% done, 20.00% to do, 47.50% out of reach, 2.50% outside the region

Each patch of the newest map counts in the first of these that fits:

1. **Done:** it counts as covered twice.
2. **Outside the region.**
3. **To do:** a running job will give the alert its next look there, or some telescope's windows
   hold the patch for a whole exposure that begins no sooner than now, no sooner than that look is
   due, and by the deadline. Turns, rests, retries and other work are ignored, so it's no promise.
4. **Out of reach:** all the rest. These are the patches to ask other observatories to cover.

With `--json`, it also names those patches, in the observatory's order:

    {"type":"status","at":"2027-03-01T09:00:00.000Z","alert":"S1","done":0.3,"to_do":0.2,"out_of_reach":0.475,"outside_region":0.025,"unreachable_patches":["b","c","e"]}

### Rejecting a look

If a picture proves to be blurred, or crossed by a satellite, send:

    {"type":"rejected","patches":["a","c"],"start":"2027-03-01T09:00:10Z"}

At each of those patches, this takes away every recorded look that began exactly at `start`, whether
our telescopes made it or an `observed` notice gave it. Copy `start`, with any fraction of a second,
from the telescope's assignment or the `observed` line of `--json`. It prints the patches that lost
a look, and then the coverage of each unretracted alert whose map has one of them:

    2027-03-01T09:05:00.000Z rejected a c from 2027-03-01T09:00:10.000Z
    2027-03-01T09:05:00.000Z S1 revision 1: 30.00% covered, 0.00% twice

If none did, nothing changes, and it says so. That's also the answer for an exposure that its
telescope hasn't yet reported.

    2027-03-01T09:05:00.000Z no look to reject from 2027-03-01T09:00:10.000Z

With `--json`, either line has this form, with `patches` empty for the second:

    {"type":"rejected","at":"2027-03-01T09:05:00.000Z","patches":["a","c"],"start":"2027-03-01T09:00:10.000Z"}

An alert that now lacks a look needs it again, on its usual terms. If it lost a first look, the next
one at that patch becomes the first, and the minimum gap runs from its end. No telescope rests or
waits to retry.

A running second look that loses its first goes on as a first look. If the patch has another look
that's less than the minimum gap before it, it's of no use there, and the job is canceled unless an
alert needs it at some patch.

A rejection isn't remembered. A look that's recorded later counts, even with the same start, so an
`observed` notice undoes a mistake.

### After a restart

The worker saves nothing, and doesn't print the terms that it's given, so keep your notices. To
carry on, send it these, in order:

1. The `observed` and `rejected` lines that it printed with `--json`, and the `observed` notices
   that you sent, all in the order that they happened.
2. The retractions.
3. The last `terms` notice for each alert that had one. If the alert comes first, it's searched on
   the default terms until its own arrive.
4. The other notices, apart from `observed` and `rejected` ones.

A look only stays rejected if its `rejected` line comes after it, and no `observed` line for it
follows. The new run prints the rejections again as it reads them, so leave those copies out of what
you keep for the next restart.

A deadline runs from the event, so a restart doesn't move it.

## Telescopes

The worker sends `POST URL/exposures`, with `id`, `telescope`, `ra`, `dec`, `start`, `end`,
`patches`, `second_looks` and `alerts` as JSON. The telescope exposes from `start` to `end`, and
then answers `{"outcome":"observed"}`. It may answer `{"outcome":"clouded"}` at any time, and has to
answer with an error status if it can't keep to those times. An `observed` that comes more than a
second before `end`, by the worker's clock, is taken as a failure. `DELETE URL/exposures/ID` calls
an exposure off. That call can be lost, so a telescope should also drop its job for one with a
higher id.

## What's proved

The numbers are those of the rules in [NOTES.md](NOTES.md). The proofs cover the decisions that both
commands make. Reading notices, keeping time, printing, and passing messages to and from the
telescopes are [only tested](#whats-only-tested).

A *job* is one exposure that a telescope has been assigned. An alert *needs* a look if it isn't
retracted, the patch is in its region, and the look would begin by its deadline and be its first
there, or a second that's due.

1. **Coverage.** An alert's figure is the sum, over its newest map, of the patches seen since its
   event, each counted once. "Twice" counts those with two looks the minimum gap apart. A map is
   replaced exactly when a higher revision comes and the alert isn't retracted. A look is recorded
   only for an `observed` notice, or for a running job that's answered as observed once its exposure
   is over, and before its timeout. A job's look runs from its start to the answer, and is reported
   as it's recorded. The running totals behind the reports always equal those sums.
2. **Visibility.** A job's patches and center are in sight for the whole exposure, by the windows in
   force at each moment of it. Windows that touch count as one. New windows end their telescope's
   job exactly when they leave a hole in what remains of the exposure, and end no other job. An
   assignment gives its job's telescope, times, patches and center.
3. **The gap.** When a second look is assigned, its start is at least the minimum gap after the end
   of that alert's first. A patch can still be exposed sooner, for another alert or after a
   rejection, but that never counts as this alert's second look.
4. **Retractions and new terms.** A retraction cancels exactly the jobs that no other alert needs. It changes no
   look and no other alert, and is final. No other notice ends a job that's still needed and stays
   in sight, except that a revision gets one chance to redirect a job that no unrevised alert needs.
   Every job that ends is reported, though the reason that's given is only tested. New terms cancel
   exactly the jobs that no alert needs any more, and redirect none. They change no map, look or
   retraction, and so no coverage figure.
5. **Clouds and timeouts.** A clouded or failed answer ends its job and no other, and a job that's
   late is ended the next time that work is assigned. None of these records a look, and nor does an
   answer to a job that has ended. Every look that's needed is in each telescope's queue, unless
   another telescope has the patch or its deadline has passed. That it's then assigned is only
   tested.
6. **No overlap.** A telescope has one job at most, no patch is in two jobs at once, and no two
   running jobs share an id.

Rule 7 (a dead telescope holds nothing up) and rule 8 (the limit on waiting) are only tested.

9. **Region and deadline.** A patch is only assigned if an alert needs a look there. An alert's
   terms are the last that were given for it, or else the observatory's. A region never leaves out a
   patch that's as likely as one that it holds, and a region of 1 holds all of any map that adds up
   to 1 or less. This is proved of the map once it's rounded and scaled, which can move a region's
   edge.
10. **Status.** Each of the four figures is the sum of the patches that belong in
    [that part](#status). Before they're rounded for printing, they add up to the newest map's
    total. Asking for a status changes nothing.
11. **Rejections.** An alert's coverage, once and twice, is what it would be if the rejected look
    had never been recorded. A rejection takes away exactly the looks at its patches that began at
    its `start`, and nothing else ever takes one away. It changes no alert, cancels exactly the jobs
    that no alert then needs, and redirects none. If it finds no look, it changes nothing.

Rule 12 (a refused notice changes nothing) is only tested.

13. **Redirections.** A job is only redirected to one that begins too soon for the telescope to have
    finished it, turned from its field and settled. Working out that turn's time is only tested.
14. **Answers on time.** A running job gets its look exactly when an "observed" is timed from the
    end of its exposure to just before its timeout. That a busy worker times each answer as it
    arrives, and handles it before any later notice or timeout, is only tested.

Two parts of calling a telescope are proved too:

- A reply that has been parsed is taken as clouded exactly when it says so, and as observed only if
  it says that. Passing that answer on unchanged is only tested.
- After any other ending, a DELETE is tried before the next exposure is sent. That its address names
  the right exposure is only tested.

## What's only tested

- Which field and start are chosen, how weights bear on that, and when a revision redirects a job.
  The geometry of fields and turns, though a job's patches are proved to come from the list that was
  worked out for its field.
- Which alerts a status lists, and the names in `unreachable_patches`, though the patches behind
  them are proved to be just those out of reach. That each telescope is judged by its own exposure.
- Which patches and alerts a rejection prints, and in what order. That one which finds a look makes
  no telescope rest or wait, and that it can be replayed after a restart.
- That refreshing visibility leaves nothing behind, and that alerts which are past their deadline or
  have a region of 0 cost little time.
- That work gets done: queued patches are assigned, and every patch that's needed gets both looks
  in the end. That the worker stops when the terms leave it nothing to do.
- How long a telescope waits for a better field (rule 8), or rests after a miss, which misses
  restart its wait at a patch, and that dead telescopes can't keep a patch from a working one for
  good. They can delay it, and a patch that sets in the meantime is lost.
- That an `observed` answer is held if it's slightly early.
- Reading the observatory and the notices, which fields are refused, rounding and scaling a map,
  filling in the terms that are left out, the time at which a notice is taken to arrive, when
  reports are made, the events' other fields, and writing events as text or JSON.
- The rest of the live worker, and with it all of rule 7: that it wakes when a job is due or late,
  that assignments, cancellations and answers get to where they should, HTTP, signals, and that
  broken telescopes don't hold up the others.
- A rehearsal's clock and weather.

An independent referee (src/referee.tests) checks the dispatcher's events on generated nights. Fake
telescopes (src/domes.tests) cloud over, fail and answer late, and audit what the live worker sent
them and printed. test/busy.py stalls the built worker in several ways while a telescope answers it.

Nothing here can check what a real telescope does. One that says "observed" is believed, and one
that never gets its cancellation may go on exposing patches that another has been given.
