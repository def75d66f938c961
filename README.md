# Sky search dispatcher

When gravitational waves are detected, astronomers get an alert with a rough map of where on the sky
they came from. This program sends telescopes to search that map for a new light, likeliest parts
first, and goes back later to see what has changed. It drives all the telescopes at once, and
redirects them when an alert is revised or retracted.

## How it works

You describe your [observatory](#the-observatory), which divides the sky into *patches*. You then
send [*notices*](#notices), which are lines of JSON. One kind is an *alert*, whose map gives each
patch a probability. Another gives a telescope's *windows*, the times at which it can see each
patch.

A *field* is the group of patches that a telescope can take in one picture, and a *job* is an order
to turn to a field and expose it. Each free telescope gets the field with the most probability per
second, so a near field can go before a likelier one that's far away. It may wait a little if a
better field is about to be ready. It looks no further ahead, so a patch gets no preference because
it's about to set or its deadline is near.

A job that succeeds makes a *look* at each of its patches. If it's *missed*, through clouds, a
failure or a timeout, its patches go back in the queue. An alert *needs* two looks at each patch
after the event that it reports, with a *minimum gap* between them, unless it's retracted or its
[terms](#terms) limit the search. One look can serve several alerts. An alert's *coverage* is the
total probability of the patches that have had a look, and the reports also say how much has been
covered twice.

## Try it

`rehearse` plays a script of notices on a simulated clock and simulated telescopes:

    stet build
    tmp/main rehearse example/observatory.json example/night.jsonl

Among the lines that it prints are these, in which the telescope named `wide` gets job #1, is
redirected by a revised map, and comes back for its second looks:

    2027-03-01T09:00:00.000Z wide #1 takes a2 a3 a4 for S270301a
    2027-03-01T09:01:20.000Z wide #1 gives up a2 a3 a4: the new map has a better field
    2027-03-01T09:01:20.000Z wide #3 takes b1 b2 b3 for S270301a
    2027-03-01T09:34:14.070Z wide #9 takes b1(2nd) b2(2nd) b3(2nd) for S270301a
    2027-03-01T09:36:24.070Z S270301a revision 2: 100.00% covered, 100.00% twice

For bad weather, add `--clouds 30 --timeouts 10 --seed 7`.

`run` starts the real *worker*. It reads notices from standard input as they come, and calls the
[telescopes](#telescopes) over HTTP. Here it drives a stand-in, which takes about 70 seconds:

    python3 example/telescopes.py 8701 90 &
    sleep 1; now=$(date -u +%FT%TZ); soon=$(date -u -d '+5 min' +%FT%TZ)
    tmp/main run example/observatory.json <<END
    {"type":"visibility","telescope":"quick","windows":[{"patches":["a1"],"start":"$now","end":"$soon"}]}
    {"type":"alert","id":"S1","revision":1,"event_time":"$now","map":{"a1":0.7,"b1":0.3}}
    END

Its last line ends with `S1 revision 1: 70.00% covered, 0.00% twice`, since no telescope can see b1,
and a1 sets before its second look is due.

The worker stops when its input has ended and there's no more work that it can do, or at Ctrl-C or
SIGTERM, which cancel the running exposures. Either way, it ends by reporting each alert's coverage.
With `--json`, both commands print each line as a JSON object. Only that form gives a look's
start, which you need to [reject it](#rejecting-a-look) or to [restart](#after-a-restart).

The exit code is 1 if `run` reported and skipped a bad line, 2 for a bad command line, observatory
or script, and 3 if output was lost.

## The observatory

See [example/observatory.json](example/observatory.json). Angles are in degrees.

| Key | Meaning |
|-|-|
| `patches` | Each patch's `name`, and the `ra` and `dec` of its center |
| `patch_degrees` | The diameter of a circle that holds any one patch |
| `minimum_gap_seconds` | From the end of a first look to the start of the second |
| `timeout_seconds` | How long after an exposure's end its answer may come (default 30) |
| `retry_seconds` | How long a telescope leaves alone the patches that it missed (default 300). Make it longer than any telescope's turn and exposure, so that a busy one can take them |
| `default_terms` | Optional. An object with any of the three [terms](#terms), to change their defaults |
| `telescopes` | Each one's `name`, `url`, `parked_at`, `exposure_seconds`, and the three below |
| `field_degrees` | The diameter of its round field of view |
| `turn_seconds_per_degree` | Its turning cost |
| `settle_seconds` | Added to every turn. It has to cover the time to plan and deliver an assignment too |

## Notices

Each is a JSON object on one line, with times in RFC 3339. In a rehearsal's script, each also has
`at`, the time that it arrives.

A `terms` notice is refused if it has any key but `type`, `at`, `id` and the three terms, and the
alert keeps the terms that it had. Every other notice ignores the keys that it doesn't know, so
printed lines can be [sent again](#after-a-restart).

| `type` | Other keys | Effect |
|-|-|-|
| `alert` | `id`, `revision`, `event_time`, `map` of patch names to probabilities | Adds an alert, or replaces its map if the revision is higher |
| `retraction` | `id` | Ends the alert for good |
| `terms` | `id`, and any of `weight`, `region` and `deadline_seconds` | Replaces all of that alert's [terms](#terms) |
| `visibility` | `telescope`, `windows` that each have `patches`, `start` and `end` | Replaces all of that telescope's windows, from the notice's arrival on. It has none at first |
| `observed` | `patches`, `start`, `end` | Records a look that was made elsewhere, or by an earlier run, and has ended |
| `rejected` | `patches`, `start` | [Takes away](#rejecting-a-look) the looks at those patches that began at `start` |
| `report` | | Prints every alert's coverage |
| `status` | | Prints [what's left](#status) of each unretracted alert, and changes nothing |

For the time before a `visibility` notice arrives, the windows that were then in force stand. A
running job goes on if the new ones hold its patches and its center for what remains of its
exposure. Any hole in that time cancels it at once, even one between the arrival and a window's
start. A job whose exposure is over is never canceled for visibility.

### Terms

    {"type":"terms","id":"S1","weight":10,"region":0.9,"deadline_seconds":86400}

| Term | Allowed | Default |
|-|-|-|
| `weight` | A whole number, 1 to 100 | 1 |
| `region` | 0 to 1, rounded as probabilities are | 1 |
| `deadline_seconds` | At least 0.001 | No deadline |

- **Weight.** Wherever fields are ranked, redirections included, the alert's probabilities are
  multiplied by its weight. Reported figures are never weighted.
- **Region.** A patch is in the region if the strictly likelier patches of the newest map, seen or
  not, add up to less than `region`. So equal patches are in or out together, and 0 pauses the
  search. The alert needs no look, first or second, outside its region.
- **Deadline.** It falls that long after the newest revision's `event_time`. The alert needs no look
  that begins after it, and one that begins by then may finish. The alert stays in the reports, and
  new terms or a revision can reopen its search.

A term that's left out takes its default, and not its last value. The observatory can change the
defaults, as in `"default_terms": {"region": 0.9}`. Terms may come before their alert, last through
revisions, and never revive a retracted alert. The notice prints no line of its own.

`null` is refused in every term. To free one alert from a default deadline, give it a very long one,
which overrides the default: `"deadline_seconds":1000000000` is over 31 years.

New terms cancel at once any job that no alert needs any more, and redirect nothing. Coverage still
counts every look since the event, even outside the region or after the deadline.

### Status

`{"type":"status"}` prints a line for each unretracted alert, in order of id:

    2027-03-01T09:00:00.000Z S1 status: 30.00% done, 20.00% to do, 47.50% out of reach, 2.50% outside the region

Each patch of the newest map counts in the first of these that fits:

1. **Done:** it counts as covered twice.
2. **Outside the region.**
3. **To do:** a running job will give the alert its next look there, or some telescope's windows
   hold the patch for a whole exposure that begins no sooner than now, no sooner than that look is
   due, and by the deadline. Turns, rests, retries and other work are ignored, so it's no promise.
4. **Out of reach:** all the rest. These are the patches to ask other observatories to cover.

With `--json`, it also names those patches, in the observatory's order:

    {"type":"status","at":"2027-03-01T09:00:00.000Z","alert":"S1","done":0.3,"to_do":0.2,"out_of_reach":0.475,"outside_region":0.025,"unreachable_patches":["b","c","e"]}

### Rejecting a look

If a picture proves to be blurred, or crossed by a satellite, send:

    {"type":"rejected","patches":["a","c"],"start":"2027-03-01T09:00:10Z"}

At each of those patches, this takes away every recorded look that began exactly at `start`, whether
our telescopes made it or an `observed` notice gave it. Copy `start`, with any fraction of a second,
from the telescope's assignment or the `observed` line of `--json`. It prints the patches that lost
a look, and then the coverage of each unretracted alert whose map has one of them:

    2027-03-01T09:05:00.000Z rejected a c from 2027-03-01T09:00:10.000Z
    2027-03-01T09:05:00.000Z S1 revision 1: 30.00% covered, 0.00% twice

If none did, nothing changes, and it says so. That's also the answer for an exposure that its
telescope hasn't yet reported.

    2027-03-01T09:05:00.000Z no look to reject from 2027-03-01T09:00:10.000Z

With `--json`, either line has this form, with `patches` empty for the second:

    {"type":"rejected","at":"2027-03-01T09:05:00.000Z","patches":["a","c"],"start":"2027-03-01T09:00:10.000Z"}

An alert that now lacks a look needs it again, on its usual terms. If it lost a first look, the next
one at that patch becomes the first, and the minimum gap runs from its end. No telescope rests or
waits to retry, and no job is redirected.

A running second look that loses its first goes on as a first look. If the patch has another look
that's less than the minimum gap before it, it's of no use there, and the job is canceled unless an
alert needs it at some patch.

A rejection isn't remembered. A look that's recorded later counts, even with the same start, so an
`observed` notice undoes a mistake.

### After a restart

The worker saves nothing, so keep your notices and its `--json` output. To carry on, send it these,
in order:

1. The `observed` and `rejected` lines that it printed, and the `observed` notices that you sent,
   all in the order that they happened.
2. The `alert`, `terms` and `retraction` notices, in the order that you first sent them. A retracted
   alert only stays in the reports if it comes before its retraction.
3. The last `visibility` notice for each telescope. No job starts until these arrive, so none is
   started for a retracted alert or on the wrong terms.

A look only stays rejected if its `rejected` line comes after it, and no `observed` line for it
follows. The new run prints the rejections again as it reads them, so leave those copies out of what
you keep for the next restart.

A deadline runs from the event, so a restart doesn't move it.

## Telescopes

The worker sends `POST URL/exposures`, with `id`, `telescope`, `ra`, `dec`, `start`, `end`,
`patches`, `second_looks` and `alerts` as JSON. The telescope exposes from `start` to `end`, and
then answers `{"outcome":"observed"}`. It may answer `{"outcome":"clouded"}` at any time, and has to
answer with an error status if it can't keep to those times. An `observed` that comes more than a
second before `end`, by the worker's clock, is taken as a failure. `DELETE URL/exposures/ID` calls
an exposure off. That call can be lost, so a telescope should also drop its job for one with a
higher id.

## Warnings for an operator

- **Keep reading the output.** While nobody reads it, the search pauses once the pipe is full, and
  that includes retractions. Assignments that were made still go out, and an answer that arrives
  within the timeout counts as of its arrival, however long the pause and however many notices are
  waiting.
- **Don't suspend the worker during an exposure.** It can't know when an answer came while it was
  suspended, and takes it to arrive as it wakes. If that's after the timeout, the look is lost.
- **Before a restart, park each telescope, or set its `parked_at` to where it points.** The worker
  takes it to be there, so its first turn could otherwise get too little time.
- **Have a visibility feed begin its windows a little in the past.** If its clock runs ahead of the
  worker's, windows that begin "now" leave holes, and each hole cancels the running exposure.
- **A silent telescope holds its own patches until the timeout.** Its failures and timeouts never
  put off the retry of a telescope that was clouded out there. But if that retry falls due while the
  silent one has the patch, it has to wait, and the patch may set.

## Limits

- An `observed` notice is refused if its look ends after the notice arrives, however slightly.
- Until its answer arrives, a finished exposure is still canceled by a notice that leaves no alert
  needing it, and its look is lost.
- An answer that comes after the timeout is dropped without a word. If you have the picture, send an
  `observed` notice for it.
- Telescopes that are clouded at one patch restart each other's waits of `retry_seconds` there. So
  one whose sky has cleared can be kept from the patch, which may set in the meantime.
- A region is measured once its map has been rounded and scaled, which can move its edge.
- Nothing here can check what a real telescope does. One that says "observed" is believed, and one
  that never gets its cancellation may go on exposing patches that another has been given.

### Speed

With three alerts that each cover the whole sky, planning takes about 0.03 s an assignment for
49,152 patches, and about 0.3 s and 900 MB for 196,608. At that size, each idle telescope adds about
0.1 s to every round of planning. Terms don't slow it down.

Windows for many later nights slow planning, and so do very wide fields. On 49,152 patches, a month
of windows makes a search take about ten times as long, and a 60 degree field takes about 2 s an
assignment.

An alert that's past its deadline, or has a region of 0, adds nothing to planning, and next to
nothing to a look. On 196,608 patches, it takes 0.1 s to read, as a retracted one does. It also adds
about 0.02 s to a status, or to a notice of a look at the whole sky, since those go through its map.

## What's proved

The compiler proves these of the program's decisions, for every input. The numbers are
those of the rules in [NOTES.md](NOTES.md).

- **Coverage (rule 1).** An alert's coverage counts each patch that has been seen since its event
  once, by its newest map. A patch is covered twice only if two looks are the minimum gap apart.
- **Visibility (rule 2).** A job's patches are in sight for its whole exposure. New windows cancel
  it exactly when they leave a hole in what remains of that.
- **The gap (rule 3).** An alert's second look is never assigned to begin inside the minimum gap. A
  patch can be exposed sooner, for another alert or after a rejection, but that isn't counted as the
  second look.
- **Cancellations (rule 4).** A retraction, new terms or a rejection that finds a look cancels
  exactly the jobs that no alert needs any more. A retraction is final.
- **Misses (rule 5).** A job that's clouded out, fails or times out records no look, and the patches
  that are still needed go back in the queue.
- **No overlap (rule 6).** A telescope has one job at most, and no patch is in two jobs at once.
- **Terms (rule 9).** A patch is only assigned if an unretracted alert needs it, inside its region
  and by its deadline.
- **Status (rule 10).** Each patch counts in the one part where it belongs, so before they're
  rounded, the four parts add up to the map's total. Asking for a status changes nothing.
- **Rejections (rule 11).** A rejection takes away exactly the looks that it names, and leaves the
  coverage as if they had never been recorded. Nothing else takes a look away.
- **Redirections (rule 13).** A job is only redirected after a revision, when no unrevised alert
  needs it, and to one that begins too soon for the telescope to have finished it and turned.
- **Answers (rule 14).** A running job gets its look exactly when "observed" is timed from the end
  of its exposure to just before its timeout.
- **Calling a telescope.** Once it's parsed, a reply is only taken as observed or clouded if it says
  so. After any other ending, a DELETE is tried before that telescope's next exposure is sent.

## What's only tested

Take everything else to be only tested.

- **What goes into those decisions and comes out of them.** This includes reading the observatory
  and the notices, that a refused notice changes nothing (rule 12), rounding a map, and printing.
- **Which job is chosen.** This includes the geometry of fields and turns, the ranking by weight,
  when a revision redirects a job, the limit on waiting (rule 8), and the rests and retries after a
  miss.
- **That work gets done.** Queued patches are assigned, and get both looks in the end.
- **The live worker.** It times each answer as it arrives, however busy it is. Assignments, answers
  and cancellations get to where they should, and a slow or dead telescope holds nothing up (rule
  7). Signals, restarts and speed are only tested too.

An independent referee (src/referee.tests) checks generated nights against the rules. Fake
telescopes (src/domes.tests) cloud over, fail and answer late, and audit what the worker sent them
and printed. The scripts in test/ run the built program on real sockets and on a whole sky. To run
it all:

    stet prove --thorough
    stet test --thorough --scripts
