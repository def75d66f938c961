# Sky search dispatcher

A worker that turns changing gravitational wave sky maps into telescope assignments. It drives all
the telescopes at once, sends each to the field with the most probability per second, goes back
later for a second look, and redirects work when an alert is revised or retracted.

A telescope may wait a little for a patch that's about to come into view or fall due, if that pays
for the wait. The planner looks no further ahead, so a patch that's about to set gets no preference.

## Try it

    stet build
    tmp/main rehearse example/observatory.json example/night.jsonl

`rehearse` plays a script of notices on a simulated clock and simulated telescopes. For bad weather,
add `--clouds 30 --timeouts 10 --seed 7`. Among the lines that it prints are:

    2027-03-01T09:00:00.000Z wide #1 takes a2 a3 a4 for S270301a
    2027-03-01T09:01:20.000Z wide #1 gives up a2 a3 a4: the new map has a better field
    2027-03-01T09:01:20.000Z wide #3 takes b1 b2 b3 for S270301a
    2027-03-01T09:34:14.070Z wide #9 takes b1(2nd) b2(2nd) b3(2nd) for S270301a
    2027-03-01T09:36:24.070Z S270301a revision 2: 100.00% covered, 100.00% twice

`run` is the real thing. It reads notices from standard input as they come, and calls the telescopes
over HTTP. Here it drives a stand-in, which takes about 70 seconds:

    python3 example/telescopes.py 8701 90 &
    sleep 1; now=$(date -u +%FT%TZ); soon=$(date -u -d '+5 min' +%FT%TZ)
    tmp/main run example/observatory.json <<END
    {"type":"visibility","telescope":"quick","windows":[{"patches":["a1"],"start":"$now","end":"$soon"}]}
    {"type":"alert","id":"S1","revision":1,"event_time":"$now","map":{"a1":0.7,"b1":0.3}}
    END

It stops when its input has ended and there's no more work that it can do, or at Ctrl-C or SIGTERM,
which cancel the running exposures. Either way, it ends by reporting each alert's coverage. With
`--json`, both commands print a JSON object for each event.

The exit code is 1 if `run` reported and skipped a bad line, 2 for a bad command line, observatory
or script, and 3 if output was lost.

## Warnings for an operator

- **Keep reading the output.** While nobody reads it, the search pauses once the pipe is full, and
  that includes retractions.
- **Before a restart, park each telescope, or set its `parked_at` to where it points.** The worker
  takes it to be there, so its first turn could otherwise get too little time.
- **Have a visibility feed begin its windows a little in the past.** If its clock runs ahead of the
  worker's, windows that begin "now" leave holes, and each hole cancels the running exposure.

## The observatory

See [example/observatory.json](example/observatory.json). Angles are in degrees.

| Field | Meaning |
|-|-|
| `patches` | Each patch's `name`, and the `ra` and `dec` of its center |
| `patch_degrees` | The diameter of a circle that holds any one patch |
| `minimum_gap_seconds` | From the end of a first look to the start of the second |
| `timeout_seconds` | How long after an exposure's end its answer may come (default 30) |
| `retry_seconds` | How long a telescope leaves alone the patches that it missed (default 300). Make it longer than any telescope's turn and exposure, so that a busy one can take them |
| `telescopes` | Each one's `name`, `url`, `parked_at`, `exposure_seconds`, and the three below |
| `field_degrees` | The diameter of its round field of view |
| `turn_seconds_per_degree` | Its turning cost |
| `settle_seconds` | Added to every turn. It has to cover the time to plan and deliver an assignment too |

With three alerts that each cover the whole sky, planning takes about 0.03 s an assignment for
49,152 patches, and about 0.3 s and 900 MB for 196,608. At that size, each idle telescope adds about
0.1 s to every round of planning.

## Notices

Each is a JSON object on one line, with times in RFC 3339. In a rehearsal's script, each also has
`at`, the time that it arrives.

| `type` | Other fields | Effect |
|-|-|-|
| `alert` | `id`, `revision`, `event_time`, `map` of patch names to probabilities | Adds an alert, or replaces its map if the revision is higher |
| `retraction` | `id` | Ends the alert for good |
| `visibility` | `telescope`, `windows` that each have `patches`, `start` and `end` | Replaces all of that telescope's windows, from the notice's arrival on. It has none at first |
| `observed` | `patches`, `start`, `end` | Records a look that was made elsewhere, or by an earlier run |
| `report` | | Prints every alert's coverage |

For the time before a `visibility` notice arrives, the windows that were then in force stand. A
running job goes on if the new ones hold its patches and its center for what remains of its
exposure. Any hole in that time cancels it at once, even one between the arrival and a window's
start. A job whose exposure is over is never canceled for visibility.

The worker saves nothing. To carry on after a restart, send it the `observed` lines that it printed
with `--json`, and then the notices again, with the retractions first.

## Telescopes

The worker sends `POST URL/exposures`, with `id`, `telescope`, `ra`, `dec`, `start`, `end`,
`patches`, `second_looks` and `alerts` as JSON. The telescope exposes from `start` to `end`, and
then answers `{"outcome":"observed"}`. It may answer `{"outcome":"clouded"}` at any time, and has to
answer with an error status if it can't keep to those times. An `observed` that comes more than a
second before `end`, by the worker's clock, is taken as a failure. `DELETE URL/exposures/ID` calls
an exposure off. That call can be lost, so a telescope should also drop its job for one with a
higher id.

## What's proved

The numbers are those of the rules in [NOTES.md](NOTES.md). The proofs begin with a notice that has
been read, or a telescope's answer, and end with the events of the dispatcher, which both commands
use.

1. **Coverage.** A report's figure is the sum, over the alert's newest map, of the patches seen
   since its event, each counted once. "Twice" counts those with two looks the minimum gap apart. A
   map is replaced exactly when a higher revision comes and the alert isn't retracted. A look is
   recorded only for an `observed` notice, as it's given, or for a running job that's answered as
   observed once its exposure is over. That look has the job's patches and start, and ends with the
   answer. The `observed` event has the same patches and times.
2. **Visibility.** A telescope never holds a job unless its patches and its center are in sight for
   the whole exposure, by the windows in force at each moment of it. New windows end its job exactly
   when they leave a hole in what remains of the exposure, and end no other job. So a notice that
   changes nothing from its arrival on cancels nothing. Joining windows adds no time and loses none,
   and a seam between two is no hole. The `assigned` event has the job's telescope, times and
   patches, and its center's `ra` and `dec`.
3. **The gap.** A patch is only assigned if an active alert has it on its map, and either hasn't
   seen it, or needs a second look and had its first at least the minimum gap before the start.
4. **Retractions.** A retraction leaves a running job as it is if another active alert needs a first
   look, or a second that's due, at one of its patches. It cancels every other job, changes no look
   and no other alert, and is final. No other notice ends a job that's still needed and stays in
   sight, except that a revision gets one chance to redirect a job that no unrevised alert needs.
   Whenever a job ends, an event with its id says so.
5. **Clouds and timeouts.** A clouded or failed answer ends its job and no other, and a job that's
   late is ended when the dispatcher next assigns work. None of these records a look, and nor does
   an answer to a job that has ended. A telescope's queue has exactly the looks that active alerts
   need at patches that no other telescope has.
6. **No overlap.** A telescope has one job at most, no patch is in two jobs at once, and no two
   running jobs share an id.

Two things are also proved of the link to each telescope. It takes an exposure as clouded exactly
when the reply that it parsed says so, and as observed only if it says that. After any other ending,
it tries a DELETE before it sends the next exposure.

## What's only tested

- Which field and start are chosen, and when a revision redirects a job. The geometry of fields and
  turns, though a job's patches are proved to come from the list that was worked out for its field.
- That refreshing visibility leaves nothing behind.
- That work gets done: queued patches are assigned, and every patch gets both looks in the end.
- How long a telescope waits for a better field (rule 8), or rests after a miss, and that dead
  telescopes can't keep a patch from a working one.
- That the link accepts an `observed` that's on time, and holds one that's slightly early.
- Reading the observatory and the notices, the time at which a notice is taken to arrive, when
  reports are made, the events' other fields, and writing events as text or JSON.
- The rest of the live worker, and with it all of rule 7: that assignments, cancellations and
  answers get to where they should, HTTP, signals, and that broken telescopes don't hold up the
  others.
- A rehearsal's clock and weather.

An independent referee (src/referee.tests) checks the dispatcher's events on generated nights. Fake
telescopes (src/domes.tests) cloud over, fail and answer late, and audit what the live worker sent
them and printed.

Nothing here can check what a real telescope does. One that says "observed" is believed, and one
that never gets its cancellation may go on exposing patches that another has been given.
