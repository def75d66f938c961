import ./alerts { Terms }
import ./fixtures { at, small_site, span, telescope }
import ./observatory { Telescope }
import ./sky { Position }
import ./visibility { Window }

fn all_visible(until: Int) -> Visibility {
  Visibility.new([Window { patches: [0, 1, 2, 3, 4, 5], span: span(0, until) }])
}

// Each patch comes into view at its own second.
fn rising(seconds: [Int]) -> Visibility {
  Visibility.new(List.filled_by(seconds.size, i => Window {
    patches: [i],
    span: span(seconds[i], 9999),
  }))
}

fn clear_night(telescopes: [Str] = ["north"]) -> Dispatcher {
  night_with(telescopes.map(name => telescope(name)))
}

fn night_with(telescopes: [Telescope]) -> Dispatcher {
  var night = Dispatcher.new(small_site(telescopes))
  for i in 0..telescopes.size { night.apply(:visibility(i, all_visible(9999), at(0))) }
  night
}

// Probabilities are in percent.
fn Dispatcher.alert(edit self, id: Str, revision: Int, map: [(Patch, Int)], event: Int = 0) {
  scaled =
    Map.of(map, ((patch, percent)) => (patch, alerts.Probability(alerts.certain / 100 * percent)))
  @apply(:alert(id, Alert { revision, event: at(event), map: scaled }))
}

// Advances to this second, and sums up the events since the last time.
fn Dispatcher.step(edit self, now: Int) -> Text {
  _ = @advance(at(now))
  @take_events().map(event => summary(event)).join("; ")
}

fn summary(event: Event) -> Text {
  match event {
    :assigned(job) => {
      verb = if job.second_looks.is_empty() { "takes" } else { "retakes" }
      "{job.telescope} {verb} {job.patches.join(" ")} at {job.start.seconds()}"
    }
    :observed(look) => "saw {look.patches.join(" ")}"
    :rejected(look) => "lost {look.patches.join(" ")}"
    :returned(job) => "{job.patches.join(" ")} {job.reason.name}"
    :coverage(report) => "{report.alert} {report.covered}/{report.covered_twice}"
    :status(left) => "{left.alert} {left.to_do} to do, not {left.unreachable_patches.join(" ")}"
    :ignored(notice) => "ignored {notice.alert}"
  }
}

type Share = Int where 1 <= it <= 20
type UnderWay = Int where 0 <= it <= 31

// Its turns are free, so each job takes 32 s.
fn nimble(name: Str, field_degrees: F64 = 1.0) -> Telescope {
  Telescope { ..telescope(name, field_degrees), turn_per_degree: 0s }
}

fn map_of(shares: [Share]) -> List<(Patch, Int)> {
  List.filled_by(shares.size, i => (Patch(i), Int(shares[i])))
}

// ## First and second looks

test "patches are seen likeliest first, and again after the gap" {
  var night = clear_night()
  night.alert("A", 1, [(0, 30), (1, 70)])
  expect night.step(0) == "A 0/0; north takes p1 at 3"
  night.answer(1, :observed, at(33))
  expect night.step(33) == "saw p1; A 0.7/0; north takes p0 at 36"
  night.answer(2, :observed, at(66))
  expect night.advance(at(66)) == at(1030)
  expect night.step(1029) == "saw p0; A 1/0"
  expect night.step(1030) == "north retakes p1 at 1033"
  night.answer(3, :observed, at(1063))
  expect night.step(1063) == "saw p1; A 1/0.7; north retakes p0 at 1066"
  night.answer(4, :observed, at(1096))
  expect night.step(1096) == "saw p0; A 1/1"
  expect night.advance(at(1096)) is none
}

test "the gap runs from the answer, which may be after the exposure's end" {
  (answered, due) = each((32, 1032), (40, 1040))
  var night = clear_night()
  night.alert("A", 1, [(0, 100)])
  _ = night.step(0)
  night.answer(1, :observed, at(answered))
  expect night.advance(at(40)) == at(due - 2)
}

test "one look serves every alert whose event came before it" {
  var night = clear_night()
  night.alert("A", 1, [(0, 60)])
  _ = night.step(0)
  night.answer(1, :observed, at(32))
  night.alert("B", 1, [(0, 40)])
  night.alert("C", 1, [(0, 20)], event: 10)
  expect night.step(32) == "saw p0; A 0.6/0; B 0.4/0; C 0/0; north takes p0 at 34"
}

// ## Misses

test "a clouded patch goes to another telescope, while the first rests and then looks elsewhere" {
  var night = clear_night(["north", "south"])
  night.alert("A", 1, [(0, 100)])
  expect night.step(0) == "A 0/0; north takes p0 at 2"
  night.answer(1, :clouded, at(5))
  night.alert("B", 1, [(1, 10)])
  expect night.step(5) == "p0 clouded; B 0/0; south takes p0 at 7"
  expect night.step(32) == "north takes p1 at 35"
}

test "an early answer isn't counted, and its telescope rests until the exposure's end" {
  var night = clear_night()
  night.alert("A", 1, [(0, 70), (1, 30)])
  _ = night.step(0)
  night.answer(1, :observed, at(5))
  expect night.step(31) == "p0 failed" and night.step(32) == "north takes p1 at 35"
}

test "after a miss, the next turn is allowed the time for both" {
  var night = clear_night()
  night.alert("A", 1, [(5, 100)])
  expect night.step(0) == "A 0/0; north takes p5 at 92"
  night.answer(1, each(:clouded, :failed), at(5))
  _ = night.step(5)
  expect night.advance(at(122)) == at(222) and night.step(222) == "north takes p5 at 314"
}

test "a timeout returns the patch, and an answer after that isn't counted" {
  var night = clear_night()
  night.alert("A", 1, [(0, 100)])
  _ = night.step(0)
  expect night.step(41) == "" and night.step(42) == "p0 timed_out"
  expect night.step(141) == "" and night.step(142) == "north takes p0 at 144"
  night.answer(1, :observed, at(143))
  night.apply(:report)
  expect night.step(143) == "A 0/0"
}

test "an answer is judged by when it arrived, however much later the dispatcher advances" {
  (arrival, expected) = each((at(42) - 1us, "saw p0; A 1/0"), (at(42), "p0 timed_out"))
  var night = clear_night()
  night.alert("A", 1, [(0, 100)])
  _ = night.step(0)
  night.answer(1, :observed, arrival)
  expect night.step(100) == expected
}

// ## Retries

test "a missed patch is only waited for if it will still be in sight" {
  (sets, wake): (Int, Moment?) = each((162, none), (164, at(132)))
  var night = clear_night()
  night.apply(:visibility(0, all_visible(sets), at(0)))
  night.alert("A", 1, [(0, 100)])
  _ = night.step(0)
  night.answer(1, :clouded, at(32))
  expect night.advance(at(32)) == wake
}

test "a missed patch is only waited for if its look could begin by the deadline" {
  (rises, deadline, wake): (Int, Duration, Moment?) =
    each((0, 133s, none), (0, 134s, at(132)), (500, 499s, none), (500, 500s, at(132)))
  var night = clear_night()
  night.apply(:terms("A", Terms { deadline }))
  night.alert("A", 1, [(0, 100)])
  _ = night.step(0)
  night.answer(1, :clouded, at(32))
  night.apply(:visibility(0, rising([rises]), at(32)))
  expect night.advance(at(32)) == wake
}

test "a missed patch isn't waited for if its second look falls due after the deadline" {
  var night = clear_night()
  night.apply(:terms("A", Terms { deadline: 500s }))
  night.alert("A", 1, [(0, 100)])
  _ = night.step(0)
  night.answer(1, :clouded, at(32))
  night.apply(:observed([0], span(0, 30)))
  expect night.advance(at(32)) is none
}

test "a telescope that has made a look since its miss isn't held back by another's" {
  var night = clear_night(["north", "south"])
  night.alert("A", 1, [(0, 100)])
  _ = night.step(0)
  night.answer(1, :clouded, at(32))
  night.alert("B", 1, [(1, 10)])
  expect night.step(32) == "p0 clouded; B 0/0; south takes p0 at 34; north takes p1 at 35"
  night.answer(3, :observed, at(65))
  _ = night.step(74)
  expect night.step(132) == "north takes p0 at 135"
}

test "two dead telescopes can't keep a patch from a working one" {
  var night = clear_night(["north", "south", "west"])
  night.alert("A", 1, [(5, 100)])
  _ = night.step(0)
  expect night.step(132) == "p5 timed_out; south takes p5 at 224"
  expect night.step(264) == "p5 timed_out; west takes p5 at 356"
}

// The dead telescopes never answer, and can see only p0, which is by far the likeliest patch. The
// good one is listed last, and has other work all night. Returns who was assigned p0, in order.
fn takers(dead: [Telescope], retry: Duration) -> List<Text> {
  site = small_site(dead + [telescope("good")])
  var night = Dispatcher.new(Observatory { ..site, retry })
  for i in 0..dead.size { night.apply(:visibility(i, rising([0]), at(0))) }
  night.apply(:visibility(dead.size, all_visible(9999), at(0)))
  night.alert("A", 1, [(0, 90)])

  var now = at(0), names = List<Text>()
  while not names.has("good") {
    if night.stations[dead.size].job is none {
      night.alert("B", now.seconds(), [(1, 1)], event: now.seconds())
    }

    wake = night.advance(now) else break
    for event in night.take_events() {
      if event is :assigned(job) and job.patches.has("p0") { names.push(job.telescope) }
    }

    job = night.stations[dead.size].job else break
    now = min(wake, job.pointing.exposure.end)
    if now == job.pointing.exposure.end { night.answer(job.id, :observed, now) }
  }

  names
}

test "a dead telescope with a long turn can't keep a patch from a busy one" {
  far = Telescope {
    ..telescope("far"),
    parked_at: Position { ra: 120.0, dec: 0.0 },
    exposure: 30.001s,
  }

  expect takers([far], 100s) == ["far", "good"]
}

test "two dead telescopes with long exposures can't keep a patch from a busy one" {
  dead = ["north", "south"].map(name => Telescope { ..telescope(name), exposure: 120.001s })
  expect takers(dead, 100s) == ["north", "south", "good"]
}

type DeadTelescopes = List<(u8, u8)> where it.size <= 8

test "no dead telescope gets a patch twice before a busy one has had it" (
  drawn: DeadTelescopes,
  extra_retry: u8,
) {
  dead = List.filled_by(drawn.size, i => {
    (ra, seconds) = drawn[i]
    Telescope {
      ..telescope("dead{i}"),
      parked_at: Position { ra: F64(ra), dec: 0.0 },
      exposure: 1ms + 1s * Int(seconds),
    }
  })

  // The good telescope's longest job takes 33 s.
  names = takers(dead, 33s + 1s * Int(extra_retry))
  expect names.last() == "good" and Set.of(names).size == names.size
}

// How a job ends. A look is rejected at once, so that its patch is still needed.
type Fate = clouded | failed | silent | observed

// The rules for trying again, in seconds, kept from the outside. Keys are a telescope and a patch.
type Retries {
  rests_until: Map<Text, Int> = Map(),
  waits_until: Map<(Text, Text), Int> = Map(),
  last_miss: Map<(Text, Text), Fate> = Map(),  // since that telescope's last look
}

fn Retries.allows(self, name: Text, patch: Text, now: Int) -> Bool {
  (@rests_until.get(name) else 0) <= now and (@waits_until.get((name, patch)) else 0) <= now
}

fn Retries.note(edit self, job: Assignment, fate: Fate, now: Int) {
  if fate is :observed {
    return @last_miss.retain(((name, _), _) => name != job.telescope)
  }

  rested = max(job.end.seconds(), now)
  @rests_until[job.telescope] = rested
  @last_miss[(job.telescope, job.patches[0])] = fate
  for (name, patch), last in @last_miss {
    is_spared = name != job.telescope and last is :clouded and fate is :failed | :silent
    if job.patches.has(patch) and not is_spared {
      @waits_until[(name, patch)] = max(rested + 100, @waits_until.get((name, patch)) else 0)
    }
  }
}

test "whatever the telescopes miss, each tries a patch again just when its wait is over" (
  fates: [Fate; 16],
  seconds_early: [UnderWay; 16],
) {
  names: List<Text> = ["north", "south", "west"]
  patches: List<Text> = each(["p0"], ["p0", "p1"])
  var night = night_with(names.map(name => nimble(name)))
  night.alert("A", 1, map_of(patches.map(_ => Share(10))))
  var rules = Retries {}, running = List<Assignment>()
  for now in 0..600 {
    for job in copy running {
      (fate, end) = (fates[job.id % 16], job.end.seconds())
      ends = match fate {
        :clouded | :failed => end - seconds_early[job.id % 16]
        :silent => end + 10
        :observed => end
      }

      if now != ends { continue }
      match fate {
        :clouded => night.answer(job.id, :clouded, at(now))
        :failed => night.answer(job.id, :failed, at(now))
        :silent => night.time_out(at(now))
        :observed => {
          night.answer(job.id, :observed, at(now))
          night.apply(:rejected([0, 1], job.start))
        }
      }

      rules.note(job, fate, now)
      running.retain(other => other.id != job.id)
    }

    _ = night.advance(at(now))
    for event in night.take_events() {
      :assigned(job) = event else continue
      expect rules.allows(job.telescope, job.patches[0], now)
      running.push(job)
    }

    // No idle telescope is kept from a free patch for any longer than that.
    for name in names.filter(name => not running.any(job => job.telescope == name)) {
      for patch in patches {
        expect running.any(job => job.patches.has(patch)) or not rules.allows(name, patch, now)
      }
    }
  }
}

// ## Windows

test "new visibility times end a job only if it no longer fits" {
  var night = clear_night()
  night.alert("A", 1, [(0, 100)])
  _ = night.step(0)
  night.apply(:visibility(0, all_visible(32), at(1)))
  expect night.step(1) == ""
  night.apply(:visibility(0, all_visible(31), at(1)))
  expect night.step(1) == "p0 out_of_sight"
}

test "a refresh leaves nothing behind of the windows before it" {
  var night = clear_night()
  night.alert("A", 1, [(0, 100)])
  _ = night.step(0)
  for tenths in 1..=300 {
    now = at(0) + 100ms * tenths
    sight = Visibility.new([Window { patches: [0, 1], span: Span { start: now, end: now + 1m } }])
    night.apply(:visibility(0, sight, now))
    expect night.stations[0].sight == sight and night.events.is_empty()
  }
}

// ## Retractions

test "a retraction cancels only the work that no other alert needs" {
  var night = clear_night(["north", "south"])
  night.alert("A", 1, [(0, 60), (1, 40)])
  expect night.step(0) == "A 0/0; north takes p0 at 2; south takes p1 at 3"
  night.alert("B", 1, [(1, 10)])
  night.apply(:retraction("A"))
  expect night.step(10) == "B 0/0; A 0/0; p0 unneeded"
  night.answer(2, :observed, at(33))
  expect night.step(33) == "saw p1; B 0.1/0"
}

test "a job that a new alert needs outlives a retraction, though that alert has better fields" {
  var night = clear_night()
  night.alert("A", 1, [(0, 90)])
  _ = night.step(0)
  night.alert("B", 1, [(0, 1), (4, 99)])
  night.apply(:retraction("A"))
  expect night.step(1) == "B 0/0; A 0/0"
}

test "a retraction drops its second looks, and keeps those that another alert shares" {
  var night = clear_night(["north", "south"])
  night.alert("A", 1, [(0, 60), (1, 40)])
  night.alert("B", 1, [(1, 10)])
  _ = night.step(0)
  for id in [1, 2] { night.answer(id, :observed, at(33)) }
  night.apply(:retraction("A"))
  _ = night.step(33)
  expect night.step(2000) == "north retakes p1 at 2003"
  night.apply(:report)
  expect night.step(2000) == "B 0.1/0; A 1/0"
}

// ## Revisions and redirections

test "a revision recounts what was seen, and cancels work that's off the map" {
  var night = clear_night()
  night.alert("A", 1, [(0, 60), (1, 40)])
  _ = night.step(0)
  night.answer(1, :observed, at(32))
  expect night.step(32) == "saw p0; A 0.6/0; north takes p1 at 35"
  night.alert("A", 2, [(0, 90), (2, 10)])
  night.alert("A", 1, [(0, 60), (1, 40)])
  expect night.step(40) == "A 0.9/0; p1 unneeded; ignored A; north takes p2 at 44"
}

test "a revision redirects a telescope, unless its exposure is nearly done" {
  (now, expected) =
    each((5, "A 0/0; p0 redirected; north takes p4 at 11"), (30, "A 0/0"), (35, "A 0/0"))
  var night = clear_night()
  night.alert("A", 1, [(0, 90), (4, 10)])
  _ = night.step(0)
  night.alert("A", 2, [(0, 10), (4, 90)])
  expect night.step(now) == expected
}

test "a revision that shifts a field keeps the patches that are in both" {
  edge = each(30, 45)
  var night = night_with([telescope("wide", 3.0)])
  night.alert("A", 1, [(0, 30), (1, 30), (2, 30)])
  expect night.step(0) == "A 0/0; wide takes p0 p1 p2 at 3"
  night.alert("A", 2, [(1, 20), (2, 20), (3, edge)])
  expect night.step(1) == "A 0/0; p0 p1 p2 redirected; wide takes p1 p2 p3 at 5"
}

// The percent for each second that the first telescope will cover, from now to its job's end.
fn Dispatcher.pace(self, shares: [Share], now: Int) -> F64 {
  pointing = (@stations[0].job else panic("it has work to do")).pointing
  F64(pointing.patches().sum(patch => Int(shares[patch])))
    / F64(pointing.exposure.end.seconds() - now)
}

test "after a revision, a telescope is on the best of all the fields" (
  first: [Share; 5],
  revised: [Share; 5],
  now: UnderWay,
) {
  var night = night_with([nimble("wide", 3.0)])
  night.alert("A", 1, map_of(first))
  _ = night.step(0)
  var best = night.pace(revised, now)
  for left in 0..3 {
    best = max(best, F64(revised[left..left + 3].sum(it => Int(it))) / 32.0)
  }

  night.alert("A", 2, map_of(revised))
  _ = night.step(now)
  expect night.pace(revised, now) == best
}

test "a field that's about to rise redirects a telescope, unless there's time to finish first" {
  (rises, expected) = each((37, "A 0/0; p0 redirected; north takes p4 at 37"), (38, "A 0/0"))
  var night = clear_night()
  night.apply(:visibility(0, rising([0, 0, 0, 0, rises]), at(0)))
  night.alert("A", 1, [(0, 90)])
  _ = night.step(0)
  night.alert("A", 2, [(0, 1), (3, 9), (4, 90)])
  expect night.step(5) == expected
}

type Near = Int where 0 <= it <= 4

test "a far better field redirects a job just if finishing it would delay that field" (
  parked_ra: u8,
  own: Near,
  apart: Near,
  seconds_left: UnderWay,
  rises_after: u8,
) {
  (from, to) = (Int(parked_ra) % 90, (own + 1 + apart) % 6)
  parked_at = Position { ra: F64(from), dec: 0.0 }
  var night = night_with([Telescope { ..telescope("north"), parked_at }])
  night.alert("A", 1, [(own, 90)])
  _ = night.step(0)

  // Patch i is at ra i, apart from p5. A turn takes a second a degree, and 2 s to settle.
  (first_turn, next_turn) = ((from - own).abs(), ((if to == 5 { 90 } else { to }) - own).abs())
  end = first_turn + 32
  now = end - 1 - seconds_left
  rises = now + Int(rises_after) % 40
  night.apply(
    :visibility(0, rising(List.filled_by(6, i => if i == to { rises } else { 0 })), at(now))
  )
  map: Map<Patch, alerts.Probability> = Map.of_pairs([(own, 1), (to, alerts.certain / 2)])
  night.apply(:alert("A", Alert { revision: 2, event: at(0), map }))

  // After a canceled exposure, the time for both turns is allowed.
  start = max(now + first_turn + next_turn + 2, rises)
  expect night.step(now)
    == if end + next_turn + 2 <= start {
      "A 0/0"
    } else {
      "A 0/0; p{own} redirected; north takes p{to} at {start}"
    }
}

test "a redirection waits for a second look that's about to fall due in the same field" {
  var night = night_with([nimble("wide", 5.0)])
  night.apply(:visibility(0, rising([0, 0]), at(0)))
  night.apply(:observed([0], span(-1020, -990)))
  night.alert("A", 1, [(1, 90)], event: -2000)
  expect night.step(0) == "A 0/0; wide takes p1 at 2"
  night.alert("A", 2, [(0, 99), (1, 1)], event: -2000)
  expect night.step(5) == "A 0.99/0; p1 redirected; wide retakes p0 p1 at 10"
}

test "after a revision, a telescope is on the best of the patches that rise during its job" (
  revised: [Share; 5],
  rises: [UnderWay; 5],
  now: UnderWay,
) {
  var night = night_with([nimble("north")])
  night.apply(:visibility(0, rising([0, rises[1], rises[2], rises[3], rises[4]]), at(0)))
  night.alert("A", 1, [(0, 90)])
  _ = night.step(0)
  var best = night.pace(revised, now)
  for patch in 1..5 {
    best = max(best, F64(revised[patch]) / F64(max(rises[patch] - now, 2) + 30))
  }

  night.alert("A", 2, map_of(revised))
  _ = night.step(now)
  expect night.pace(revised, now) == best
}

test "after a revision, a telescope is on the best start of a field whose looks fall due" (
  revised: [Share; 5],
  dues: [UnderWay; 5],
  now: UnderWay,
) {
  var night = night_with([nimble("wide", 9.0)])
  for patch in 1..5 {
    night.apply(:observed([patch], span(-1030, dues[patch] - 1000)))
  }

  night.alert("A", 1, [(0, 90)], event: -2000)
  _ = night.step(0)
  var best = night.pace(revised, now)
  for start in now + 2..34 {
    due = [0, 1, 2, 3, 4].filter(patch => patch == 0 or dues[patch] <= start)
    best = max(best, F64(due.sum(patch => Int(revised[patch]))) / F64(start + 30 - now))
  }

  night.alert("A", 2, map_of(revised), event: -2000)
  _ = night.step(now)
  expect night.pace(revised, now) == best
}

test "a field that's only as good doesn't redirect a telescope" {
  (percent, expected) = each((36, "A 0/0"), (37, "A 0/0; p0 redirected; north takes p4 at 8"))
  var night = clear_night()
  night.alert("A", 1, [(0, 90)])
  _ = night.step(0)
  night.alert("A", 2, [(0, 30), (4, percent)])
  expect night.step(2) == expected
}

test "a redirection weighs both the job and the other field" {
  (own, other, expected) =
    each((1, 1, "A 0/0"), (1, 2, "A 0/0; p0 redirected; north takes p4 at 8"), (2, 2, "A 0/0"))
  var night = clear_night()
  night.alert("A", 1, [(0, 90)])
  _ = night.step(0)
  night.alert("B", 1, [(4, 36)])
  night.apply(:terms("A", Terms { weight: own }))
  night.apply(:terms("B", Terms { weight: other }))
  expect night.step(1) == "B 0/0"
  night.alert("A", 2, [(0, 30)])
  expect night.step(2) == expected
}

test "a revision doesn't take away work that another alert needs" {
  var night = clear_night()
  night.alert("A", 1, [(0, 90)])
  night.alert("B", 1, [(0, 1)])
  _ = night.step(0)
  night.alert("A", 2, [(4, 90)])
  expect night.step(5) == "A 0/0"
}

test "a free telescope takes a revision's new field before a busy one is redirected" {
  var night = clear_night(["north", "south"])
  night.alert("A", 1, [(0, 90)])
  _ = night.step(0)
  night.alert("A", 2, [(0, 10), (4, 90)])
  expect night.step(5) == "A 0/0; south takes p4 at 11"
}

// ## Terms

test "new terms redirect nothing, however much better they make another field" {
  var night = clear_night()
  night.alert("A", 1, [(0, 90)])
  night.alert("B", 1, [(1, 80)])
  _ = night.step(0)
  night.apply(:terms(each("A", "B"), Terms { weight: each(1, 100) }))
  expect night.step(1) == ""
}

test "a smaller region cancels only the work that no alert needs any more" {
  var night = clear_night(["north", "south", "west"])
  night.alert("A", 1, [(0, 50), (1, 30), (2, 20)])
  _ = night.step(0)
  night.alert("B", 1, [(2, 10)])
  night.apply(:terms("A", Terms { region: alerts.certain / 2 }))
  expect night.step(1) == "B 0/0; p1 unneeded"
  night.answer(3, :observed, at(34))
  expect night.step(34) == "saw p2; A 0.2/0; B 0.1/0"
}

test "a new deadline cancels a job unless its exposure begins by then, to the microsecond" {
  (deadline, expected) = each((2s, ""), (2s - 1us, "p0 unneeded"))
  var night = clear_night()
  night.alert("A", 1, [(0, 90)])
  expect night.step(0) == "A 0/0; north takes p0 at 2"
  night.apply(:terms("A", Terms { deadline }))
  expect night.step(each(1, 20)) == expected
}

test "a revision's event moves the deadline, either way" {
  var night = clear_night()
  night.apply(:terms("A", Terms { deadline: 100s }))
  night.alert("A", 1, [(0, 90)])
  expect night.step(99) == "A 0/0" and night.advance(at(99)) is none
  night.alert("A", 2, [(0, 90)], event: 1)
  expect night.step(99) == "A 0/0; north takes p0 at 101"
  night.alert("A", 3, [(0, 90)])
  expect night.step(100) == "A 0/0; p0 unneeded"
}

test "an alert that's past its deadline doesn't shield a job from a redirection" {
  var night = clear_night()
  night.apply(:terms("B", Terms { weight: 100, deadline: 1s }))
  night.alert("A", 1, [(0, 90)])
  night.alert("B", 1, [(0, 90)])
  _ = night.step(0)
  night.alert("A", 2, [(0, 10), (4, 90)])
  expect night.step(5) == "A 0/0; p0 redirected; north takes p4 at 11"
}

// ## Looks that were made elsewhere

test "a look that was made elsewhere counts, and takes the place of a running one" {
  var night = clear_night()
  night.alert("A", 1, [(0, 90)])
  _ = night.step(50)
  night.apply(:observed([0], span(10, 40)))
  expect night.step(55) == "A 0.9/0; p0 unneeded"
  expect night.advance(at(55)) == at(1038)
}

test "a patch that a notice names twice is gained and lost just once" {
  var night = night_with([])
  night.alert("A", 1, [(0, 60), (1, 30)])
  night.apply(:observed([0, 1, 0], span(0, 30)))
  night.apply(:observed([0, 0], span(1030, 1060)))
  night.apply(:rejected([0, 0], at(0)))
  night.apply(:rejected([1, 1], at(0)))
  expect night.step(1060) == "A 0/0; A 0.9/0; A 0.9/0.6; lost p0; A 0.9/0; lost p1; A 0.6/0"
}

test "a look is reported for each alert that has any of its patches" {
  var night = clear_night()
  night.alert("A", 1, [(0, 90)])
  night.alert("B", 1, [(1, 10)])
  night.alert("C", 1, [(2, 10)])
  night.apply(:observed([0, 1], span(0, 30)))
  expect night.take_events()[3..].map(event => summary(event)) == ["A 0.9/0", "B 0.1/0"]
}

// ## Rejections

// The telescope begins p0's second look at second 1032. Its first began at second 0.
fn second_look_under_way(map: [(Patch, Int)]) -> Dispatcher {
  var night = night_with([nimble("wide", 3.0)])
  night.apply(:observed([0], span(0, 30)))
  night.alert("A", 1, map)
  expect night.step(1030).contains("wide retakes p0")
  night
}

test "a running second look becomes a first look when its first is rejected" {
  var night = second_look_under_way([(0, 90)])
  night.apply(:rejected([0], at(0)))
  expect night.step(each(1031, 1040)) == "lost p0; A 0/0"
  night.answer(1, :observed, at(1062))
  expect night.step(1062) == "saw p0; A 0.9/0" and night.advance(at(1062)) == at(2060)
}

test "a running second look is canceled if the look that's left is too recent" {
  (ended, expected, wake) = each(
    (32, "lost p0; A 0.9/0", 1072),
    (33, "lost p0; A 0.9/0; p0 unneeded; wide retakes p0 at 1042", 1082),
  )
  var night = second_look_under_way([(0, 90)])
  night.apply(:observed([0], span(1, ended)))
  expect night.step(1040) == "A 0.9/0"
  night.apply(:rejected([0], at(0)))
  expect night.step(1040) == expected and night.advance(at(1040)) == at(wake)
}

test "a job that's needed elsewhere goes on, but a look that's now too soon isn't a second" {
  var night = second_look_under_way([(0, 60), (1, 40)])
  night.apply(:observed([0], span(500, 530)))
  night.apply(:rejected([0], at(0)))
  expect night.step(1040) == "A 0.6/0; lost p0; A 0.6/0"
  night.answer(1, :observed, at(1062))
  expect night.step(1062) == "saw p0 p1; A 1/0"
  expect night.step(1528) == "wide retakes p0 at 1530"
}

test "a rejection redirects nothing, and its telescope neither rests nor waits to retry" {
  var night = clear_night()
  night.alert("A", 1, [(0, 99), (1, 1)])
  _ = night.step(0)
  night.answer(1, :observed, at(32))
  expect night.step(32) == "saw p0; A 0.99/0; north takes p1 at 35"
  night.apply(:rejected([0], at(2)))
  expect night.step(33) == "lost p0; A 0/0"
  night.answer(2, :observed, at(65))
  expect night.step(65) == "saw p1; A 0.01/0; north takes p0 at 68"
}

// ## Waiting for a better field

test "a telescope takes the field that it waited for, though a better one is then in prospect" {
  var night = night_with([nimble("north")])
  night.apply(:visibility(0, rising([0, 25, 50, 75, 100]), at(0)))
  night.alert("A", 1, [(0, 3), (1, 6), (2, 12), (3, 24), (4, 48)])
  expect night.first_start() == at(25)
}

// Wakes the dispatcher whenever it asks, until the first telescope has a job.
fn Dispatcher.first_start(edit self) -> Moment {
  var now = at(0)
  loop {
    now = @advance(now) else panic("there's work to do")
    if @stations[0].job is some(job) { return job.pointing.exposure.start }
  }
}

test "no telescope is idle for so long that it could have made an exposure" (
  shares: [Share; 5],
  intervals: [UnderWay; 5],
) {
  rises = List.filled_by(5, i => intervals[..i + 1].sum(it => Int(it)))
  var night = night_with([nimble("north", each(1.0, 3.0, 9.0))])
  night.apply(:visibility(0, rising(rises), at(0)))
  night.alert("A", 1, map_of(shares))
  expect night.first_start() - 2s < at(max(rises[0], 2) + 30)
}

// ## Status

test "a status lists alerts by id, and patches in the observatory's order" {
  var night = night_with([telescope("north"), Telescope { ..telescope("slow"), exposure: 60s }])
  night.apply(:visibility(0, Visibility.new([Window { patches: [1], span: span(0, 40) }]), at(0)))
  night.apply(:visibility(1, Visibility.new([Window { patches: [2], span: span(0, 69) }]), at(0)))
  night.alert("B", 1, [(4, 40), (2, 20), (1, 10), (0, 5)])
  night.alert("A", 1, [(3, 1)])
  _ = night.take_events()
  (now, expected) = each(
    (9, "B 0.3 to do, not p0 p4"),
    (10, "B 0.1 to do, not p0 p2 p4"),
    (11, "B 0 to do, not p0 p1 p2 p4"),
  )
  night.apply(:status(at(now)))
  expect night.take_events().map(event => summary(event)) == ["A 0 to do, not p3", expected]
}

test "a running job is to do only for the alerts that it will give a look" {
  var night = clear_night()
  night.apply(:visibility(0, all_visible(32), at(0)))
  night.alert("A", 1, [(0, 90)])
  _ = night.step(0)
  night.alert("B", 1, [(0, 80)], event: 2)
  night.alert("C", 1, [(0, 70)], event: 3)
  _ = night.step(10)
  night.apply(:status(at(10)))
  expect night.step(10) == "A 0.9 to do, not ; B 0.8 to do, not ; C 0 to do, not p0"
}
