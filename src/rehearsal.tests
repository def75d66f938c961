import ./events { Style }
import ./feed { alert, observed, rejected, report, retraction, status, terms, visibility }
import ./fixtures { at, span }
import ./observatory { GivenTerms, PatchEntry, Telescope }
import ./sky { Position }

test "each kind of weather gets just its share of the rolls" (clouds: Percent, share: Percent) {
  timeouts = (100 - clouds) * share / 100
  weather = Weather { clouds, timeouts, seed: 1 }
  outcomes = List.filled_by(100, roll => weather.outcome(roll))
  expect outcomes.count(outcome => outcome is some(:clouded)) == clouds
  expect outcomes.count(outcome => outcome is none) == timeouts
}

// ## Playing a script

// An observatory and its weather. Unless a test says otherwise, each patch is a field of its own,
// turns are free, and a job takes 10 s to settle and a minute to expose.
data Stage {
  ras: List<F64> = [0.0, 1.0, 2.0, 3.0, 4.0, 5.0, 6.0],  // of patches a, b, c…, on the equator
  telescopes: List<Text> = ["t"],                        // which are all alike
  field_degrees: F64 = 1.0,
  exposure: Duration = 1m,
  turn_per_degree: Duration = 0s,
  settle: Duration = 10s,
  parked_ra: F64 = 0.0,
  minimum_gap: Duration = 10m,
  default_terms: GivenTerms = GivenTerms {},
  clouds: Percent = 0,
  timeouts: Percent = 0,
  seed: u64 = 1,
}

fn Stage.site(self) -> Observatory {
  telescopes = @telescopes.map(name => Telescope {
    name,
    field_degrees: @field_degrees,
    exposure: @exposure,
    turn_per_degree: @turn_per_degree,
    settle: @settle,
    parked_at: Position { ra: @parked_ra, dec: 0.0 },
  })

  Observatory {
    minimum_gap: @minimum_gap,
    patch_degrees: 1.0,
    default_terms: @default_terms,
    telescopes,
    patches: List.filled_by(@ras.size, i => PatchEntry {
      name: "abcdefg"[i..i + 1],
      ra: @ras[i],
      dec: 0.0,
    }),
  }
}

// The script gives the second at which each notice arrives. Times in the result are cut down to
// their minute and second.
fn rehearse(script: [(Int, Text)], stage: Stage = Stage {}, style: Style = :text) -> Text {
  site = stage.site()
  lines = script.map(((second, line)) => feed.arriving(at(second), line))
  cues = read_script(site, lines.join("\n"))
  weather = Weather { clouds: stage.clouds, timeouts: stage.timeouts, seed: stage.seed }
  var output = ""
  play(site, cues, weather, (happened, now) => output.add(style.lines(happened, now)))
  output.replace("1970-01-01T00:", "").replace(".000Z", "").trim_end()
}

// ## Windows

test "windows that begin now, and are sent every minute, cancel nothing" {
  refreshes =
    List.filled_by(5, minute => (60 * minute, visibility("t", [("a b", span(60 * minute, 300))])))
  script = [(0, alert("A", at(0), `"a":0.7,"b":0.3`))] + refreshes
  expect rehearse(script, Stage { exposure: 2m }) == """
    00:00 A revision 1: 0.00% covered, 0.00% twice
    00:00 t #1 takes a for A
    02:10 t #1 observed a
    02:10 A revision 1: 70.00% covered, 0.00% twice
    02:10 t #2 takes b for A
    04:20 t #2 observed b
    04:20 A revision 1: 100.00% covered, 0.00% twice
    04:20 A revision 1: 100.00% covered, 0.00% twice
    """
}

test "a window may end with the exposure, but may not begin after its notice arrives" {
  script = [
    (0, alert("A", at(0), `"a":0.7,"b":0.3`)),
    (0, visibility("t", [("a b", span(0, 360))])),
    (60, visibility("t", [("a", span(60, 130)), ("b", span(60, 360))])),
    (180, visibility("t", [("b", span(181, 360))])),
  ]

  expect rehearse(script, Stage { exposure: 2m }) == """
    00:00 A revision 1: 0.00% covered, 0.00% twice
    00:00 t #1 takes a for A
    02:10 t #1 observed a
    02:10 A revision 1: 70.00% covered, 0.00% twice
    02:10 t #2 takes b for A
    03:00 t #2 gives up b: no longer visible
    03:00 t #3 takes b for A
    05:10 t #3 observed b
    05:10 A revision 1: 100.00% covered, 0.00% twice
    05:10 A revision 1: 100.00% covered, 0.00% twice
    """
}

test "a hole during the turn is harmless, but the center has to stay in sight to the end" {
  script = [
    (0, alert("A", at(0), `"a":0.6,"c":0.4`)),
    (0, visibility("t", [("a b c", span(0, 240))])),
    (5, visibility("t", [("a b c", span(10, 240))])),
    (30, visibility("t", [("a b c", span(30, 240))])),
    (60, visibility("t", [("a c", span(60, 240)), ("b", span(60, 129))])),
  ]

  expect rehearse(script, Stage { exposure: 2m, field_degrees: 3.2 }) == """
    00:00 A revision 1: 0.00% covered, 0.00% twice
    00:00 t #1 takes a c for A
    01:00 t #1 gives up a c: no longer visible
    01:00 t #2 takes a for A
    03:10 t #2 observed a
    03:10 A revision 1: 60.00% covered, 0.00% twice
    03:10 A revision 1: 60.00% covered, 0.00% twice
    """
}

test "a job whose exposure is over isn't canceled for visibility" {
  script = [
    (0, alert("A", at(0), `"a":1`)),
    (0, visibility("t", [("a", span(0, 3600))])),
    (each(130, 140), visibility("t", [])),
  ]
  expect rehearse(script, Stage { exposure: 2m, timeouts: 100 }) == """
    00:00 A revision 1: 0.00% covered, 0.00% twice
    00:00 t #1 takes a for A
    02:40 t #1 gives up a: no answer in time
    02:40 A revision 1: 0.00% covered, 0.00% twice
    """
}

// ## Waiting for a better field

// A two-minute look that was made elsewhere, and whose second look falls due at this second.
fn first_look(patch: Str, due: Int) -> Text { observed(patch, span(due - 720, due - 600)) }

test "a faint patch waits a moment for its likely neighbor's second look" {
  script = [
    (0, alert("A", at(-3600), `"a":0.99,"b":0.01`)),
    (0, first_look("a", 12)),
    (0, visibility("t", [("a b", span(0, 200))])),
  ]

  expect rehearse(script, Stage { exposure: 2m, field_degrees: 4.0 }) == """
    00:00 A revision 1: 0.00% covered, 0.00% twice
    00:00 A revision 1: 99.00% covered, 0.00% twice
    00:02 t #1 takes a(2nd) b for A
    02:12 t #1 observed a b
    02:12 A revision 1: 100.00% covered, 99.00% twice
    02:12 A revision 1: 100.00% covered, 99.00% twice
    """
}

test "a field waits for the second looks that pay for the wait, and no others" {
  script = [
    (0, alert("A", at(-3600), `"a":0.6,"b":0.3,"c":0.1`)),
    (0, first_look("a", 30)),
    (0, first_look("c", 70)),
    (0, visibility("t", [("a b c", span(0, 300))])),
  ]

  expect rehearse(script, Stage { exposure: 2m, field_degrees: 6.0 }) == """
    00:00 A revision 1: 0.00% covered, 0.00% twice
    00:00 A revision 1: 60.00% covered, 0.00% twice
    00:00 A revision 1: 70.00% covered, 0.00% twice
    00:20 t #1 takes a(2nd) b for A
    02:30 t #1 observed a b
    02:30 A revision 1: 100.00% covered, 60.00% twice
    02:30 t #2 takes c(2nd) for A
    04:40 t #2 observed c
    04:40 A revision 1: 100.00% covered, 70.00% twice
    04:40 A revision 1: 100.00% covered, 70.00% twice
    """
}

test "a field doesn't wait for a second look if there's time for an exposure first" {
  script = [
    (0, alert("A", at(-3600), `"a":0.99,"b":0.01`)),
    (0, first_look("a", 140)),
    (0, visibility("t", [("a b", span(0, 300))])),
  ]

  expect rehearse(script, Stage { exposure: 2m, field_degrees: 4.0 }) == """
    00:00 A revision 1: 0.00% covered, 0.00% twice
    00:00 A revision 1: 99.00% covered, 0.00% twice
    00:00 t #1 takes b for A
    02:10 t #1 observed b
    02:10 A revision 1: 100.00% covered, 0.00% twice
    02:10 t #2 takes a(2nd) for A
    04:20 t #2 observed a
    04:20 A revision 1: 100.00% covered, 99.00% twice
    04:20 A revision 1: 100.00% covered, 99.00% twice
    """
}

test "the limit of one wait doesn't cut short a wait after the next job" {
  script = [
    (0, alert("A", at(0), `"a":0.01,"b":0.99`)),
    (0, visibility("t", [("a", span(0, 300)), ("b", span(30, 300)), ("c", span(160, 300))])),
    (100, retraction("A")),
    (100, alert("B", at(90), `"a":0.01,"c":0.99`)),
  ]

  expect rehearse(script, Stage { exposure: 2m }) == """
    00:00 A revision 1: 0.00% covered, 0.00% twice
    00:20 t #1 takes b for A
    01:40 A retracted: 0.00% covered, 0.00% twice
    01:40 t #1 gives up b: no alert needs it now
    01:40 B revision 1: 0.00% covered, 0.00% twice
    02:30 t #2 takes c for B
    04:40 t #2 observed c
    04:40 B revision 1: 99.00% covered, 0.00% twice
    04:40 B revision 1: 99.00% covered, 0.00% twice
    04:40 A retracted: 0.00% covered, 0.00% twice
    """
}

// ## Revisions and retractions

test "a revision's event decides which looks count, and none is made before it" {
  script = [
    (0, visibility("t", [("a b c", span(0, 500))])),
    (0, alert("A", at(300), `"a":0.5005,"b":0.5005`)),
    (290, observed("b", span(200, 260))),
    (500, alert("A", at(100), `"a":0.25,"c":0.5`, revision: 2)),
    (500, alert("A", at(365), `"a":0.25,"b":0.125,"c":0.5`, revision: 3)),
  ]

  stage = Stage { minimum_gap: 30m }
  expect rehearse(script, stage) == """
    00:00 A revision 1: 0.00% covered, 0.00% twice
    04:50 A revision 1: 0.00% covered, 0.00% twice
    04:50 t #1 takes a for A
    06:00 t #1 observed a
    06:00 A revision 1: 50.00% covered, 0.00% twice
    06:00 t #2 takes b for A
    07:10 t #2 observed b
    07:10 A revision 1: 100.00% covered, 0.00% twice
    08:20 A revision 2: 25.00% covered, 0.00% twice
    08:20 A revision 3: 12.50% covered, 0.00% twice
    08:20 A revision 3: 12.50% covered, 0.00% twice
    """
}

test "stale revisions are ignored in JSON too, and each job that's given up has its reason" {
  script = [
    (0, visibility("t", [("a b c", span(0, 400))])),
    (0, retraction("B")),
    (0, alert("B", at(0), `"c":1`)),
    (0, alert("A", at(0), `"a":0.6,"b":0.4`, revision: 2)),
    (20, alert("A", at(0), `"c":1`, revision: 2)),
    (180, terms("A", `"region":0`)),
  ]

  stage = Stage { ras: [0.0, 20.0, 40.0], minimum_gap: 30m, timeouts: 100 }
  expect rehearse(script, stage, :json)
    == [
      `{"type":"ignored","at":"00:00","alert":"B","revision":1,"retracted":true}`,
      `{"type":"coverage","at":"00:00","alert":"A","revision":2,"retracted":false,"covered":0,"covered_twice":0}`,
      `{"type":"assigned","at":"00:00","id":1,"telescope":"t","ra":0,"dec":0,"start":"00:10","end":"01:10","patches":["a"],"second_looks":[],"alerts":["A"]}`,
      `{"type":"ignored","at":"00:20","alert":"A","revision":2,"retracted":false}`,
      `{"type":"returned","at":"01:40","id":1,"telescope":"t","patches":["a"],"reason":"timed_out"}`,
      `{"type":"assigned","at":"01:40","id":2,"telescope":"t","ra":20,"dec":0,"start":"01:50","end":"02:50","patches":["b"],"second_looks":[],"alerts":["A"]}`,
      `{"type":"returned","at":"03:00","id":2,"telescope":"t","patches":["b"],"reason":"unneeded"}`,
      `{"type":"coverage","at":"03:00","alert":"A","revision":2,"retracted":false,"covered":0,"covered_twice":0}`,
    ].join("\n")
}

test "after a retraction in mid-turn, the next turn is allowed the time for both" {
  script = [
    (0, visibility("t", [("a b c d", span(0, 600))])),
    (0, alert("A", at(0), `"d":1`)),
    (20, retraction("A")),
    (20, alert("B", at(0), `"a":0.3,"b":0.3,"c":0.4`)),
  ]

  stage = Stage {
    ras: [359.0, 0.0, 1.0, 60.0],
    field_degrees: 3.0,
    turn_per_degree: 1s,
    settle: 5s,
    parked_ra: 30.0,
    minimum_gap: 30m,
  }

  expect rehearse(script, stage) == """
    00:00 A revision 1: 0.00% covered, 0.00% twice
    00:00 t #1 takes d for A
    00:20 A retracted: 0.00% covered, 0.00% twice
    00:20 t #1 gives up d: no alert needs it now
    00:20 B revision 1: 0.00% covered, 0.00% twice
    00:20 t #2 takes a b c for B
    02:55 t #2 observed a b c
    02:55 B revision 1: 100.00% covered, 0.00% twice
    02:55 B revision 1: 100.00% covered, 0.00% twice
    02:55 A retracted: 0.00% covered, 0.00% twice
    """
}

// ## Redirections

// The telescope turns a degree a second and settles in 5 s, to expose a, at ra 90, for a minute.
// Meanwhile a revision favors b, at ra 92.
fn revise_after_turn(parked_ra: F64, revised: Int, b_rises: Int) -> Text {
  script = [
    (0, visibility("t", [("a", span(0, 300)), ("b", span(b_rises, 1000))])),
    (0, alert("A", at(0), `"a":1`)),
    (revised, alert("A", at(0), `"a":0.2,"b":0.8`, revision: 2)),
  ]

  rehearse(script, Stage {
    ras: [90.0, 92.0],
    turn_per_degree: 1s,
    settle: 5s,
    parked_ra,
    minimum_gap: 30m,
  })
}

test "a revision lets an exposure finish, however long the turn to it was" {
  expect revise_after_turn(parked_ra: 0.0, revised: 100, b_rises: 200) == """
    00:00 A revision 1: 0.00% covered, 0.00% twice
    00:00 t #1 takes a for A
    01:40 A revision 2: 0.00% covered, 0.00% twice
    02:35 t #1 observed a
    02:35 A revision 2: 20.00% covered, 0.00% twice
    03:13 t #2 takes b for A
    04:20 t #2 observed b
    04:20 A revision 2: 100.00% covered, 0.00% twice
    04:20 A revision 2: 100.00% covered, 0.00% twice
    """
}

test "an exposure is finished if there's just the time" {
  expect revise_after_turn(parked_ra: 80.0, revised: 20, b_rises: 82) == """
    00:00 A revision 1: 0.00% covered, 0.00% twice
    00:00 t #1 takes a for A
    00:20 A revision 2: 0.00% covered, 0.00% twice
    01:15 t #1 observed a
    01:15 A revision 2: 20.00% covered, 0.00% twice
    01:15 t #2 takes b for A
    02:22 t #2 observed b
    02:22 A revision 2: 100.00% covered, 0.00% twice
    02:22 A revision 2: 100.00% covered, 0.00% twice
    """
}

test "an exposure is given up if finishing it would delay the better field" {
  expect revise_after_turn(parked_ra: 80.0, revised: 20, b_rises: 81) == """
    00:00 A revision 1: 0.00% covered, 0.00% twice
    00:00 t #1 takes a for A
    00:20 A revision 2: 0.00% covered, 0.00% twice
    00:20 t #1 gives up a: the new map has a better field
    00:20 t #2 takes b for A
    02:21 t #2 observed b
    02:21 A revision 2: 80.00% covered, 0.00% twice
    02:21 t #3 takes a for A
    03:28 t #3 observed a
    03:28 A revision 2: 100.00% covered, 0.00% twice
    03:28 A revision 2: 100.00% covered, 0.00% twice
    """
}

test "a revision redirects only the telescope whose job no other alert needs" {
  script = [
    (0, visibility("t", [("a b c d", span(0, 100))])),
    (0, visibility("u", [("a b c d", span(0, 100))])),
    (0, alert("A", at(0), `"a":0.6,"b":0.4`)),
    (0, alert("B", at(0), `"a":0.01`)),
    (20, alert("A", at(0), `"a":0.05,"b":0.05,"c":0.5,"d":0.4`, revision: 2)),
  ]

  stage = Stage { telescopes: ["t", "u"], minimum_gap: 30m }
  expect rehearse(script, stage) == """
    00:00 A revision 1: 0.00% covered, 0.00% twice
    00:00 B revision 1: 0.00% covered, 0.00% twice
    00:00 t #1 takes a for A B
    00:00 u #2 takes b for A
    00:20 A revision 2: 0.00% covered, 0.00% twice
    00:20 u #2 gives up b: the new map has a better field
    00:20 u #3 takes c for A
    01:10 t #1 observed a
    01:10 A revision 2: 5.00% covered, 0.00% twice
    01:10 B revision 1: 1.00% covered, 0.00% twice
    01:30 u #3 observed c
    01:30 A revision 2: 55.00% covered, 0.00% twice
    01:30 A revision 2: 55.00% covered, 0.00% twice
    01:30 B revision 1: 1.00% covered, 0.00% twice
    """
}

// ## Retries

// Telescopes t and u both see patch a until it sets. The seed decides which exposures they miss.
fn share_one_patch(sets: Int, seed: u64) -> Text {
  script = [
    (0, visibility("t", [("a", span(0, sets))])),
    (0, visibility("u", [("a", span(0, sets))])),
    (0, alert("A", at(0), `"a":1`)),
  ]

  rehearse(script, Stage {
    telescopes: ["t", "u"],
    minimum_gap: 30m,
    clouds: 30,
    timeouts: 30,
    seed,
  })
}

test "a silent telescope doesn't cost a clouded one its retry" {
  expect share_one_patch(sets: 450, seed: 37) == """
    00:00 A revision 1: 0.00% covered, 0.00% twice
    00:00 t #1 takes a for A
    01:10 t #1 gives up a: clouded out
    01:10 u #2 takes a for A
    02:50 u #2 gives up a: no answer in time
    06:10 t #3 takes a for A
    07:20 t #3 observed a
    07:20 A revision 1: 100.00% covered, 0.00% twice
    07:20 A revision 1: 100.00% covered, 0.00% twice
    """
}

test "one silent telescope restarts the wait of another" {
  expect share_one_patch(sets: 600, seed: 35) == """
    00:00 A revision 1: 0.00% covered, 0.00% twice
    00:00 t #1 takes a for A
    01:40 t #1 gives up a: no answer in time
    01:40 u #2 takes a for A
    03:20 u #2 gives up a: no answer in time
    08:20 t #3 takes a for A
    09:30 t #3 observed a
    09:30 A revision 1: 100.00% covered, 0.00% twice
    09:30 A revision 1: 100.00% covered, 0.00% twice
    """
}

test "one clouded telescope restarts the wait of another" {
  script = [
    (0, visibility("t", [("a", span(0, 560))])),
    (0, visibility("u", [("a", span(0, 560))])),
    (0, alert("A", at(0), `"a":1`)),
  ]

  stage = Stage { telescopes: ["t", "u"], minimum_gap: 30m, clouds: 100 }
  expect rehearse(script, stage) == """
    00:00 A revision 1: 0.00% covered, 0.00% twice
    00:00 t #1 takes a for A
    01:10 t #1 gives up a: clouded out
    01:10 u #2 takes a for A
    02:20 u #2 gives up a: clouded out
    07:20 t #3 takes a for A
    08:30 t #3 gives up a: clouded out
    08:30 A revision 1: 0.00% covered, 0.00% twice
    """
}

// ## Terms

// Each job takes a minute in all.
const brisk = Stage { exposure: 50s }

test "a weight changes the order of the fields, and no reported figure" {
  script = [
    (0, visibility("t", [("a b c d", span(0, 240))])),
    (0, terms("B", `"weight":3`)),
    (0, alert("A", at(0), `"a":0.7,"b":0.3`)),
    (0, alert("B", at(0), `"b":0.2,"c":0.25,"d":0.1`)),
  ]

  expect rehearse(script, brisk) == """
    00:00 A revision 1: 0.00% covered, 0.00% twice
    00:00 B revision 1: 0.00% covered, 0.00% twice
    00:00 t #1 takes b for A B
    01:00 t #1 observed b
    01:00 A revision 1: 30.00% covered, 0.00% twice
    01:00 B revision 1: 20.00% covered, 0.00% twice
    01:00 t #2 takes c for B
    02:00 t #2 observed c
    02:00 B revision 1: 45.00% covered, 0.00% twice
    02:00 t #3 takes a for A
    03:00 t #3 observed a
    03:00 A revision 1: 100.00% covered, 0.00% twice
    03:00 t #4 takes d for B
    04:00 t #4 observed d
    04:00 B revision 1: 55.00% covered, 0.00% twice
    04:00 A revision 1: 100.00% covered, 0.00% twice
    04:00 B revision 1: 55.00% covered, 0.00% twice
    """
}

test "an alert with no terms of its own has the observatory's" {
  stage = Stage { ..brisk, default_terms: GivenTerms { weight: 3 } }
  script = [
    (0, visibility("t", [("a b", span(0, 60))])),
    (0, alert("A", at(0), `"a":0.7`)),
    (0, alert("B", at(0), `"b":0.3`)),
    (0, terms("A", `"weight":1`)),
  ]

  expect rehearse(script, stage).contains("t #1 takes b for B")
}

test "a notice keeps the default region, and a revision moves the region" {
  stage = Stage { ..brisk, minimum_gap: 100s, default_terms: GivenTerms { region: 0.5 } }
  script = [
    (0, visibility("t", [("a b c", span(0, 3000))])),
    (0, terms("A", `"weight":2`)),
    (0, alert("A", at(0), `"a":0.6,"b":0.3,"c":0.1`)),
    (165, alert("A", at(0), `"a":0.2,"b":0.1,"c":0.7`, revision: 2)),
    (900, status()),
  ]

  expect rehearse(script, stage) == """
    00:00 A revision 1: 0.00% covered, 0.00% twice
    00:00 t #1 takes a for A
    01:00 t #1 observed a
    01:00 A revision 1: 60.00% covered, 0.00% twice
    02:30 t #2 takes a(2nd) for A
    02:45 A revision 2: 20.00% covered, 0.00% twice
    02:45 t #2 gives up a: no alert needs it now
    02:45 t #3 takes c for A
    03:45 t #3 observed c
    03:45 A revision 2: 90.00% covered, 0.00% twice
    05:15 t #4 takes c(2nd) for A
    06:15 t #4 observed c
    06:15 A revision 2: 90.00% covered, 70.00% twice
    15:00 A status: 70.00% done, 0.00% to do, 0.00% out of reach, 30.00% outside the region
    15:00 A revision 2: 90.00% covered, 70.00% twice
    """
}

test "a retraction spares only the work that's within another alert's terms" {
  script = [
    (0, visibility("t", [("a", span(0, 70))])),
    (0, visibility("u", [("b", span(0, 70))])),
    (0, visibility("v", [("c", span(0, 70))])),
    (0, alert("A", at(0), `"a":0.5,"b":0.3,"c":0.2`)),
    (0, terms("B", `"region":0.5`)),
    (0, alert("B", at(0), `"a":0.6,"b":0.4`)),
    (0, terms("C", `"deadline_seconds":60`)),
    (0, alert("C", at(-600), `"c":1`)),
    (20, retraction("A")),
    (30, terms("A", `"weight":5`)),
  ]

  expect rehearse(script, Stage { ..brisk, telescopes: ["t", "u", "v"] }) == """
    00:00 A revision 1: 0.00% covered, 0.00% twice
    00:00 B revision 1: 0.00% covered, 0.00% twice
    00:00 C revision 1: 0.00% covered, 0.00% twice
    00:00 t #1 takes a for A B
    00:00 u #2 takes b for A
    00:00 v #3 takes c for A
    00:20 A retracted: 0.00% covered, 0.00% twice
    00:20 u #2 gives up b: no alert needs it now
    00:20 v #3 gives up c: no alert needs it now
    01:00 t #1 observed a
    01:00 B revision 1: 60.00% covered, 0.00% twice
    01:00 B revision 1: 60.00% covered, 0.00% twice
    01:00 C revision 1: 0.00% covered, 0.00% twice
    01:00 A retracted: 50.00% covered, 0.00% twice
    """
}

test "new terms replace the old, and a look that began by the deadline may finish" {
  script = [
    (0, visibility("t", [("a b c", span(0, 300))])),
    (0, alert("A", at(0), `"a":0.6,"b":0.4`)),
    (0, alert("B", at(0), `"b":0.1,"c":0.2`)),
    (20, terms("A", `"region":0`)),
    (30, terms("A", `"weight":100`)),
    (100, terms("A", `"deadline_seconds":95`)),
  ]

  expect rehearse(script, brisk) == """
    00:00 A revision 1: 0.00% covered, 0.00% twice
    00:00 B revision 1: 0.00% covered, 0.00% twice
    00:00 t #1 takes a for A
    00:20 t #1 gives up a: no alert needs it now
    00:20 t #2 takes c for B
    01:20 t #2 observed c
    01:20 B revision 1: 20.00% covered, 0.00% twice
    01:20 t #3 takes a for A
    02:20 t #3 observed a
    02:20 A revision 1: 60.00% covered, 0.00% twice
    02:20 t #4 takes b for B
    03:20 t #4 observed b
    03:20 A revision 1: 100.00% covered, 0.00% twice
    03:20 B revision 1: 30.00% covered, 0.00% twice
    03:20 A revision 1: 100.00% covered, 0.00% twice
    03:20 B revision 1: 30.00% covered, 0.00% twice
    """
}

test "notices other than terms ignore the fields that they don't know" {
  script = [
    (0, terms("A", `"region":0.5`)),
    (0, feed.adding(`"source":"survey"`, alert("A", at(0), `"a":0.6,"b":0.4`))),
    (100, feed.adding(`"id":7,"telescope":"t"`, observed("a", span(10, 70)))),
    (100, feed.adding(`"note":"dusk"`, status())),
  ]

  expect rehearse(script, brisk) == """
    00:00 A revision 1: 0.00% covered, 0.00% twice
    01:40 A revision 1: 60.00% covered, 0.00% twice
    01:40 A status: 0.00% done, 0.00% to do, 60.00% out of reach, 40.00% outside the region
    01:40 A revision 1: 60.00% covered, 0.00% twice
    """
}

// ## Status

test "a search ends with its region, which equal patches enter together" {
  script = [
    (0, visibility("t", [("a b c d e f g", span(0, 3000))])),
    (0, terms("A", `"region":0.6`)),
    (0, alert("A", at(0), `"a":0.5,"b":0.2,"c":0.2,"d":0.1`)),
    (0, status()),
    (900, terms("B", `"region":0.8`)),
    (900, alert("B", at(900), `"e":0.7,"f":0.1,"g":0.05`)),
    (1800, status()),
  ]

  expect rehearse(script, Stage { ..brisk, minimum_gap: 1m }) == """
    00:00 A revision 1: 0.00% covered, 0.00% twice
    00:00 A status: 0.00% done, 90.00% to do, 0.00% out of reach, 10.00% outside the region
    00:00 t #1 takes a for A
    01:00 t #1 observed a
    01:00 A revision 1: 50.00% covered, 0.00% twice
    01:50 t #2 takes a(2nd) for A
    02:50 t #2 observed a
    02:50 A revision 1: 50.00% covered, 50.00% twice
    02:50 t #3 takes b for A
    03:50 t #3 observed b
    03:50 A revision 1: 70.00% covered, 50.00% twice
    03:50 t #4 takes c for A
    04:50 t #4 observed c
    04:50 A revision 1: 90.00% covered, 50.00% twice
    04:50 t #5 takes b(2nd) for A
    05:50 t #5 observed b
    05:50 A revision 1: 90.00% covered, 70.00% twice
    05:50 t #6 takes c(2nd) for A
    06:50 t #6 observed c
    06:50 A revision 1: 90.00% covered, 90.00% twice
    15:00 B revision 1: 0.00% covered, 0.00% twice
    15:00 t #7 takes e for B
    16:00 t #7 observed e
    16:00 B revision 1: 70.00% covered, 0.00% twice
    16:50 t #8 takes e(2nd) for B
    17:50 t #8 observed e
    17:50 B revision 1: 70.00% covered, 70.00% twice
    17:50 t #9 takes f for B
    18:50 t #9 observed f
    18:50 B revision 1: 80.00% covered, 70.00% twice
    19:40 t #10 takes f(2nd) for B
    20:40 t #10 observed f
    20:40 B revision 1: 80.00% covered, 80.00% twice
    30:00 A status: 90.00% done, 0.00% to do, 0.00% out of reach, 10.00% outside the region
    30:00 B status: 80.00% done, 0.00% to do, 0.00% out of reach, 5.00% outside the region
    30:00 A revision 1: 90.00% covered, 90.00% twice
    30:00 B revision 1: 80.00% covered, 80.00% twice
    """
}

test "a deadline puts patches out of reach, and a later one reopens the search" {
  script = [
    (0, visibility("t", [("a b c", span(0, 3000))])),
    (0, terms("A", `"deadline_seconds":100`)),
    (0, alert("A", at(-30), `"a":0.5,"b":0.3,"c":0.2`)),
    (90, status()),
    (300, terms("A", `"deadline_seconds":700`)),
    (300, status()),
  ]

  expect rehearse(script, brisk) == """
    00:00 A revision 1: 0.00% covered, 0.00% twice
    00:00 t #1 takes a for A
    01:00 t #1 observed a
    01:00 A revision 1: 50.00% covered, 0.00% twice
    01:00 t #2 takes b for A
    01:30 A status: 0.00% done, 30.00% to do, 70.00% out of reach, 0.00% outside the region
    02:00 t #2 observed b
    02:00 A revision 1: 80.00% covered, 0.00% twice
    05:00 A status: 0.00% done, 70.00% to do, 30.00% out of reach, 0.00% outside the region
    05:00 t #3 takes c for A
    06:00 t #3 observed c
    06:00 A revision 1: 100.00% covered, 0.00% twice
    10:50 t #4 takes a(2nd) for A
    11:50 t #4 observed a
    11:50 A revision 1: 100.00% covered, 50.00% twice
    11:50 A revision 1: 100.00% covered, 50.00% twice
    """
}

test "an alert that's past its deadline still counts looks, and can be reopened" {
  stage = Stage { ..brisk, minimum_gap: 30m, default_terms: GivenTerms { deadline: 24h } }
  script = [
    (0, visibility("t", [("a b", span(0, 600))])),
    (0, alert("OLD", at(-172_800), `"a":0.7,"b":0.3`)),
    (0, alert("NEW", at(0), `"a":1`)),
    (100, status()),
    (200, terms("OLD", `"deadline_seconds":259200`)),
  ]

  expect rehearse(script, stage) == """
    00:00 OLD revision 1: 0.00% covered, 0.00% twice
    00:00 NEW revision 1: 0.00% covered, 0.00% twice
    00:00 t #1 takes a for NEW
    01:00 t #1 observed a
    01:00 OLD revision 1: 70.00% covered, 0.00% twice
    01:00 NEW revision 1: 100.00% covered, 0.00% twice
    01:40 NEW status: 0.00% done, 0.00% to do, 100.00% out of reach, 0.00% outside the region
    01:40 OLD status: 0.00% done, 0.00% to do, 100.00% out of reach, 0.00% outside the region
    03:20 t #2 takes b for OLD
    04:20 t #2 observed b
    04:20 OLD revision 1: 100.00% covered, 0.00% twice
    04:20 NEW revision 1: 100.00% covered, 0.00% twice
    04:20 OLD revision 1: 100.00% covered, 0.00% twice
    """
}

test "a status in JSON names the patches that are out of reach, and skips a retracted alert" {
  script = [
    (
      0,
      visibility("t", [
        ("b", span(0, 49)),
        ("c", span(0, 640)),
        ("d", span(1000, 1050)),
        ("e", span(2000, 3000)),
      ]),
    ),
    (0, terms("A", `"region":0.9,"deadline_seconds":2000`)),
    (0, observed("a", span(-900, -850))),
    (0, observed("a", span(-200, -150))),
    (0, observed("c", span(-50, 0))),
    (0, alert("A", at(-1000), `"a":0.3,"b":0.1,"c":0.25,"d":0.2,"e":0.125,"f":0.025`)),
    (0, status()),
    (1, retraction("A")),
    (2, status()),
  ]

  expect rehearse(script, brisk, style: :json)
    == [
      `{"type":"coverage","at":"00:00","alert":"A","revision":1,"retracted":false,"covered":0.55,"covered_twice":0.3}`,
      `{"type":"status","at":"00:00","alert":"A","done":0.3,"to_do":0.2,"out_of_reach":0.475,"outside_region":0.025,"unreachable_patches":["b","c","e"]}`,
      `{"type":"coverage","at":"00:01","alert":"A","revision":1,"retracted":true,"covered":0.55,"covered_twice":0.3}`,
      `{"type":"coverage","at":"00:02","alert":"A","revision":1,"retracted":true,"covered":0.55,"covered_twice":0.3}`,
    ].join("\n")
}

// ## Rejections

test "a rejected first look is made again, and the gap runs from the new one" {
  script = [
    (0, visibility("t", [("a b", span(0, 3600))])),
    (0, alert("A", at(0), `"a":0.6,"b":0.4`)),
    (300, rejected("a", at(10))),
  ]

  expect rehearse(script) == """
    00:00 A revision 1: 0.00% covered, 0.00% twice
    00:00 t #1 takes a for A
    01:10 t #1 observed a
    01:10 A revision 1: 60.00% covered, 0.00% twice
    01:10 t #2 takes b for A
    02:20 t #2 observed b
    02:20 A revision 1: 100.00% covered, 0.00% twice
    05:00 rejected a from 00:10
    05:00 A revision 1: 40.00% covered, 0.00% twice
    05:00 t #3 takes a for A
    06:10 t #3 observed a
    06:10 A revision 1: 100.00% covered, 0.00% twice
    12:10 t #4 takes b(2nd) for A
    13:20 t #4 observed b
    13:20 A revision 1: 100.00% covered, 40.00% twice
    16:00 t #5 takes a(2nd) for A
    17:10 t #5 observed a
    17:10 A revision 1: 100.00% covered, 100.00% twice
    17:10 A revision 1: 100.00% covered, 100.00% twice
    """
}

test "a rejection in JSON names the patches that lost a look, once each and in order" {
  script = [
    (0, visibility("t", [("a b c", span(0, 480))])),
    (0, alert("A", at(0), `"a":0.4,"b":0.3,"c":0.2,"d":0.1`)),
    (180, rejected("c d a c", at(10))),
    (360, rejected("d", at(10))),
  ]

  expect rehearse(script, Stage { field_degrees: 4.0 }, style: :json)
    == [
      `{"type":"coverage","at":"00:00","alert":"A","revision":1,"retracted":false,"covered":0,"covered_twice":0}`,
      `{"type":"assigned","at":"00:00","id":1,"telescope":"t","ra":1,"dec":0,"start":"00:10","end":"01:10","patches":["a","b","c"],"second_looks":[],"alerts":["A"]}`,
      `{"type":"observed","at":"01:10","id":1,"telescope":"t","patches":["a","b","c"],"start":"00:10","end":"01:10"}`,
      `{"type":"coverage","at":"01:10","alert":"A","revision":1,"retracted":false,"covered":0.9,"covered_twice":0}`,
      `{"type":"rejected","at":"03:00","patches":["a","c"],"start":"00:10"}`,
      `{"type":"coverage","at":"03:00","alert":"A","revision":1,"retracted":false,"covered":0.3,"covered_twice":0}`,
      `{"type":"assigned","at":"03:00","id":2,"telescope":"t","ra":1,"dec":0,"start":"03:10","end":"04:10","patches":["a","c"],"second_looks":[],"alerts":["A"]}`,
      `{"type":"observed","at":"04:10","id":2,"telescope":"t","patches":["a","c"],"start":"03:10","end":"04:10"}`,
      `{"type":"coverage","at":"04:10","alert":"A","revision":1,"retracted":false,"covered":0.9,"covered_twice":0}`,
      `{"type":"rejected","at":"06:00","patches":[],"start":"00:10"}`,
      `{"type":"coverage","at":"06:00","alert":"A","revision":1,"retracted":false,"covered":0.9,"covered_twice":0}`,
    ].join("\n")
}

test "a rejected second look is made again at once" {
  script = [
    (0, visibility("t", [("a", span(0, 3600))])),
    (0, alert("A", at(0), `"a":1`)),
    (1200, rejected("a", at(670))),
  ]

  expect rehearse(script) == """
    00:00 A revision 1: 0.00% covered, 0.00% twice
    00:00 t #1 takes a for A
    01:10 t #1 observed a
    01:10 A revision 1: 100.00% covered, 0.00% twice
    11:00 t #2 takes a(2nd) for A
    12:10 t #2 observed a
    12:10 A revision 1: 100.00% covered, 100.00% twice
    20:00 rejected a from 11:10
    20:00 A revision 1: 100.00% covered, 0.00% twice
    20:00 t #3 takes a(2nd) for A
    21:10 t #3 observed a
    21:10 A revision 1: 100.00% covered, 100.00% twice
    21:10 A revision 1: 100.00% covered, 100.00% twice
    """
}

test "only a recorded look with just that start is rejected, and only once" {
  script = [
    (0, visibility("t", [("a", span(0, 300))])),
    (0, alert("A", at(0), `"a":1`)),
    (30, rejected("a", at(10))),
    (120, rejected("a", at(10) + 1ms)),
    (360, rejected("a", at(10))),
    (420, rejected("a", at(10))),
  ]

  expect rehearse(script) == """
    00:00 A revision 1: 0.00% covered, 0.00% twice
    00:00 t #1 takes a for A
    00:30 no look to reject from 00:10
    01:10 t #1 observed a
    01:10 A revision 1: 100.00% covered, 0.00% twice
    02:00 no look to reject from 00:10.001Z
    06:00 rejected a from 00:10
    06:00 A revision 1: 0.00% covered, 0.00% twice
    07:00 no look to reject from 00:10
    07:00 A revision 1: 0.00% covered, 0.00% twice
    """
}

test "looks from elsewhere are rejected for every alert, and an observed notice undoes that" {
  script = [
    (0, alert("A", at(-3600), `"a":0.7,"b":0.3`)),
    (0, alert("B", at(-3600), `"a":0.2`)),
    (0, alert("C", at(-3600), `"b":1`)),
    (0, alert("D", at(-3600), `"a":0.5`)),
    (0, retraction("D")),
    (60, observed("a b", span(-1800, -1740))),
    (120, observed("a", span(-1800, -1680))),
    (180, rejected("a", at(-1800))),
    (240, report()),
    (300, observed("a", span(-1800, -1740))),
  ]

  expect rehearse(script) == """
    00:00 A revision 1: 0.00% covered, 0.00% twice
    00:00 B revision 1: 0.00% covered, 0.00% twice
    00:00 C revision 1: 0.00% covered, 0.00% twice
    00:00 D revision 1: 0.00% covered, 0.00% twice
    00:00 D retracted: 0.00% covered, 0.00% twice
    01:00 A revision 1: 100.00% covered, 0.00% twice
    01:00 B revision 1: 20.00% covered, 0.00% twice
    01:00 C revision 1: 100.00% covered, 0.00% twice
    02:00 A revision 1: 100.00% covered, 0.00% twice
    02:00 B revision 1: 20.00% covered, 0.00% twice
    03:00 rejected a from 1969-12-31T23:30:00
    03:00 A revision 1: 30.00% covered, 0.00% twice
    03:00 B revision 1: 0.00% covered, 0.00% twice
    04:00 A revision 1: 30.00% covered, 0.00% twice
    04:00 B revision 1: 0.00% covered, 0.00% twice
    04:00 C revision 1: 100.00% covered, 0.00% twice
    04:00 D retracted: 0.00% covered, 0.00% twice
    05:00 A revision 1: 100.00% covered, 0.00% twice
    05:00 B revision 1: 20.00% covered, 0.00% twice
    05:00 A revision 1: 100.00% covered, 0.00% twice
    05:00 B revision 1: 20.00% covered, 0.00% twice
    05:00 C revision 1: 100.00% covered, 0.00% twice
    05:00 D retracted: 50.00% covered, 0.00% twice
    """
}

test "a look that's rejected after the deadline isn't made again" {
  script = [
    (0, visibility("t", [("a b", span(0, 3600))])),
    (0, terms("A", `"deadline_seconds":240`)),
    (0, alert("A", at(0), `"a":0.6,"b":0.4`)),
    (300, rejected("b", at(80))),
    (300, status()),
  ]

  expect rehearse(script) == """
    00:00 A revision 1: 0.00% covered, 0.00% twice
    00:00 t #1 takes a for A
    01:10 t #1 observed a
    01:10 A revision 1: 60.00% covered, 0.00% twice
    01:10 t #2 takes b for A
    02:20 t #2 observed b
    02:20 A revision 1: 100.00% covered, 0.00% twice
    05:00 rejected b from 01:20
    05:00 A revision 1: 60.00% covered, 0.00% twice
    05:00 A status: 0.00% done, 0.00% to do, 100.00% out of reach, 0.00% outside the region
    05:00 A revision 1: 60.00% covered, 0.00% twice
    """
}

test "a job that loses its first looks goes on, and is no second look where it's too soon" {
  script = [
    (0, visibility("t", [("a b", span(0, 1500))])),
    (0, alert("A", at(0), `"a":0.6,"b":0.4`)),
    (400, observed("a", span(280, 340))),
    (700, rejected("a b", at(10))),
  ]

  stage = Stage { field_degrees: 4.0 }
  expect rehearse(script, stage) == """
    00:00 A revision 1: 0.00% covered, 0.00% twice
    00:00 t #1 takes a b for A
    01:10 t #1 observed a b
    01:10 A revision 1: 100.00% covered, 0.00% twice
    06:40 A revision 1: 100.00% covered, 0.00% twice
    11:00 t #2 takes a(2nd) b(2nd) for A
    11:40 rejected a b from 00:10
    11:40 A revision 1: 60.00% covered, 0.00% twice
    12:10 t #2 observed a b
    12:10 A revision 1: 100.00% covered, 0.00% twice
    15:30 t #3 takes a(2nd) for A
    16:40 t #3 observed a
    16:40 A revision 1: 100.00% covered, 60.00% twice
    22:00 t #4 takes b(2nd) for A
    23:10 t #4 observed b
    23:10 A revision 1: 100.00% covered, 100.00% twice
    23:10 A revision 1: 100.00% covered, 100.00% twice
    """
}

// ## Restarts

test "with visibility last, a restart keeps retracted alerts and starts no wrong job" {
  script = [
    (600, observed("a", span(10, 70))),
    (601, observed("c", span(80, 140))),
    (602, rejected("c", at(80))),
    (603, alert("A", at(0), `"a":0.6,"b":0.4`)),
    (604, alert("B", at(0), `"b":0.1,"c":0.9`)),
    (605, terms("B", `"region":0.5`)),
    (606, retraction("A")),
    (607, visibility("t", [("a b c", span(0, 900))])),
  ]

  stage = Stage { minimum_gap: 30m }
  expect rehearse(script, stage) == """
    10:02 rejected c from 01:20
    10:03 A revision 1: 60.00% covered, 0.00% twice
    10:04 B revision 1: 0.00% covered, 0.00% twice
    10:06 A retracted: 60.00% covered, 0.00% twice
    10:07 t #1 takes c for B
    11:17 t #1 observed c
    11:17 B revision 1: 90.00% covered, 0.00% twice
    11:17 B revision 1: 90.00% covered, 0.00% twice
    11:17 A retracted: 60.00% covered, 0.00% twice
    """
}
