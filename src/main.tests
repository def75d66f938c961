// These tests run the real main on a simulated machine.
import server/scenarios {
  CommandResult, FakeResponse, HostProcess, PeerRequest, Peers, peer_address, run_command, set_peer,
  start_command, wait, write_file,
}
import unix
import ./domes { Conduct, Domes }
import ./events { Assignment }
import ./feed
import ./looks { Span }

const site_file: Str = embed "../example/observatory.json"
const night_file: Str = embed "../example/night.jsonl"
const night_output: Str = embed "../example/night.txt"

// The example night, and the simulated machine's clock, begin at 2027-03-01T09:00:00Z.
const dusk = Moment.from_seconds(1_803_891_600)

fn after_dusk(start: Duration, end: Duration) -> Span {
  Span { start: dusk + start, end: dusk + end }
}

fn example_notices(words: Str) -> List<Text> {
  night_file.lines().filter(line => line.contains(words)).map(line => "{line}")
}

const windows = example_notices(`"type":"visibility"`)
const first_map = example_notices(`"id":"S270301a","revision":1`)[0]
const revised_map = example_notices(`"id":"S270301a","revision":2`)[0]
const false_alarm = example_notices(`"id":"S270301b","revision":1`)[0]
const retraction = example_notices(`"type":"retraction"`)[0]

// All that the search needs to begin.
const opening = windows + [first_map]

fn as_input(notices: [Text]) -> Text { notices.map(line => "{line}\n").join("") }

fn with_example(scene: fn()) {
  scenarios.run(main, autostart: false, files: [("site", site_file), ("night", night_file)], scene)
}

test "the example night plays as written" with scenarios {
  with_example(() => {
    expect run_command("rehearse site night") == CommandResult { stdout: night_output }
  })
}

test "bad weather delays the search, and only a night of it prevents it" with scenarios {
  with_example(() => {
    patchy = run_command("rehearse site night --clouds 30 --timeouts 30").stdout
    expect patchy.contains("clouded out") and patchy.contains("no answer in time")
    expect patchy.contains("revision 2: 100.00% covered, 100.00% twice")

    overcast = run_command("rehearse site night --clouds 100")
    expect overcast.exit_code == 0
    expect overcast.stdout.count("% covered") == overcast.stdout.count(" 0.00% covered")
  })
}

test "each kind of weather follows its own option, and the seed" with scenarios {
  with_example(() => {
    for seed in 0..30 {
      expect run_command("rehearse site night --seed {seed}").stdout == night_output
    }

    expect not run_command("rehearse site night --clouds 50").stdout.contains("no answer in time")
    expect not run_command("rehearse site night --timeouts 50").stdout.contains("clouded out")
    nights =
      [7, 7, 8].map(seed => run_command("rehearse site night --clouds 50 --seed {seed}").stdout)
    expect nights[0] == nights[1] and nights[0] != nights[2]
  })
}

test "a script plays in the order of its times, and stale notices change nothing" with scenarios {
  with_example(() => {
    write_file("jumbled", as_input([retraction, revised_map, false_alarm, ""] + opening))
    expect run_command("rehearse site jumbled").stdout == night_output

    repeats = [
      first_map.replace("09:00:00Z", "09:03:30Z"),
      false_alarm.replace("09:02:00Z", "09:03:30Z"),
    ]
    write_file("repeats", night_file + as_input(repeats))
    ignored = "2027-03-01T09:03:30.000Z S270301a revision 1 is ignored: it isn't newer\n"
      + "2027-03-01T09:03:30.000Z S270301b revision 1 is ignored: the alert is retracted\n"
    output = run_command("rehearse site repeats").stdout
    expect output.contains(ignored) and output.replace(ignored, "") == night_output
  })
}

test "bad input stops a rehearsal before it starts" with scenarios {
  with_example(() => {
    write_file("typo", night_file.replace(`"c1":0.6`, `"c2":0.6`))
    expect run_command("rehearse site typo")
      == CommandResult { exit_code: 2, stderr: "skysearch: line 5: no patch is named c2\n" }

    write_file("twins", site_file.replace(`"quick"`, `"wide"`))
    expect run_command("rehearse twins night")
      == CommandResult { exit_code: 2, stderr: "skysearch: two telescopes are named wide\n" }
    expect run_command("rehearse missing night").exit_code == 2
    expect run_command("rehearse site missing").exit_code == 2
    expect run_command("rehearse site night --clouds 60 --timeouts 41").exit_code == 2
  })
}

test "a rejection of an unknown patch stops a rehearsal" with scenarios {
  with_example(() => {
    rejection = feed.arriving(dusk + 5m, feed.rejected("a1 zz9", dusk + 10s))
    write_file("typo", night_file + rejection)
    expect run_command("rehearse site typo")
      == CommandResult { exit_code: 2, stderr: "skysearch: line 7: no patch is named zz9\n" }
  })
}

test "a look that ends just after its notice arrives stops a rehearsal" with scenarios {
  with_example(() => {
    write_file("early", as_input([
      feed.arriving(dusk, feed.alert("A", dusk, `"a1":1`)),
      feed.arriving(dusk + 1m, feed.observed("a1", after_dusk(0s, 1m + each(1us, 500ms)))),
    ]))
    expect run_command("rehearse site early")
      == CommandResult { exit_code: 2, stderr: "skysearch: line 2: that look hasn't ended yet\n" }
  })
}

test "a bad term stops a rehearsal, whether it's in the script or the observatory" with scenarios {
  with_example(() => {
    terms = feed.arriving(dusk, feed.terms("A", `"weight":101`))
    write_file("heavy", night_file + terms)
    expect run_command("rehearse site heavy") == CommandResult {
      exit_code: 2,
      stderr: "skysearch: line 7: \"weight\": must be a whole number, from 1 to 100\n",
    }

    write_file("site", `{"default_terms":{"weight":0},` + site_file[1..])
    expect run_command("rehearse site night") == CommandResult {
      exit_code: 2,
      stderr: "skysearch: \"site\":1: weight: must be a whole number, from 1 to 100\n",
    }
  })
}

const misspelled_terms = feed.arriving(dusk + 5s, feed.terms("S270301a", `"deadline":60`))

test "a misspelled term stops a rehearsal" with scenarios {
  with_example(() => {
    write_file("typo", night_file + misspelled_terms)
    expect run_command("rehearse site typo") == CommandResult {
      exit_code: 2,
      stderr: "skysearch: line 7: a terms notice has no field named \"deadline\"\n",
    }
  })
}

// ## The live worker

with Peers = Domes.new()

fn with_telescopes(scene: fn()) {
  var site: Text = site_file
  for name in ["wide", "quick"] {
    site = site.replace("http://127.0.0.1:8701/{name}", "{peer_address(name)}/{name}")
  }

  scenarios.run(main, autostart: false, files: [("site", site)], scene)
}

fn send(process: HostProcess, notices: [Text]) { process.type_text(as_input(notices)) }

fn start_search() -> HostProcess {
  process = start_command("run site")
  send(process, opening)
  wait(1s)
  process
}

fn assigned() -> List<Text> { Peers.jobs().map(job => job.patches.join(" ")).sorted() }

const finished = "S270301a revision 1: 100.00% covered, 100.00% twice\n"

test "both telescopes work at once, and notices reach them in mid-exposure" with scenarios {
  with_telescopes(() => {
    process = start_search()
    expect assigned() == ["a1", "a2 a3 a4"]
    wait(79s)
    send(process, [revised_map])
    wait(40s)
    expect Peers.canceled == ["a2 a3 a4"] and assigned().has("b1 b2 b3")
    send(process, [false_alarm])
    wait(60s)
    send(process, [retraction])
    process.close_input()
    expect process.wait_for_exit(1h) == 0 and process.stderr() == ""
    expect Peers.canceled == ["a2 a3 a4", "c1"]
    expect process.stdout().contains("S270301a revision 2: 100.00% covered, 100.00% twice")
  })
}

test "a broken telescope's patches go to the other one" with scenarios {
  with_telescopes(() => {
    set_peer("quick", each(:stall, :down, :drop, :status(500)))
    night = start_search()
    night.close_input()
    expect night.wait_for_exit(3h) == 0
    expect night.stdout().contains("gives up a1") and night.stdout().ends_with(finished)
    expect not night.stdout()
      .lines()
      .any(line => line.contains("quick") and line.contains("observed"))
  })
}

test "a silent telescope delays neither the notices nor the other one" with scenarios {
  with_telescopes(() => {
    set_peer("quick", :stall)
    process = start_search()
    expect assigned() == ["a2 a3 a4"]
    wait(79s)

    // The revision cancels both jobs, and quick never confirms that.
    send(process, [revised_map])
    wait(100ms)
    expect Peers.canceled == ["a2 a3 a4"] and assigned() == ["a2 a3 a4", "b1 b2 b3"]
    send(process, [false_alarm])
    wait(100ms)
    expect process.stdout().contains("S270301b revision 1")
  })
}

test "a crowd of broken telescopes doesn't hold up the one that's listed last" with scenarios {
  crowd = 100
  with_telescopes(() => {
    set_peer("quick", each(:stall, :down, :status(500)))
    write_file("site", crowded_site(crowd))
    process = start_command("run site", piped_input: crowded_notices(crowd))
    wait(1s)
    expect Peers.jobs().size == 1 and process.stdout().count(" takes ") == crowd + 1
    wait(61s)
    expect process.stdout().count(" observed ") == 1
  })
}

// Each telescope can see one patch. All but the last, "wide", are at quick's address.
fn crowded_site(crowd: Size) -> Text {
  telescopes = List.filled_by(crowd + 1, i => {
    (name, peer) = if i < crowd { ("t{i}", "quick") } else { ("wide", "wide") }
    `{"name":"`
      + name
      + `","url":"`
      + "{peer_address(peer)}/{name}"
      + `","field_degrees":1,"exposure_seconds":60,"turn_seconds_per_degree":0,"settle_seconds":1,`
      + `"parked_at":{"ra":0,"dec":0}}`
  })

  patches = List.filled_by(crowd + 1, i => `{"name":` + "\"p{i}\",\"ra\":{i}" + `,"dec":0}`)
  `{"minimum_gap_seconds":1800,"patch_degrees":1,"telescopes":[`
    + telescopes.join(",")
    + `],"patches":[`
    + patches.join(",")
    + "]}"
}

fn crowded_notices(crowd: Size) -> Text {
  sights = List.filled_by(crowd + 1, i => {
    feed.visibility(if i < crowd { "t{i}" } else { "wide" }, [("p{i}", after_dusk(0s, 3h))])
  })

  map = List.filled_by(crowd + 1, i => "\"p{i}\":0.001").join(",")
  as_input(sights + [feed.alert("S1", dusk, map)])
}

test "an exposure waits for its window to the microsecond, and is called off if that shrinks"
    with scenarios {
  with_telescopes(() => {
    process = start_command("run site")
    opens = 10m + 900us
    send(process, [
      feed.visibility("quick", [("a1", after_dusk(opens, 3h))]),
      feed.alert("S1", dusk, `"a1":1`),
    ])
    wait(10m)
    [job] = Peers.jobs() else panic("a1 is assigned once")
    expect opens <= job.start - dusk < opens + 100ms
    send(process, [feed.visibility("quick", [("a1", after_dusk(10m, opens + 1m - 1us))])])
    process.close_input()
    expect process.wait_for_exit(1s) == 0 and Peers.canceled == ["a1"]
  })
}

// A window for a1 that begins this long after its notice is sent.
fn refresh_line(ahead: Duration) -> Text {
  feed.visibility("quick", [("a1", Span { start: Clock.now() + ahead, end: dusk + 3h })])
}

test "a live feed may begin its windows now, to the microsecond, but no later" with scenarios {
  (ahead, canceled): (Duration, List<Text>) = each((0s, []), (100ms, ["a1"]))
  with_telescopes(() => {
    process = start_command("run site")
    send(process, [refresh_line(0s), feed.alert("S1", dusk, `"a1":1`)])
    wait(1s)
    [job] = Peers.jobs() else panic("a1 is assigned once")
    wait(job.start - Clock.now() + 30.0005s)
    send(process, [refresh_line(ahead)])
    wait(31s)
    expect Peers.canceled == canceled
    expect process.stdout().contains("100.00% covered") == canceled.is_empty()
  })
}

test "a window that only just fits is caught, though timers fire late" with scenarios {
  with_telescopes(() => {
    input = as_input([
      feed.visibility("quick", [("a1", after_dusk(10m + 500us, 11m + 500us))]),
      feed.alert("S1", dusk, `"a1":1`),
    ])
    process = start_command("run site", piped_input: input)
    expect process.wait_for_exit(1h) == 0
    expect process.stdout().ends_with("S1 revision 1: 100.00% covered, 0.00% twice\n")
  })
}

type Micros = Int where 0 <= it < 500_000

test "a live run uses every window that has room for an exposure" (opens: Micros, spare: Micros)
    with scenarios {
  start = 10m + 1us * opens
  input = as_input([
    feed.visibility("quick", [("a1", after_dusk(start, start + 1m + 1us * spare))]),
    feed.visibility("wide", [("b1", after_dusk(start, start + 2m + 1us * spare))]),
    feed.alert("S1", dusk, `"a1":0.5,"b1":0.5`),
  ])
  with_telescopes(() => simulate(only: [], () => {
    process = start_command("run site", piped_input: input)
    expect process.wait_for_exit(1h) == 0
    expect process.stdout().ends_with("S1 revision 1: 100.00% covered, 0.00% twice\n")
  }))
}

test "the search finishes though both telescopes are unreliable" with scenarios {
  with_telescopes(() => {
    for name in ["wide", "quick"] { set_peer(name, :flaky(30)) }
    simulate(only: [], () => {
      night = start_search()
      night.close_input()
      expect night.wait_for_exit(3h) == 0 and night.stdout().ends_with(finished)
    })
  })
}

test "a signal calls off the exposures, and prints the report" with scenarios {
  (signal, exit_code): (unix.SignalKind, Int) = each((:hup, 129), (:int, 130), (:term, 143))
  with_telescopes(() => {
    process = start_search()
    process.signal(signal)
    expect process.wait_for_exit(5s) == exit_code and process.stderr() == ""
    expect Peers.canceled.sorted() == ["a1", "a2 a3 a4"]
    expect process.stdout().ends_with("revision 1: 0.00% covered, 0.00% twice\n")
  })
}

test "live terms call off an exposure at once, and a deadline lets the worker stop" with scenarios {
  with_telescopes(() => {
    process = start_search()
    send(process, [feed.terms("S270301a", `"region":0.5,"deadline_seconds":1200`)])
    wait(100ms)
    expect Peers.canceled == ["a1"]
    process.close_input()
    expect process.wait_for_exit(3m) == 0 and process.stderr() == ""
    expect process.stdout().ends_with("S270301a revision 1: 60.00% covered, 0.00% twice\n")
  })
}

test "a live status is of the moment that it's asked for, and disturbs no exposure" with scenarios {
  with_telescopes(() => {
    process = start_command("run site")
    send(process, [
      feed.visibility("quick", [("a1 a2", after_dusk(0s, 90s))]),
      feed.alert("S1", dusk, `"a1":0.7,"a2":0.3`),
    ])
    for _ in 0..2 {
      wait(20s)
      send(process, [feed.status()])
    }

    process.close_input()
    expect process.wait_for_exit(1m) == 0 and Peers.canceled.is_empty()
    expect process.stdout().lines().filter_map(line => line.cut_text("S1 status: ").1) == [
      "0.00% done, 100.00% to do, 0.00% out of reach, 0.00% outside the region",
      "0.00% done, 70.00% to do, 30.00% out of reach, 0.00% outside the region",
    ]
  })
}

fn rejection_of(job: Assignment) -> Text { feed.rejected(job.patches.join(" "), job.start) }

test "a live rejection has the look made again at once, while the other telescope works on"
    with scenarios {
  with_telescopes(() => simulate(only: [], () => {
    process = start_command("run site")
    send(process, [
      feed.visibility("quick", [("a1", after_dusk(10m + 900us, 3h))]),
      feed.visibility("wide", [("b1", after_dusk(10m, 3h))]),
      feed.alert("S1", dusk, `"a1":0.7,"b1":0.3`),
    ])
    wait(11.5m)
    blurred = Peers.jobs().first_where(job => job.patches == ["a1"]) else panic("a1 was assigned")
    send(process, [rejection_of(blurred)])
    wait(5s)
    expect process.stdout().contains("rejected a1 from {blurred.start}\n")
    expect assigned() == ["a1", "a1", "b1"]
    process.close_input()
    expect process.wait_for_exit(1h) == 0 and Peers.canceled.is_empty()
    expect assigned() == ["a1", "a1", "a1", "b1", "b1"]
    expect process.stdout().ends_with("S1 revision 1: 100.00% covered, 100.00% twice\n")
  }))
}

test "losing the output calls off the exposures too" with scenarios {
  with_telescopes(() => {
    process = start_search()
    process.close_output()
    send(process, [feed.report()])
    expect process.wait_for_exit(5s) == 3
    expect Peers.canceled.sorted() == ["a1", "a2 a3 a4"]
  })
}

test "a cancellation that isn't confirmed is logged, however the worker stops" with scenarios {
  (loses_output, exit_code) = each((false, 143), (true, 3))
  Peers.confirms_cancellations = false
  with_telescopes(() => {
    process = start_search()
    if loses_output {
      process.close_output()
      send(process, [feed.report()])
    } else {
      process.signal(:term)
    }

    expect process.wait_for_exit(5s) == exit_code
    expect process.stderr().count("didn't confirm") == 2
  })
}

test "a bad line is reported, and the night goes on" with scenarios {
  with_telescopes(() => {
    process = start_search()
    send(process, ["", revised_map.replace("b3", "b4")])
    process.close_input()
    expect process.wait_for_exit(3h) == 1 and process.stdout().ends_with(finished)
    expect process.stderr().starts_with("skysearch: line 5: no patch is named b4\n")
  })
}

test "a misspelled term is reported, and the alert keeps its terms" with scenarios {
  with_telescopes(() => {
    process = start_command("run site")
    send(process, [feed.terms("S270301a", `"region":0.5`)] + opening)
    wait(5s)
    send(process, [misspelled_terms])
    process.close_input()
    expect process.wait_for_exit(3h) == 1 and Peers.canceled.is_empty()
    expect process.stderr()
      .starts_with("skysearch: line 5: a terms notice has no field named \"deadline\"\n")
    expect process.stdout().ends_with("S270301a revision 1: 60.00% covered, 60.00% twice\n")
  })
}

test "a look that hasn't ended yet isn't counted" with scenarios {
  with_telescopes(() => {
    input = as_input([feed.alert("S1", dusk, `"a1":1`), feed.observed("a1", after_dusk(0s, 1s))])
    result = run_command("run site", input: input.trim_end())  // The last line needs no break.
    expect result.exit_code == 1 and result.stderr.contains("line 2: that look hasn't ended yet")
    expect result.stdout.ends_with("S1 revision 1: 0.00% covered, 0.00% twice\n")
  })
}

// The lines of a run's JSON output that a new run has to be sent.
fn history(process: HostProcess) -> List<Text> {
  process.stdout()
    .lines()
    .filter(line => line.contains(`"type":"observed"`) or line.contains(`"type":"rejected"`))
    .map(line => "{line}")
}

test "a new run carries on from the looks that a killed one printed" with scenarios {
  with_telescopes(() => {
    first = start_command("--json run site", piped_input: as_input(opening))
    wait(15m)
    first.signal(:kill)
    before = Peers.jobs().size

    second = start_command("run site", piped_input: as_input(history(first) + opening))
    expect second.wait_for_exit(1h) == 0 and second.stdout().ends_with(finished)
    expect Peers.jobs()[before..].all(job => job.second_looks == job.patches)
  })
}

test "a look stays rejected in a new run that's sent the printed lines in order" with scenarios {
  with_telescopes(() => {
    alert = feed.alert("S1", dusk, `"a1":0.7,"b1":0.3`)
    first = start_command("--json run site")
    send(first, [
      feed.visibility("quick", [("a1", after_dusk(10m + 900us, 11.5m))]),
      feed.visibility("wide", [("b1", after_dusk(10m, 12.5m))]),
      alert,
    ])
    wait(11.5m)

    // b1 is still being exposed, so its rejection finds no look, and mustn't find one later.
    send(first, Peers.jobs().map(job => rejection_of(job)))
    wait(5m)
    first.signal(:kill)
    expect history(first).size == 4

    second = run_command("run site", input: as_input(history(first) + [alert]))
    expect second.exit_code == 0
    expect second.stdout.ends_with("S1 revision 1: 30.00% covered, 0.00% twice\n")
  })
}

test "a new run keeps to the terms that it's sent again, and to the same deadline" with scenarios {
  (lifetime, is_finished) = each((1m, false), (10m, true))
  with_telescopes(() => {
    notices = [feed.terms("S270301a", `"region":0.5,"deadline_seconds":600`)] + opening
    first = start_command("--json run site", piped_input: as_input(notices))
    wait(lifetime)
    first.signal(:kill)
    before = Peers.jobs().size

    second = start_command("run site", piped_input: as_input(history(first) + notices))
    expect second.wait_for_exit(5m) == 0
    expect second.stdout().ends_with("S270301a revision 1: 60.00% covered, 0.00% twice\n")
    expect (Peers.jobs().size == before) == is_finished
  })
}

test "a new run that's sent visibility last reports a retracted alert, and does no work for it"
    with scenarios {
  with_telescopes(() => {
    first = start_command("--json run site", piped_input: as_input(opening + [false_alarm]))
    wait(15m)
    first.signal(:kill)

    second = start_command("run site")
    for notice in history(first) + [first_map, false_alarm, retraction] + windows {
      send(second, [notice])
      wait(1s)
    }

    second.close_input()
    expect second.wait_for_exit(1h) == 0
    expect not second.stdout()
      .lines()
      .any(line => line.contains("takes") and line.contains("S270301b"))
    expect second.stdout().contains(finished)
    expect second.stdout().ends_with("S270301b retracted: 100.00% covered, 40.00% twice\n")
  })
}

test "every telescope needs an address" with scenarios {
  with_example(() => {
    write_file("site", site_file.replace(`"url": "http://127.0.0.1:8701/quick",`, ""))
    expect run_command("run site")
      == CommandResult { exit_code: 2, stderr: "skysearch: quick has no url\n" }
  })
}

// ## The live worker, as the telescopes see it

// Sends the example night as it's timed, with a revision, a false alarm and its retraction.
fn play_live() -> Text {
  process = start_command("--json run site")
  send(process, opening)
  for (pause, notice) in [(80s, revised_map), (40s, false_alarm), (60s, retraction)] {
    wait(pause)
    send(process, [notice])
  }

  process.close_input()
  expect process.wait_for_exit(3h) == 0
  process.stdout()
}

test "each kind of answer ends a job as it should" with scenarios {
  conduct = each(Conduct.all)
  Peers.script = List.filled(6, conduct)
  Peers.confirms_cancellations = each(true, false)
  with_telescopes(() => Peers.audit(play_live()))
}

type Script = List<Conduct> where it.size <= 12

test "whatever the telescopes do, the rules hold and the search finishes" (
  script: Script,
  confirms: Bool,
) with scenarios {
  Peers.script = script
  Peers.confirms_cancellations = confirms
  with_telescopes(() => simulate(only: [], () => Peers.audit(play_live())))
}
