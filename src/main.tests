// These tests run the real main on a simulated machine.
import json
import server/scenarios {
  CommandResult, FakeResponse, HostProcess, PeerRequest, Peers, peer_address, run_command, set_peer,
  start_command, wait, write_file,
}
import time
import unix
import ./domes { Conduct, Domes }
import ./events { Assignment }

const site_file: Str = embed "../example/observatory.json"
const night_file: Str = embed "../example/night.jsonl"
const night_output: Str = embed "../example/night.txt"

fn with_example(scene: fn()) {
  scenarios.run(main, autostart: false, files: [("site", site_file), ("night", night_file)], scene)
}

test "the example night plays as written" with scenarios {
  with_example(() => {
    expect run_command("rehearse site night") == CommandResult { stdout: night_output }
  })
}

test "bad weather delays the search, and only a night of it prevents it" with scenarios {
  with_example(() => {
    patchy = run_command("rehearse site night --clouds 30 --timeouts 30").stdout
    expect patchy.contains("clouded out") and patchy.contains("no answer in time")
    expect patchy.contains("revision 2: 100.00% covered, 100.00% twice")

    overcast = run_command("rehearse site night --clouds 100")
    expect overcast.exit_code == 0
    expect overcast.stdout.count("% covered") == overcast.stdout.count(" 0.00% covered")
  })
}

test "each kind of weather follows its own option, and the seed" with scenarios {
  with_example(() => {
    for seed in 0..30 {
      expect run_command("rehearse site night --seed {seed}").stdout == night_output
    }

    expect not run_command("rehearse site night --clouds 50").stdout.contains("no answer in time")
    expect not run_command("rehearse site night --timeouts 50").stdout.contains("clouded out")
    nights =
      [7, 7, 8].map(seed => run_command("rehearse site night --clouds 50 --seed {seed}").stdout)
    expect nights[0] == nights[1] and nights[0] != nights[2]
  })
}

test "a script plays in the order of its times, and stale notices change nothing" with scenarios {
  with_example(() => {
    write_file("jumbled", night_lines(5, 6) + night_lines(3, 5) + "\n" + night_lines(0, 3))
    expect run_command("rehearse site jumbled").stdout == night_output

    repeats = night_lines(2, 3).replace("09:00:00Z", "09:03:30Z")
      + night_lines(4, 5).replace("09:02:00Z", "09:03:30Z")
    write_file("repeats", night_lines(0, 6) + repeats)
    ignored = "2027-03-01T09:03:30.000Z S270301a revision 1 is ignored: it isn't newer\n"
      + "2027-03-01T09:03:30.000Z S270301b revision 1 is ignored: the alert is retracted\n"
    output = run_command("rehearse site repeats").stdout
    expect output.contains(ignored) and output.replace(ignored, "") == night_output
  })
}

test "bad input stops a rehearsal before it starts" with scenarios {
  with_example(() => {
    write_file("typo", night_file.replace(`"c1":0.6`, `"c2":0.6`))
    expect run_command("rehearse site typo")
      == CommandResult { exit_code: 2, stderr: "skysearch: line 5: no patch is named c2\n" }

    write_file("twins", site_file.replace(`"quick"`, `"wide"`))
    expect run_command("rehearse twins night")
      == CommandResult { exit_code: 2, stderr: "skysearch: two telescopes are named wide\n" }
    expect run_command("rehearse missing night").exit_code == 2
    expect run_command("rehearse site missing").exit_code == 2
    expect run_command("rehearse site night --clouds 60 --timeouts 41").exit_code == 2
  })
}

test "a rejection of an unknown patch stops a rehearsal" with scenarios {
  with_example(() => {
    rejection = `{"at":"2027-03-01T09:05:00Z","type":"rejected","patches":["a1","zz9"],"start":"2027-03-01T09:00:10Z"}`
    write_file("typo", night_file + rejection)
    expect run_command("rehearse site typo")
      == CommandResult { exit_code: 2, stderr: "skysearch: line 7: no patch is named zz9\n" }
  })
}

test "a bad term stops a rehearsal, whether it's in the script or the observatory" with scenarios {
  with_example(() => {
    terms = `{"at":"2027-03-01T09:00:00Z","type":"terms","id":"A","weight":101}`
    write_file("heavy", night_file + terms)
    expect run_command("rehearse site heavy") == CommandResult {
      exit_code: 2,
      stderr: "skysearch: line 7: \"weight\": must be a whole number, from 1 to 100\n",
    }

    write_file("site", `{"default_terms":{"weight":0},` + site_file[1..])
    expect run_command("rehearse site night") == CommandResult {
      exit_code: 2,
      stderr: "skysearch: \"site\":1: weight: must be a whole number, from 1 to 100\n",
    }
  })
}

const misspelled_terms =
  `{"at":"2027-03-01T09:00:05Z","type":"terms","id":"S270301a","deadline":60}`

test "a misspelled term stops a rehearsal" with scenarios {
  with_example(() => {
    write_file("typo", night_file + misspelled_terms)
    expect run_command("rehearse site typo") == CommandResult {
      exit_code: 2,
      stderr: "skysearch: line 7: a terms notice has no field named \"deadline\"\n",
    }
  })
}

// ## The live worker

// Both telescopes on a clear night. Each answers when its exposure ends.
shared type Telescopes { jobs: List<Assignment> = [], canceled: List<Text> = [] }

Telescopes is Peers {
  fn respond(edit self, request: PeerRequest) -> FakeResponse {
    match request.route {
      ["POST", _, "exposures"] => {
        job = json.try_decode<Assignment>(request.body) else panic("that isn't an assignment")
        expect job.telescope == request.peer and not @jobs.any(other => other.id == job.id)
        expect job.telescope == "wide" or not job.patches.any(patch => patch.starts_with("b"))
        for patch in job.second_looks {
          expect @jobs.any(first => first.patches.has(patch) and job.start - first.end >= 30m)
        }

        @jobs.push(job)
        FakeResponse {
          body: `{"outcome":"observed"}`,
          delay_ms: max((job.end - request.at).ms(), 0),
        }
      }
      ["DELETE", _, "exposures", id] => {
        if @jobs.first_where(job => "{job.id}" == id) is some(known) {
          @canceled.push(known.patches.join(" "))
        }

        FakeResponse { status: 204 }
      }
      else => FakeResponse { status: 404 }
    }
  }
}

with Peers = Telescopes {}

fn with_telescopes(scene: fn()) {
  var site: Text = site_file
  for name in ["wide", "quick"] {
    site = site.replace("http://127.0.0.1:8701/{name}", "{peer_address(name)}/{name}")
  }

  scenarios.run(main, autostart: false, files: [("site", site)], scene)
}

// Lines 0 and 1 of the example are visibility, 2 and 3 an alert's maps, and 4 and 5 a false alarm.
fn night_lines(from: Size, to: Size) -> Text { night_file.lines()[from..to].join("\n") + "\n" }

fn start_search() -> HostProcess {
  process = start_command("run site")
  process.type_text(night_lines(0, 3))
  wait(1s)
  process
}

fn assigned() -> List<Text> { Peers.jobs.map(job => job.patches.join(" ")).sorted() }

const finished = "S270301a revision 1: 100.00% covered, 100.00% twice\n"

test "both telescopes work at once, and notices reach them in mid-exposure" with scenarios {
  with_telescopes(() => {
    process = start_search()
    expect assigned() == ["a1", "a2 a3 a4"]
    wait(79s)
    process.type_text(night_lines(3, 4))
    wait(40s)
    expect Peers.canceled == ["a2 a3 a4"] and assigned().has("b1 b2 b3")
    process.type_text(night_lines(4, 5))
    wait(60s)
    process.type_text(night_lines(5, 6))
    process.close_input()
    expect process.wait_for_exit(1h) == 0 and process.stderr() == ""
    expect Peers.canceled == ["a2 a3 a4", "c1"]
    expect process.stdout().contains("S270301a revision 2: 100.00% covered, 100.00% twice")
  })
}

test "a broken telescope's patches go to the other one" with scenarios {
  with_telescopes(() => {
    set_peer("quick", each(:stall, :down, :drop, :status(500)))
    night = start_search()
    night.close_input()
    expect night.wait_for_exit(3h) == 0
    expect night.stdout().contains("gives up a1") and night.stdout().ends_with(finished)
    expect not night.stdout()
      .lines()
      .any(line => line.contains("quick") and line.contains("observed"))
  })
}

test "a silent telescope delays neither the notices nor the other one" with scenarios {
  with_telescopes(() => {
    set_peer("quick", :stall)
    process = start_search()
    expect assigned() == ["a2 a3 a4"]
    wait(79s)

    // The revision cancels both jobs, and quick never confirms that.
    process.type_text(night_lines(3, 4))
    wait(100ms)
    expect Peers.canceled == ["a2 a3 a4"] and assigned() == ["a2 a3 a4", "b1 b2 b3"]
    process.type_text(night_lines(4, 5))
    wait(100ms)
    expect process.stdout().contains("S270301b revision 1")
  })
}

test "a crowd of broken telescopes doesn't hold up the one that's listed last" with scenarios {
  crowd = 100
  with_telescopes(() => {
    set_peer("quick", each(:stall, :down, :status(500)))
    write_file("site", crowded_site(crowd))
    process = start_command("run site", piped_input: crowded_notices(crowd))
    wait(1s)
    expect Peers.jobs.size == 1 and process.stdout().count(" takes ") == crowd + 1
    wait(61s)
    expect process.stdout().count(" observed ") == 1
  })
}

// Each telescope can see one patch. All but the last, "wide", are at quick's address.
fn crowded_site(crowd: Size) -> Text {
  telescopes = List.filled_by(crowd + 1, i => {
    (name, peer) = if i < crowd { ("t{i}", "quick") } else { ("wide", "wide") }
    `{"name":"`
      + name
      + `","url":"`
      + "{peer_address(peer)}/{name}"
      + `","field_degrees":1,"exposure_seconds":60,"turn_seconds_per_degree":0,"settle_seconds":1,`
      + `"parked_at":{"ra":0,"dec":0}}`
  })

  patches = List.filled_by(crowd + 1, i => `{"name":` + "\"p{i}\",\"ra\":{i}" + `,"dec":0}`)
  `{"minimum_gap_seconds":1800,"patch_degrees":1,"telescopes":[`
    + telescopes.join(",")
    + `],"patches":[`
    + patches.join(",")
    + "]}"
}

fn crowded_notices(crowd: Size) -> Text {
  sights = List.filled_by(crowd + 1, i => {
    visibility_line(if i < crowd { "t{i}" } else { "wide" }, "p{i}", "09:00:00", "12:00:00")
  })

  map = List.filled_by(crowd + 1, i => "\"p{i}\":0.001").join(",")
  sights.join("") + alert_line(map)
}

fn visibility_line(telescope: Str, patch: Str, start: Str, end: Str) -> Text {
  window =
    "\"patches\":[\"{patch}\"],\"start\":\"2027-03-01T{start}Z\",\"end\":\"2027-03-01T{end}Z\""
  `{"type":"visibility","telescope":"` + telescope + `","windows":[{` + window + "}]}\n"
}

fn alert_line(map: Str) -> Text {
  `{"type":"alert","id":"S1","revision":1,"event_time":"2027-03-01T09:00:00Z","map":{`
    + map
    + "}}\n"
}

test "an exposure waits for its window to the microsecond, and is called off if that shrinks"
    with scenarios {
  with_telescopes(() => {
    process = start_command("run site")
    process.type_text(
      visibility_line("quick", "a1", "09:10:00.000900", "12:00:00") + alert_line(`"a1":1`)
    )
    wait(10m)
    [job] = Peers.jobs else panic("a1 is assigned once")
    opens = time.parse("2027-03-01T09:10:00.000900Z") else panic("that's a time")
    expect opens <= job.start < opens + 100ms
    process.type_text(visibility_line("quick", "a1", "09:10:00", "09:11:00.000899"))
    process.close_input()
    expect process.wait_for_exit(1s) == 0 and Peers.canceled == ["a1"]
  })
}

// A window for a1 that begins this long after its notice is sent.
fn refresh_line(ahead: Duration) -> Text {
  start = "{Clock.now() + ahead}".trim_prefix("2027-03-01T").trim_suffix("Z")
  visibility_line("quick", "a1", start, "12:00:00")
}

test "a live feed may begin its windows now, to the microsecond, but no later" with scenarios {
  (ahead, canceled): (Duration, List<Text>) = each((0s, []), (100ms, ["a1"]))
  with_telescopes(() => {
    process = start_command("run site")
    process.type_text(refresh_line(0s) + alert_line(`"a1":1`))
    wait(1s)
    [job] = Peers.jobs else panic("a1 is assigned once")
    wait(job.start - Clock.now() + 30.0005s)
    process.type_text(refresh_line(ahead))
    wait(31s)
    expect Peers.canceled == canceled
    expect process.stdout().contains("100.00% covered") == canceled.is_empty()
  })
}

test "a window that only just fits is caught, though timers fire late" with scenarios {
  with_telescopes(() => {
    sight = visibility_line("quick", "a1", "09:10:00.000500", "09:11:00.000500")
    process = start_command("run site", piped_input: sight + alert_line(`"a1":1`))
    expect process.wait_for_exit(1h) == 0
    expect process.stdout().ends_with("S1 revision 1: 100.00% covered, 0.00% twice\n")
  })
}

type Micros = Int where 0 <= it < 500_000

test "a live run uses every window that has room for an exposure" (opens: Micros, spare: Micros)
    with scenarios {
  (start, end) = ("09:10:00.{opens.zero_pad(6)}", "{(opens + spare).zero_pad(6)}")
  input = visibility_line("quick", "a1", start, "09:11:00.{end}")
    + visibility_line("wide", "b1", start, "09:12:00.{end}")
    + alert_line(`"a1":0.5,"b1":0.5`)
  with_telescopes(() => simulate(only: [], () => {
    process = start_command("run site", piped_input: input)
    expect process.wait_for_exit(1h) == 0
    expect process.stdout().ends_with("S1 revision 1: 100.00% covered, 0.00% twice\n")
  }))
}

test "the search finishes though both telescopes are unreliable" with scenarios {
  with_telescopes(() => {
    for name in ["wide", "quick"] { set_peer(name, :flaky(30)) }
    simulate(only: [], () => {
      night = start_search()
      night.close_input()
      expect night.wait_for_exit(3h) == 0 and night.stdout().ends_with(finished)
    })
  })
}

test "a signal calls off the exposures, and prints the report" with scenarios {
  (signal, exit_code): (unix.SignalKind, Int) = each((:hup, 129), (:int, 130), (:term, 143))
  with_telescopes(() => {
    process = start_search()
    process.signal(signal)
    expect process.wait_for_exit(5s) == exit_code and process.stderr() == ""
    expect Peers.canceled.sorted() == ["a1", "a2 a3 a4"]
    expect process.stdout().ends_with("revision 1: 0.00% covered, 0.00% twice\n")
  })
}

test "live terms call off an exposure at once, and a deadline lets the worker stop" with scenarios {
  with_telescopes(() => {
    process = start_search()
    process.type_text(
      `{"type":"terms","id":"S270301a","region":0.5,"deadline_seconds":1200}` + "\n"
    )
    wait(100ms)
    expect Peers.canceled == ["a1"]
    process.close_input()
    expect process.wait_for_exit(3m) == 0 and process.stderr() == ""
    expect process.stdout().ends_with("S270301a revision 1: 60.00% covered, 0.00% twice\n")
  })
}

test "a live status is of the moment that it's asked for, and disturbs no exposure" with scenarios {
  with_telescopes(() => {
    process = start_command("run site")
    process.type_text(
      visibility_line("quick", "a1", "09:00:00", "09:01:30").replace(`"a1"`, `"a1","a2"`)
        + alert_line(`"a1":0.7,"a2":0.3`)
    )
    for _ in 0..2 {
      wait(20s)
      process.type_text(`{"type":"status"}` + "\n")
    }

    process.close_input()
    expect process.wait_for_exit(1m) == 0 and Peers.canceled.is_empty()
    expect process.stdout().lines().filter_map(line => line.cut_text("S1 status: ").1) == [
      "0.00% done, 100.00% to do, 0.00% out of reach, 0.00% outside the region",
      "0.00% done, 70.00% to do, 30.00% out of reach, 0.00% outside the region",
    ]
  })
}

fn rejection_line(job: Assignment) -> Text {
  "\{\"type\":\"rejected\",\"patches\":{json.encode(job.patches)},\"start\":{json.encode(job.start)}}\n"
}

test "a live rejection has the look made again at once, while the other telescope works on"
    with scenarios {
  with_telescopes(() => simulate(only: [], () => {
    process = start_command("run site")
    process.type_text(
      visibility_line("quick", "a1", "09:10:00.000900", "12:00:00")
        + visibility_line("wide", "b1", "09:10:00", "12:00:00")
        + alert_line(`"a1":0.7,"b1":0.3`)
    )
    wait(11.5m)
    blurred = Peers.jobs.first_where(job => job.patches == ["a1"]) else panic("a1 was assigned")
    process.type_text(rejection_line(blurred))
    wait(5s)
    expect process.stdout().contains("rejected a1 from {blurred.start}\n")
    expect assigned() == ["a1", "a1", "b1"]
    process.close_input()
    expect process.wait_for_exit(1h) == 0 and Peers.canceled.is_empty()
    expect assigned() == ["a1", "a1", "a1", "b1", "b1"]
    expect process.stdout().ends_with("S1 revision 1: 100.00% covered, 100.00% twice\n")
  }))
}

test "losing the output calls off the exposures too" with scenarios {
  with_telescopes(() => {
    process = start_search()
    process.close_output()
    process.type_text(`{"type":"report"}` + "\n")
    expect process.wait_for_exit(5s) == 3
    expect Peers.canceled.sorted() == ["a1", "a2 a3 a4"]
  })
}

test "a bad line is reported, and the night goes on" with scenarios {
  with_telescopes(() => {
    process = start_search()
    process.type_text("\n" + night_lines(3, 4).replace("b3", "b4"))
    process.close_input()
    expect process.wait_for_exit(3h) == 1 and process.stdout().ends_with(finished)
    expect process.stderr().starts_with("skysearch: line 5: no patch is named b4\n")
  })
}

test "a misspelled term is reported, and the alert keeps its terms" with scenarios {
  with_telescopes(() => {
    process = start_command("run site")
    process.type_text(`{"type":"terms","id":"S270301a","region":0.5}` + "\n" + night_lines(0, 3))
    wait(5s)
    process.type_text(misspelled_terms + "\n")
    process.close_input()
    expect process.wait_for_exit(3h) == 1 and Peers.canceled.is_empty()
    expect process.stderr()
      .starts_with("skysearch: line 5: a terms notice has no field named \"deadline\"\n")
    expect process.stdout().ends_with("S270301a revision 1: 60.00% covered, 60.00% twice\n")
  })
}

test "a look that hasn't ended yet isn't counted" with scenarios {
  with_telescopes(() => {
    look = `{"type":"observed","patches":["a1"],"start":"2027-03-01T09:00:00Z","end":"2027-03-01T09:00:01Z"}`
    result = run_command("run site", input: alert_line(`"a1":1`) + look)
    expect result.exit_code == 1 and result.stderr.contains("line 2: that look hasn't ended yet")
    expect result.stdout.ends_with("S1 revision 1: 0.00% covered, 0.00% twice\n")
  })
}

test "a new run carries on from the looks that a killed one printed" with scenarios {
  with_telescopes(() => {
    first = start_command("--json run site", piped_input: night_lines(0, 3))
    wait(15m)
    first.signal(:kill)
    made = first.stdout().lines().filter(line => line.contains(`"type":"observed"`)).join("\n")
    before = Peers.jobs.size

    second = start_command("run site", piped_input: "{made}\n{night_lines(0, 3)}")
    expect second.wait_for_exit(1h) == 0 and second.stdout().ends_with(finished)
    expect Peers.jobs[before..].all(job => job.second_looks == job.patches)
  })
}

test "a look stays rejected in a new run that's sent the printed lines in order" with scenarios {
  with_telescopes(() => {
    alert = alert_line(`"a1":0.7,"b1":0.3`)
    first = start_command("--json run site")
    first.type_text(
      visibility_line("quick", "a1", "09:10:00.000900", "09:11:30")
        + visibility_line("wide", "b1", "09:10:00", "09:12:30")
        + alert
    )
    wait(11.5m)

    // b1 is still being exposed, so its rejection finds no look, and mustn't find one later.
    for job in copy Peers.jobs { first.type_text(rejection_line(job)) }
    wait(5m)
    first.signal(:kill)
    history = first.stdout()
      .lines()
      .filter(line => line.contains(`"type":"observed"`) or line.contains(`"type":"rejected"`))
    expect history.size == 4

    second = run_command("run site", input: "{history.join("\n")}\n{alert}")
    expect second.exit_code == 0
    expect second.stdout.ends_with("S1 revision 1: 30.00% covered, 0.00% twice\n")
  })
}

test "a new run keeps to the terms that it's sent again, and to the same deadline" with scenarios {
  (lifetime, is_finished) = each((1m, false), (10m, true))
  with_telescopes(() => {
    terms = `{"type":"terms","id":"S270301a","region":0.5,"deadline_seconds":600}` + "\n"
    first = start_command("--json run site", piped_input: terms + night_lines(0, 3))
    wait(lifetime)
    first.signal(:kill)
    made = first.stdout().lines().filter(line => line.contains(`"type":"observed"`)).join("\n")
    before = Peers.jobs.size

    second = start_command("run site", piped_input: "{made}\n{terms}{night_lines(0, 3)}")
    expect second.wait_for_exit(5m) == 0
    expect second.stdout().ends_with("S270301a revision 1: 60.00% covered, 0.00% twice\n")
    expect (Peers.jobs.size == before) == is_finished
  })
}

test "every telescope needs an address" with scenarios {
  with_example(() => {
    write_file("site", site_file.replace(`"url": "http://127.0.0.1:8701/quick",`, ""))
    expect run_command("run site")
      == CommandResult { exit_code: 2, stderr: "skysearch: quick has no url\n" }
  })
}

// ## The live worker, as the telescopes see it

// Sends the example night as it's timed, with a revision, a false alarm and its retraction.
fn play_live() -> Text {
  process = start_command("--json run site")
  for (from, to, pause) in [(0, 3, 80s), (3, 4, 40s), (4, 5, 60s), (5, 6, 0s)] {
    process.type_text(night_lines(from, to))
    wait(pause)
  }

  process.close_input()
  expect process.wait_for_exit(3h) == 0
  process.stdout()
}

test "each kind of answer ends a job as it should" with Peers = Domes.new(), scenarios {
  conduct = each(Conduct.all)
  Peers.script = List.filled(6, conduct)
  Peers.confirms_cancellations = each(true, false)
  with_telescopes(() => Peers.audit(play_live()))
}

type Script = List<Conduct> where it.size <= 12

test "whatever the telescopes do, the rules hold and the search finishes" (
  script: Script,
  confirms: Bool,
) with Peers = Domes.new(), scenarios {
  Peers.script = script
  Peers.confirms_cancellations = confirms
  with_telescopes(() => simulate(only: [], () => Peers.audit(play_live())))
}
