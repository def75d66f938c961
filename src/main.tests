// These tests run the real main on a simulated machine.
import server/scenarios { CommandResult, run_command, write_file }

const site_file: Str = embed "../example/observatory.json"
const night_file: Str = embed "../example/night.jsonl"
const night_output: Str = embed "../example/night.txt"

fn with_example(scene: fn()) {
  scenarios.run(main, autostart: false, files: [("site", site_file), ("night", night_file)], scene)
}

test "the example night plays as written" with scenarios {
  with_example(() => {
    expect run_command("rehearse site night") == CommandResult { stdout: night_output }
  })
}

test "bad weather delays the search, and only a night of it prevents it" with scenarios {
  with_example(() => {
    patchy = run_command("rehearse site night --clouds 30 --timeouts 30").stdout
    expect patchy.contains("clouded out") and patchy.contains("no answer in time")
    expect patchy.contains("revision 2: 100.00% covered, 100.00% twice")

    overcast = run_command("rehearse site night --clouds 100")
    expect overcast.exit_code == 0
    expect overcast.stdout.count("% covered") == overcast.stdout.count(" 0.00% covered")
  })
}

test "bad input stops a rehearsal before it starts" with scenarios {
  with_example(() => {
    write_file("typo", night_file.replace(`"c1":0.6`, `"c2":0.6`))
    expect run_command("rehearse site typo")
      == CommandResult { exit_code: 2, stderr: "skysearch: line 5: no patch is named c2\n" }

    write_file("twins", site_file.replace(`"quick"`, `"wide"`))
    expect run_command("rehearse twins night")
      == CommandResult { exit_code: 2, stderr: "skysearch: two telescopes are named wide\n" }
    expect run_command("rehearse missing night").exit_code == 2
    expect run_command("rehearse site missing").exit_code == 2
    expect run_command("rehearse site night --clouds 60 --timeouts 41").exit_code == 2
  })
}
