// The command line. README.md describes the commands and their input.
import cli
import io
import settings
import sockets
import system
import ./events { Style }
import ./link { Link }
import ./observatory { Observatory, Telescope }
import ./rehearsal { Percent, Weather }
import ./worker

// Turns gravitational wave sky maps into telescope assignments.
data Options {
  json: Bool,  // print each event as a line of JSON
  command: Command,
}

type Command =
  // read notices from standard input, and drive the telescopes
  | run(observatory: cli.File)
  // play a night on simulated telescopes
  | rehearse(observatory: cli.File, script: cli.File, Rehearse)

data Rehearse {
  clouds: Percent = 0,    // the percentage of exposures that are clouded out
  timeouts: Percent = 0,  // the percentage that are never answered
  seed: u64 = 1,          // the same seed gives the same weather
} where clouds + timeouts <= 100, "--clouds and --timeouts add up to more than 100"

Options is cli.Cli { command as "COMMAND" }
Rehearse is cli.Cli

data Failure { exit_code: u8, message: Text }

fn bad_input(message: Str) -> Failure { Failure { exit_code: 2, message } }

fn lost_output(cause: io.Error) -> Failure {
  Failure { exit_code: 3, message: "the output is incomplete: {cause}" }
}

// The file is read as configuration, since it names the hosts that the program may connect to.
fn load_observatory() -> Observatory {
  site = settings.load(() => match cli.given<Options>().command {
    :run(file) | :rehearse(file, _, _) => settings.read_json<Observatory>(file.path())
  }) catch e {
    fail bad_input("{e}")
  }

  if site.problem() is some(problem) { fail bad_input(problem) }
  site
}

fn rehearse(site: Observatory, script: Path, options: Rehearse, style: Style) {
  text = io.read_text(script) catch e { fail bad_input("{e}") }
  cues = rehearsal.read_script(site, text) catch e { fail bad_input(e.message) }
  weather = Weather { clouds: options.clouds, timeouts: options.timeouts, seed: options.seed }
  io.with_stdout(print => {
    rehearsal.play(site, cues, weather, (happened, at) => print(style.lines(happened, at)))
  }) catch e {
    fail lost_output(e)
  }
}

fn connect(telescope: Telescope) -> Link {
  url = settings.parse_url(telescope.url else fail bad_input("{telescope.name} has no url"))
    else fail bad_input("the url of {telescope.name} isn't an HTTP address")
  Link.new(telescope.name, url) catch e {
    fail bad_input("{telescope.name}: {e.operator_message()}")
  }
}

fn work(site: Observatory, style: Style) {
  links = site.telescopes.map(connect)
  (was_all_good, received) = sockets.until_signal([:int, :term, :hup], 10s, () => {
    worker.run(site, links, style) catch e { fail lost_output(e) }
  })

  if received is some(signal) { Signals.exit_with_signal(signal) }
  if not was_all_good {
    fail Failure { exit_code: 1, message: "some of the input was refused" }
  }
}

fn run(options: Options) {
  site = load_observatory()
  style: Style = if options.json { :json } else { :text }
  match options.command {
    :run(_) => work(site, style)
    :rehearse(_, script, weather) => rehearse(site, script.path(), weather, style)
  }
}

fn main() -> u8 {
  options = cli.read<Options>("skysearch") catch e { return cli.report(e) }
  run(options) catch failure {
    return io.report(failure.exit_code, "skysearch: {system.unquoted_line(failure.message)}")
  }

  0
}
