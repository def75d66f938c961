// The live worker. One task owns the dispatcher, and hears of notices and answers through its
// inbox, so it never waits for any one sender. The telescopes' links have a thread of their own, so
// that nothing the dispatcher computes or prints can delay an assignment or an answer.
import client
import clock
import cores
import io
import system
import tasks
import ./dispatcher { Dispatcher }
import ./events { Style }
import ./inbox { Inbox, Message, PostedLog, Tray }
import ./link { Board, Link, Orders }
import ./moments { round_down_to_ms }
import ./notices { Parser }
import ./observatory { Observatory }

// A timer always fires a little late, so a job left to its last moment might no longer fit.
const lead = 2s

locked port Threads = cores.Crew<()>

// Runs until the input has ended and no more work can be done, or until it's canceled. Returns
// whether all of the input was good.
pub fn run(site: Observatory, links: [Link], style: Style) -> Bool {
  with Inbox = Tray.new(), Orders = Board.new(), Threads = cores.Crew<()>.new(1) {
    _last_words = LastWords {}
    cores.with_threads(Threads, () => work(site, style), _ => serve(links))
  }
}

fn work(site: Observatory, style: Style) -> Bool {
  if not Threads.start(()) { panic("there's no thread for the telescopes") }

  // Ids start from the clock, so that a telescope doesn't see the same ones after a restart.
  night = Dispatcher.new(site, Clock.now().ms(), lead)
  var worker = Worker { night, parser: Parser.new(site), style }
  tasks.cancel_when(
    () => worker.dispatch(),
    () => {
      read_notices()
      _ = tasks.sleep(forever)  // The search outlasts its input.
    },
  )

  Orders.close()
  not worker.had_bad_input
}

// A pool of connections belongs to one thread, so the links need their own.
fn serve(links: [Link]) {
  with Log = PostedLog.new() {
    with Http = client.new_pool() {
      link.serve_all(links, (id, outcome) => Inbox.post(:answer(id, outcome)))
    }
  }
}

// The links call off their exposures after the dispatcher has stopped reading its inbox. What they
// log meanwhile is printed once their thread has ended, even if the run has failed.
unique type LastWords {} cleanup log_last_words()

fn log_last_words() {
  while Inbox.next() is :message(message, _) {
    if message is :log(text) { Log.line(text) }
  }
}

fn read_notices() {
  var line_number = 0
  io.each_stdin_line(line => {
    line_number += 1
    if line.trim().is_empty() or tasks.is_canceled() { return }
    Inbox.post(:line(line_number, line))
    inbox.wait_for_room()
  }) catch e {
    if not tasks.is_canceled() { Inbox.post(:bad_input("{e}")) }
  }

  Inbox.post(:end_of_input)
}

type Worker {
  night: Dispatcher,
  parser: Parser,
  style: Style,
  has_input: Bool = true,
  had_bad_input: Bool = false,
}

fn Worker.dispatch(edit self) {
  while not tasks.is_canceled() {
    now = @catch_up()
    wake = @night.advance(now)
    @publish(now)
    if wake is none and not @has_input { break }
    _ = tasks.race(inbox.wait_for_message, () => if wake is some(moment) {
      _ = clock.sleep_until(moment)
    } else {
      _ = tasks.sleep(forever)
    })
  }

  now = @catch_up()
  @night.stop()
  @publish(now)
}

// Handles all that has come, and returns the time. No more notices are read meanwhile, since this
// never waits.
fn Worker.catch_up(edit self) -> Moment {
  loop {
    match Inbox.next() {
      :message(message, arrival) => @handle(message, arrival)
      :caught_up(now) => return round_down_to_ms(now)
    }
  }
}

fn Worker.handle(edit self, message: Message, arrival: Moment) {
  match message {
    :line(number, text) =>
      @night.apply(@parser.parse(text, arrival) catch e { return @refuse(e.message(number)) })
    :bad_input(problem) => @refuse(problem)
    :end_of_input => @has_input = false
    :answer(id, outcome) => @night.answer(id, outcome, round_down_to_ms(arrival))
    :log(text) => Log.line(text)
  }
}

fn Worker.refuse(edit self, problem: Str) {
  Log.line("skysearch: {system.unquoted_line(problem)}")
  @had_bad_input = true
}

fn Worker.publish(edit self, now: Moment) {
  happened = @night.take_events()
  Orders.update(happened)

  // A signal mustn't lose these lines, or the final report.
  as_cleanup(() => io.write_stdout(@style.lines(happened, now)))
}
