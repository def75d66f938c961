// The live worker. One task owns the dispatcher. The task that reads the notices and each
// telescope's link send it messages, so it never waits for any one of them.
import clock
import io
import queue
import system
import tasks
import ./dispatcher { Dispatcher, Outcome }
import ./events { Style }
import ./link { Board, Link, Orders }
import ./notices { Notice, Parser }
import ./observatory { Observatory }

type Message = notice(Notice) | bad_input(Text) | end_of_input | answer(id: Int, Outcome)

shared port Inbox = queue.Queue<Message> { handle }

fn inbox(take request: queue.Request<Message>) -> queue.Response<Message> { Inbox.handle(request) }

// Waits if the inbox is full. A message is only dropped once the worker is stopping.
fn send(take message: Message) { _ = queue.put(inbox, message) }

// A timer always fires a little late, so a job left to its last moment might no longer fit.
const lead = 2s

// Runs until the input has ended and no more work can be done, or until it's canceled. Returns
// whether all of the input was good.
pub fn run(site: Observatory, links: [Link], style: Style) -> Bool {
  // Ids start from the clock, so that a telescope doesn't see the same ones after a restart.
  var worker = Worker { night: Dispatcher.new(site, Clock.now().ms(), lead), style }
  with Inbox = queue.Queue<Message>.new(64), Orders = Board.new() {
    tasks.cancel_when(
      () => worker.dispatch(),
      () => {
        _ = tasks.all(
          () => read_notices(Parser.new(site)),
          () => tasks.each_index(
            links.size,
            i => links[i].serve((id, outcome) => send(:answer(id, outcome))),
          ),
        )
      },
    )
  }

  not worker.had_bad_input
}

fn read_notices(parser: Parser) {
  var line_number = 0
  io.each_stdin_line(line => {
    line_number += 1
    if line.trim().is_empty() { return }
    send(Message.notice(parser.parse(line, Clock.now())) catch e {
      :bad_input(e.message(line_number))
    })
  }) catch e {
    send(:bad_input("{e}"))
  }

  send(:end_of_input)
}

type Worker { night: Dispatcher, style: Style, has_input: Bool = true, had_bad_input: Bool = false }

// Times are sent to the millisecond, so they're planned that way too.
fn current_time() -> Moment { Moment.from_ms(Clock.now().ms()) }

fn Worker.dispatch(edit self) {
  while not tasks.is_canceled() {
    for message in queue.drain(inbox) { @handle(message) }
    now = current_time()
    wake = @night.advance(now)
    @publish(now)
    if wake is none and not @has_input { break }
    _ = tasks.race(
      () => queue.wait_for_item(inbox),
      () => if wake is some(moment) {
        _ = clock.sleep_until(moment)
      } else {
        _ = tasks.sleep(forever)
      },
    )
  }

  @night.stop()
  @publish(current_time())
}

fn Worker.handle(edit self, take message: Message) {
  match take message {
    :notice(notice) => @night.apply(notice)
    :bad_input(problem) => {
      Log.line("skysearch: {system.unquoted_line(problem)}")
      @had_bad_input = true
    }
    :end_of_input => @has_input = false
    :answer(id, outcome) => @night.answer(id, outcome, current_time())
  }
}

fn Worker.publish(edit self, now: Moment) {
  happened = @night.take_events()
  Orders.update(happened)

  // A signal mustn't lose these lines, or the final report.
  as_cleanup(() => io.write_stdout(@style.lines(happened, now)))
}
