// All that has come for the live worker, in the order that it came, and when. Nothing waits to be
// posted, so a busy worker changes neither the order nor the times.
import system
import tasks
import ./dispatcher { Outcome }

pub type Message =
  | line(number: Int, List<u8>)
  | bad_input(Text)
  | end_of_input
  | answer(id: Int, Outcome)
  | log(LogLine)

// `caught_up` has a moment by which nothing else had come, so a job that's unanswered then is late
// through no fault of the worker's.
pub type Next = message(Message, arrival: Moment) | caught_up(Moment)

pub type Tray { waiting: Deque<(Message, Moment)> = Deque() }

pub locked port Inbox = Tray { post, next, size }

const changed = tasks.Notify.new()

pub fn Tray.new() -> Tray { Tray {} }

// The clock is read under the lock, here and in `next`, so that the two agree on what came first.
pub fn Tray.post(edit self, take message: Message) {
  @waiting.push_back((message, Clock.now()))
  changed.wake_all()
}

pub fn Tray.next(edit self) -> Next {
  (message, arrival) = @waiting.pop_front() else return :caught_up(Clock.now())
  changed.wake_all()
  :message(message, arrival)
}

pub fn Tray.size(self) -> Size { @waiting.size }

pub fn wait_for_message() { _ = changed.wait_until(forever, () => Inbox.size() > 0) }

// The dispatcher handles all that's waiting before it plans again. So this is enough for a burst of
// notices to share a round of planning, and few enough that a flood stays in its pipe and out of
// memory. Only the reader of notices keeps to it, and an answer is never held back.
const max_waiting = 64

pub fn wait_for_room() {
  _ = changed.wait_until(forever, () => Inbox.size() < max_waiting)
}

// A log for code that mustn't be held up while nobody reads standard error.
pub shared type PostedLog {}

pub fn PostedLog.new() -> PostedLog { PostedLog {} }

pub PostedLog is Log {
  fn line(self, text: LogLine) { Inbox.post(:log(text)) }
  fn record(self, entry: system.LogRecord) { Inbox.post(:log(entry.text())) }
  forward is_enabled
}
