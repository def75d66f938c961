// All that has come for the live worker, in the order that it came, and when. Nothing waits to be
// posted, so a busy worker changes neither the order nor the times.
import system
import tasks
import ./dispatcher { Outcome }

pub type Message =
  | line(number: Int, List<u8>)
  | bad_input(Text)
  | end_of_input
  | answer(id: Int, Outcome)
  | log(LogLine)

// `caught_up` has a moment by which nothing else had come, so a job that's unanswered then is late
// through no fault of the worker's.
pub type Next = message(Message, arrival: Moment) | caught_up(Moment)

pub type Tray { waiting: Deque<(Message, Moment)> = Deque() }

pub locked port Inbox = Tray { post, next, size }

const changed = tasks.Notify.new()

pub fn Tray.new() -> Tray { Tray {} }

// The clock is read under the lock, here and in `next`, so that the two agree on what came first.
pub fn Tray.post(edit self, take message: Message) {
  @waiting.push_back((message, Clock.now()))
  changed.wake_all()
}

pub fn Tray.next(edit self) -> Next {
  (message, arrival) = @waiting.pop_front() else return :caught_up(Clock.now())
  changed.wake_all()
  :message(message, arrival)
}

pub fn Tray.size(self) -> Size { @waiting.size }

pub fn wait_for_message() { _ = changed.wait_until(forever, () => Inbox.size() > 0) }

// Keeps a flood of notices in its pipe, and out of memory.
pub fn wait_for_room() { _ = changed.wait_until(forever, () => Inbox.size() < 64) }

// A log for code that mustn't be held up while nobody reads standard error.
pub shared type PostedLog {}

pub fn PostedLog.new() -> PostedLog { PostedLog {} }

pub PostedLog is Log {
  fn line(self, text: LogLine) { Inbox.post(:log(text)) }
  fn record(self, entry: system.LogRecord) { Inbox.post(:log(entry.text())) }
  forward is_enabled
}
