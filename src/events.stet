// What the dispatcher tells the outside world. Patches and telescopes go by their names here.
import format
import json { Json }

pub type Event =
  | assigned(Assignment)
  | observed(Observation)
  | rejected(Rejection)
  | returned(Return)
  | coverage(Report)
  | status(Status)
  | ignored(Ignored)

pub Event is Json { tag = :member("type") }

// `second_looks` are those of `patches` that some alert has seen once already.
pub data Assignment is Json {
  id: Int,
  telescope: Text,
  ra: F64,
  dec: F64,
  start: Moment,
  end: Moment,
  patches: List<Text>,
  second_looks: List<Text>,
  alerts: List<Text>,
}

pub data Observation { id: Int, telescope: Text, patches: List<Text>, start: Moment, end: Moment }

// These patches have lost a look that began at `start`. There are none if no look began then.
pub data Rejection { patches: List<Text>, start: Moment }

// An assignment has ended without a look. Its patches are in the queue again, if they're needed.
pub data Return { id: Int, telescope: Text, patches: List<Text>, reason: Reason }

pub table Reason | words: Str {
  clouded        | "clouded out"
  failed         | "the telescope failed"
  timed_out      | "no answer in time"
  unneeded       | "no alert needs it now"
  redirected     | "the new map has a better field"
  out_of_sight   | "no longer visible"
  stopped        | "the worker is stopping"
}

// `covered` and `covered_twice` are probabilities, from 0 to 1.
pub data Report { alert: Text, revision: Int, retracted: Bool, covered: F64, covered_twice: F64 }

// The four probabilities add up to the total of the alert's newest map.
pub data Status {
  alert: Text,
  done: F64,
  to_do: F64,
  out_of_reach: F64,
  outside_region: F64,
  unreachable_patches: List<Text>,
}

// A revision that's no newer than the one in use, or whose alert is retracted.
pub data Ignored { alert: Text, revision: Int, retracted: Bool }

// The assignment with this id, if these events have given it and haven't ended it.
pub spec fn standing(events: [Event], id: Int) -> Assignment? {
  last = events.last() else return none
  match last {
    :assigned(job) if job.id == id => job
    :observed(look) if look.id == id => none
    :returned(job) if job.id == id => none
    else => standing(events[..events.size - 1], id)
  }
}

data Entry is Json { at: Moment, event: format.Flat<Event> }

pub type Style = text | json

// Returns a line for each event.
pub fn Style.lines(self, events: [Event], at: Moment) -> Text {
  events
    .map(event => match self {
      :text => "{at} {event.sentence()}\n"
      :json => "{json.encode(Entry { at, event: format.Flat(event) })}\n"
    })
    .join("")
}

fn Event.sentence(self) -> Text {
  match self {
    :assigned(job) => {
      again = Set.of(job.second_looks)
      patches = job.patches.map(patch => if again.has(patch) { "{patch}(2nd)" } else { patch })
      "{job.telescope} #{job.id} takes {patches.join(" ")} for {job.alerts.join(" ")}"
    }
    :observed(look) => "{look.telescope} #{look.id} observed {look.patches.join(" ")}"
    :rejected(look) if look.patches.is_empty() => "no look to reject from {look.start}"
    :rejected(look) => "rejected {look.patches.join(" ")} from {look.start}"
    :returned(job) =>
      "{job.telescope} #{job.id} gives up {job.patches.join(" ")}: {job.reason.words}"
    :coverage(report) => {
      state = if report.retracted { "retracted" } else { "revision {report.revision}" }
      "{report.alert} {state}: {percent(report.covered)} covered, {percent(report.covered_twice)} twice"
    }
    :status(status) =>
      "{status.alert} status: {percent(status.done)} done, {percent(status.to_do)} to do, "
        + "{percent(status.out_of_reach)} out of reach, "
        + "{percent(status.outside_region)} outside the region"
    :ignored(notice) => {
      why = if notice.retracted { "the alert is retracted" } else { "it isn't newer" }
      "{notice.alert} revision {notice.revision} is ignored: {why}"
    }
  }
}

fn percent(probability: F64) -> Text { "{(probability * 100.0).to_fixed(2)}%" }
