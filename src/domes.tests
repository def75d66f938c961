// Fake telescopes for the example observatory, which misbehave as they're told to, and keep their
// own log of what they did. They check each assignment against the rules that hold even if calls
// are lost or the worker is killed. `audit` checks the rest, for a night with neither.
import json
import server/scenarios { FakeResponse, PeerRequest, Peers }
import ./events { Assignment, Reason }

// What a telescope does with one assignment. With the last six, it's at work until it's called
// off.
pub type Conduct =
  | observes
  | answers_early  // by a clock that's a little fast
  | answers_late   // but before the timeout
  | clouded_at_once
  | clouded_at_end
  | sends_error
  | sends_nonsense
  | sends_no_outcome
  | hangs_up
  | answers_too_early
  | answers_too_late

data Exposure {
  job: Assignment,
  arrived: Moment,
  found_idle: Bool,  // whether its telescope had ended every earlier exposure by then
  conduct: Conduct,
  answers_at: Moment,
  called_off: Moment? = none,
}

// The assignments get the conducts in `script`, in order, and after that the sky is clear.
pub shared type Domes {
  pub script: List<Conduct> = [],
  pub confirms_cancellations: Bool = true,
  pub readonly canceled: List<Text> = [],  // the patches of each job that was called off, in order
  log: List<Exposure> = [],
}

pub fn Domes.new() -> Domes { Domes {} }

pub fn Domes.jobs(self) -> List<Assignment> { @log.map(exposure => exposure.job) }

pub Domes is Peers {
  fn respond(edit self, request: PeerRequest) -> FakeResponse {
    match request.route {
      ["POST", name, "exposures"] => {
        job = json.try_decode<Assignment>(request.body) else panic("that isn't an assignment")
        expect job.telescope == name and name == request.peer
        check_assignment(job, @jobs())

        found_idle = @log.all(other => other.job.telescope != name or other.is_over(request.at))
        conduct = @script.get(@log.size) else :observes
        answers_at = max(conduct.answer_time(job, request.at), request.at)
        @log.push(Exposure { job, arrived: request.at, found_idle, conduct, answers_at })

        // A delay is in whole milliseconds. A plain answer's is rounded down, so that the worker
        // has to hold it until an exposure's end that falls between two of them.
        delay = answers_at - request.at
        delay_ms = if conduct is :observes { delay.ms() } else { delay.micros().ceil_div(1000) }
        FakeResponse { ..conduct.reply(), delay_ms }
      }
      ["DELETE", name, "exposures", id] => {
        for edit exposure in @log {
          if exposure.job.telescope == name and "{exposure.job.id}" == id {
            exposure.called_off = request.at
            @canceled.push(exposure.job.patches.join(" "))
          }
        }

        FakeResponse { status: 204, delay_ms: if @confirms_cancellations { 0 } else { 3_600_000 } }
      }
      else => panic("a telescope has no such route")
    }
  }
}

// In the example, only wide can see the patches b1 to b3, and the minimum gap is half an hour.
fn check_assignment(job: Assignment, earlier: [Assignment]) {
  expect not earlier.any(other => other.id == job.id)
  expect job.telescope == "wide" or not job.patches.any(patch => patch.starts_with("b"))
  for patch in job.second_looks {
    expect earlier.any(first => first.patches.has(patch) and job.start - first.end >= 30m)
  }
}

fn Conduct.answer_time(self, job: Assignment, now: Moment) -> Moment {
  match self {
    :observes | :clouded_at_end => job.end
    :answers_early => job.end - 500ms
    :answers_too_early => job.end - 2s
    :answers_late => job.end + 29s
    :answers_too_late => job.end + 31s
    :clouded_at_once | :sends_error | :sends_nonsense | :sends_no_outcome | :hangs_up => now
  }
}

fn Conduct.reply(self) -> FakeResponse {
  observed = `{"outcome":"observed"}`
  match self {
    :observes | :answers_early | :answers_late | :answers_too_early
      | :answers_too_late => FakeResponse { body: observed }
    :clouded_at_once | :clouded_at_end => FakeResponse { body: `{"outcome":"clouded"}` }
    :sends_error => FakeResponse { status: 500, body: observed }
    :sends_nonsense => FakeResponse { body: `{"outcome":"maybe"}` }
    :sends_no_outcome => FakeResponse {}
    :hangs_up => FakeResponse { status: 0 }
  }
}

// Why the worker has to give up the job, unless it has withdrawn it first.
table Conduct.reason(self) -> Reason? {
  :observes or :answers_early or :answers_late => none
  :clouded_at_once or :clouded_at_end          => :clouded
  :sends_error or :sends_nonsense or :sends_no_outcome or :hangs_up => :failed
  :answers_too_early                           => :failed
  :answers_too_late                            => :timed_out
}

fn Exposure.is_over(self, now: Moment) -> Bool {
  (@called_off is some(moment) and moment <= now)
    or (@conduct.reason() is none | some(:clouded) and @answers_at <= now)
}

// The example's patches are a degree wide, and these are their centers.
table center(patch: Str) -> (F64, F64) {
  "a1" => (197.0, -25.0)
  "a2" => (197.0, -24.0)
  "a3" => (197.0, -23.0)
  "a4" => (197.0, -22.0)
  "b1" => (230.0, 10.0)
  "b2" => (230.0, 11.0)
  "b3" => (230.0, 12.0)
  "c1" => (210.0, -5.0)
  else => panic("no map has that patch")
}

// Patches that share a field are all at one ra.
fn check_pointing(job: Assignment) {
  (radius, exposure) = if job.telescope == "wide" { (1.6, 120s) } else { (0.5, 60s) }
  expect job.end - job.start == exposure and not job.patches.is_empty()
  for patch in job.patches {
    (ra, dec) = center(patch)
    expect ra == job.ra and (dec - job.dec).abs() + 0.5 <= radius
  }
}

// The fields of the worker's JSON lines that the audit reads.
data Line is json.Json {
  type: Text,
  at: Moment,
  id: Int? = none,
  reason: Reason? = none,
  end: Moment? = none,
}

fn lines_of(output: Str) -> List<Line> { output.lines().map(line => json.decode<Line>(line)) }

fn Line.is_withdrawal(self) -> Bool { @reason is some(:unneeded | :redirected) }

// Checks a finished run of the example night, given what it printed with --json.
pub fn Domes.audit(self, output: Str) {
  for exposure in @log {
    expect exposure.arrived <= exposure.job.start and exposure.found_idle
    check_pointing(exposure.job)
  }

  lines = lines_of(output)
  var arrived = 0
  for given in lines.filter(line => line.type == "assigned") {
    [_, ended] = lines.filter(line => line.id == given.id) else panic("a job ends just once")
    if @log.find_where(exposure => exposure.job.id == given.id) is some(index) {
      @check_ending(index, ended)
      arrived += 1
    } else {
      // A job can be withdrawn while it waits for the one before it to be called off.
      expect ended.is_withdrawal() and ended.at - given.at <= 2s and not @confirms_cancellations
    }
  }

  expect arrived == @log.size
  for patch in ["a3", "a4", "b1", "b2", "b3"] { expect @has_two_looks(patch) }
}

fn Domes.check_ending(self, index: Size, ended: Line) {
  exposure = @log[index]
  if ended.is_withdrawal() {
    expect ended.at <= exposure.answers_at + 1s
  } else {
    expect ended.reason == exposure.conduct.reason()
  }

  if ended.end is some(end) { expect exposure.job.end <= end <= ended.at }

  // The telescope stops at once, and has stopped before another starts on one of its patches.
  expect exposure.is_over(ended.at + 1s)
  for later in @log[index + 1..] {
    if later.job.patches.any(patch => exposure.job.patches.has(patch)) {
      expect exposure.is_over(later.job.start)
    }
  }
}

// Whether two good pictures of the patch were taken, at least half an hour apart.
fn Domes.has_two_looks(self, patch: Str) -> Bool {
  taken = @log.filter(exposure => {
    exposure.job.patches.has(patch)
      and exposure.conduct.reason() is none
      and exposure.called_off is none
  })

  taken.any(
    first => taken.any(second => second.job.start - max(first.job.end, first.answers_at) >= 30m)
  )
}
