// One telescope, what it can see, and the job that it's on.
import ./alerts { Need }
import ./planner { Planner, Pointing }
import ./sky { Patch }
import ./visibility { Visibility, is_within }

pub data Job { id: Int, pointing: Pointing }

// Windows that are in force from this moment on, until others replace them.
data Forecast { from: Moment, sight: Visibility }

spec fn in_force(forecasts: [Forecast], moment: Moment) -> Visibility? {
  last = forecasts.last() else return none
  if last.from <= moment { last.sight } else { in_force(forecasts[..forecasts.size - 1], moment) }
}

pub type Station {
  pub readonly planner: Planner,
  pub readonly sight: Visibility,  // the newest windows, since no decision depends on the past
  pub readonly job: Job? = none,
  // The windows that its job was assigned by, and all that have come since.
  forecasts: ProofOnly<List<Forecast>> = proof_only([]),
}
  // A telescope only ever has patches that it can see for the whole exposure, by the windows that
  // are in force at each moment of it.
  claim if @job is some(job) {
    every moment: Moment {
      if job.pointing.exposure.start <= moment < job.pointing.exposure.end {
        in_force(@forecasts, moment) is some(sight) and job.pointing.is_in_sight(sight, moment)
      }
    }
  }

pub fn Station.new(take planner: Planner) -> Station {
  Station { planner, sight: Visibility.new([]) }
}

// The needs that its job was assigned for.
pub fn Station.booked(self) -> [Need] {
  claim if @job is some(job) { result == job.pointing.needs } else { result.is_empty() }

  if @job is some(job) { job.pointing.needs } else { [] }
}

pub spec fn Station.holds(self, patch: Patch) -> Bool {
  any need in @booked() { need.patch == patch }
}

pub fn Station.begin_wait(edit self, limit: Moment) { @planner.begin_wait(limit) }

pub fn Station.begin(edit self, take job: Job) {
  proved require @job is none, job.pointing.is_visible(@sight)

  @planner.begin_turn(job.pointing)
  @forecasts = proof_only([Forecast { from: job.pointing.exposure.start, sight: @sight }])
  @job = job
}

pub fn Station.end(edit self) -> Job { @job.take() else panic("only a running job is ended") }

// Ends a job that was carried out, so the telescope is known to have finished its turn.
pub fn Station.finish(edit self) -> Job {
  @planner.finish_turn()
  @end()
}

// Whether these windows agree with the ones in force, at every moment from their arrival on.
pub spec fn Station.already_has(self, sight: Visibility, arrival: Moment) -> Bool {
  every moment: Moment {
    if arrival <= moment and in_force(@forecasts, moment) is some(known) {
      every patch: Patch {
        is_within(sight.windows(patch), moment) == is_within(known.windows(patch), moment)
      }
    }
  }
}

// Replaces the windows from `arrival` on. Returns the running job if the rest of it no longer fits,
// and it has had to end.
pub fn Station.set_sight(edit self, take sight: Visibility, arrival: Moment) -> Job? {
  @sight = sight
  @forecasts = proof_only(@forecasts + [Forecast { from: arrival, sight: @sight }])
  if @job is some(job) and not job.pointing.can_finish(@sight, arrival) {
    @job.take()
  } else {
    none
  }
}
