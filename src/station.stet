// One telescope, what it can see, and the job that it's on.
import ./alerts { Need }
import ./planner { Planner, Pointing }
import ./sky { Patch }
import ./visibility { Visibility }

pub data Job { id: Int, pointing: Pointing }

pub type Station {
  pub planner: Planner,
  pub readonly sight: Visibility,
  pub readonly job: Job? = none,
  pub rests_until: Moment? = none,
  pub missed: Set<Patch> = Set(),  // since it last made a look
}
  // A telescope only ever has patches that it can see for the whole exposure.
  claim if @job is some(job) { job.pointing.is_visible(@sight) }

pub fn Station.new(take planner: Planner) -> Station {
  Station { planner, sight: Visibility.new([]) }
}

// The needs that its job was assigned for.
pub fn Station.booked(self) -> [Need] {
  claim if @job is some(job) { result == job.pointing.needs } else { result.is_empty() }

  if @job is some(job) { job.pointing.needs } else { [] }
}

pub spec fn Station.holds(self, patch: Patch) -> Bool {
  any need in @booked() { need.patch == patch }
}

pub fn Station.begin(edit self, take job: Job) {
  proved require @job is none, job.pointing.is_visible(@sight)

  @planner.begin_turn(job.pointing)
  @job = job
}

pub fn Station.end(edit self) -> Job { @job.take() else panic("only a running job is ended") }

// Returns the running job if it no longer fits, and has had to end.
pub fn Station.set_sight(edit self, take sight: Visibility) -> Job? {
  @sight = sight
  if @job is some(job) and not job.pointing.is_visible(@sight) { @job.take() } else { none }
}
