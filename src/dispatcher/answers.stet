// How a job ends when its telescope answers, or doesn't answer in time.
part of dispatcher

pub type Outcome = observed | clouded | failed

spec fn Dispatcher.is_made(self, job: Job, outcome: Outcome, answered: Moment) -> Bool {
  outcome is :observed and job.pointing.exposure.end <= answered and not @is_late(job, answered)
}

spec fn look_made(job: Job, answered: Moment) -> Span {
  Span { start: job.pointing.exposure.start, end: answered }
}

// `now` is when the answer arrived. One for a job that has already ended is dropped, since its
// patches may have moved on.
pub fn Dispatcher.answer(edit self, id: Int, outcome: Outcome, now: Moment) {
  claim identical(self, old self) or any station in old @stations { station.job?.id == id }

  // It ends that job and no other. If it was observed on time, just its patches get the look.
  claim every i, station in old @stations {
    if station.job is some(job) and job.id == id {
      @stations[i].job is none
        and if (old self).is_made(job, outcome, now) {
          @looks.has_gained(old @looks, job.pointing.patches(), look_made(job, now))
        } else {
          identical(@looks, old @looks)
        }
    } else {
      identical(@stations[i].job, station.job)
    }
  }

  // The look that's printed is the one that's counted, since a later run may be fed it.
  claim every station in old @stations {
    if station.job is some(job) and job.id == id and (old self).is_made(job, outcome, now) {
      @events.get((old @events).size) is some(:observed(printed))
        and Span { start: printed.start, end: printed.end } == look_made(job, now)
        and names_patches_of(printed.patches, job, @site)
    }
  }

  telescope = @stations.find_where(station => station.job?.id == id) else return
  if @has_timed_out(telescope, now) { return @miss(telescope, :timed_out, now) }

  is_over = @stations[telescope].job is some(job) and job.pointing.exposure.end <= now
  match outcome {
    :observed if is_over => @complete(telescope, now)
    :clouded => @miss(telescope, :clouded, now)
    :observed | :failed => @miss(telescope, :failed, now)
  }
}

fn Dispatcher.complete(edit self, telescope: Size, now: Moment) {
  job = @stations[telescope].finish()
  @misses.note_look(telescope)

  // A telescope that answers late may have exposed late, so the gap runs from its answer.
  look = Span { start: job.pointing.exposure.start, end: now }
  @events.push(observed(@site, telescope, job, look))
  @record(job.pointing.patches(), look)
}

fn Dispatcher.miss(edit self, telescope: Size, miss: Miss, now: Moment) {
  claim changes_only_job(old self, self, telescope) and @stations[telescope].job is none

  job = @stations[telescope].end()
  @misses.note_miss(telescope, miss, job.pointing.patches(), job.pointing.exposure.end, now)
  @events.push(returned(@site, telescope, job, miss.reason))
}

// ## Timeouts

spec fn Dispatcher.is_late(self, job: Job, now: Moment) -> Bool {
  job.pointing.exposure.end + @site.timeout <= now
}

// When the telescope's job times out, if it has one.
fn Dispatcher.timeout_at(self, telescope: Size) -> Moment? {
  (try @stations[telescope].job).pointing.exposure.end + @site.timeout
}

fn Dispatcher.has_timed_out(self, telescope: Size, now: Moment) -> Bool {
  @timeout_at(telescope) is some(limit) and limit <= now
}

fn Dispatcher.time_out(edit self, now: Moment) {
  claim @stations.size == (old @stations).size
  claim every i, station in old @stations {
    if station.job is some(job) and not @is_late(job, now) {
      identical(@stations[i].job, station.job)
    } else {
      @stations[i].job is none
    }
  }

  for telescope in 0..@stations.size {
    if @has_timed_out(telescope, now) { @miss(telescope, :timed_out, now) }
  }
}
