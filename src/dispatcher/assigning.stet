// Putting free telescopes to work.
part of dispatcher

// Times out late jobs and puts free telescopes to work. Returns when to call it again if nothing
// else happens first, or none if there's nothing more to do until another notice comes.
pub fn Dispatcher.advance(edit self, now: Moment) -> Moment? {
  // A job that's late is ended. Any other goes on, unless a revision redirects it.
  claim every i, station in old @stations {
    if station.job is some(job) {
      if (old self).is_late(job, now) {
        @stations[i].job?.id != job.id
      } else if (old self).is_settled(job) {
        identical(@stations[i].job, station.job)
      }
    }
  }

  // No exposure is given up that there was time to finish.
  claim every i, station in old @stations {
    if station.job is some(job) and not (old self).is_late(job, now) {
      is_kept_or_hastened(job, @stations[i].job, i, @site)
    }
  }

  // A new job has only patches that an active alert wants.
  claim every i in 0..@stations.size { is_same_or_new(old self, self, i) }

  // A revision has just one chance to redirect a job.
  claim @just_revised.is_empty()

  @time_out(now)
  if not @just_revised.is_empty() {
    // Free telescopes go first, so that no exposure is given up for a field that one could take.
    _ = @employ_all(now)
    @redirect_all(now)
    @just_revised.clear()
  }

  @employ_all(now)
}

// Whether the telescope's job is the one it had, or else a new one that's wanted, or none.
spec fn is_same_or_new(before: Dispatcher, after: Dispatcher, telescope: Size) -> Bool {
  telescope < min(before.stations.size, after.stations.size)
    and (identical(after.stations[telescope].job, before.stations[telescope].job)
      or if after.stations[telescope].job is some(job) {
        job.id >= before.next_id and before.is_all_wanted(job.pointing)
      })
}

spec fn only_fills_vacancies(before: Dispatcher, after: Dispatcher) -> Bool {
  identical(after.alerts, before.alerts)
    and identical(after.looks, before.looks)
    and after.next_id >= before.next_id
    and after.stations.size == before.stations.size
    and every i, station in before.stations {
      is_same_or_new(before, after, i)
        and (station.job is none or identical(after.stations[i].job, station.job))
    }
}

fn Dispatcher.employ_all(edit self, now: Moment) -> Moment? {
  claim only_fills_vacancies(old self, self)

  var wake: Moment? = none
  for telescope in copy @misses.order { wake = sooner(wake, @employ(telescope, now)) }
  wake
}

// Gives a telescope a job if it's free and has one to do. Returns when it next needs attention.
fn Dispatcher.employ(edit self, telescope: Size, now: Moment) -> Moment? {
  claim only_fills_vacancies(old self, self)

  station = @stations[telescope]
  if station.job is not none { return @timeout_at(telescope) }
  if @misses.end_of_rest(telescope, now) is some(rested) { return rested }
  queue = @queue(telescope, now)
  waits = @misses.waits(telescope)
  plan = station.planner.plan(queue, station.sight, waits, now, @lead)
  if plan is :point(pointing) {
    @assign(telescope, pointing)
    return @timeout_at(telescope)
  }

  retry = waits.next_retry(station.planner.telescope, queue, station.sight, now)
  :wait_until(moment, limit) = plan else return retry
  @stations[telescope].begin_wait(limit)
  sooner(moment, retry)
}

// Every look that an active alert still needs, at a patch that no other telescope has. It's worked
// out afresh, so a patch is back in the queue as soon as its job ends, however that happened. The
// telescope's own patches are in it, since a redirection would free them.
fn Dispatcher.queue(self, telescope: Size, now: Moment) -> List<Need> {
  claim every need in result {
    need.respects_gap(@looks, need.due)
      and every i, station in @stations { i == telescope or not station.holds(need.patch) }
  }

  // Nothing else is in the queue, and nothing is left out of it.
  claim every need: Need {
    result.has(need)
      == (@alerts.has_need(@looks, need, now)
        and every i, station in @stations { i == telescope or not station.holds(need.patch) })
  }

  var booked = Set<Patch>()
  for done, station in @stations {
    invariant every patch: Patch {
      booked.has(patch) == any i in 0..done { i != telescope and @stations[i].holds(patch) }
    }

    if done == telescope { continue }
    spec earlier = booked
    for at, need in station.booked() {
      invariant every patch: Patch {
        booked.has(patch)
          == (earlier.has(patch) or any other in station.booked()[..at] { other.patch == patch })
      }

      booked.add(need.patch)
    }
  }

  @alerts.needs(@looks, now).filter(need => not booked.has(need.patch))
}

spec fn Dispatcher.is_all_wanted(self, pointing: Pointing) -> Bool {
  every need in pointing.needs {
    any _, search in @alerts.active { search.wants(@looks, need.patch, pointing.exposure.start) }
  }
}

fn Dispatcher.assign(edit self, telescope: Size, pointing: Pointing) {
  proved require telescope < @stations.size and @stations[telescope].job is none
  proved require pointing.is_visible(@stations[telescope].sight)
  proved require every need in pointing.needs {
    need.respects_gap(@looks, pointing.exposure.start)
      and every station in @stations { not station.holds(need.patch) }
  }

  // Whatever a need says of itself, an active alert wants a look at its patch at that time.
  proved require @is_all_wanted(pointing)
  claim changes_only_job(old self, self, telescope)
  claim @stations[telescope].job is some(job)
    and job.id == old @next_id
    and identical(job.pointing, pointing)

  @events.push(@assigned(telescope, @next_id, pointing))
  @stations[telescope].begin(Job { id: @next_id, pointing })
  @next_id += 1
}
