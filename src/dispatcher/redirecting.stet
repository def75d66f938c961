// Moving a busy telescope to a better field after a revision.
part of dispatcher

// Whether the job is safe from being redirected.
spec fn Dispatcher.is_settled(self, job: Job) -> Bool {
  @just_revised.is_empty() or any id, search in @alerts.active {
    not @just_revised.has(id) and job.pointing.is_wanted_by(search, @looks)
  }
}

// Whether the job goes on, or has given way to one that begins too soon for the telescope to have
// finished the first, turned from its field and settled.
spec fn is_kept_or_hastened(job: Job, after: Job?, telescope: Size, site: Observatory) -> Bool {
  after is some(next)
    and (identical(next, job)
      or if site.turn_time(telescope, job.pointing.center, next.pointing.center) returns turn {
        next.pointing.exposure.start < job.pointing.exposure.end + turn
      })
}

spec fn keeps_settled_jobs(before: Dispatcher, after: Dispatcher) -> Bool {
  after.next_id >= before.next_id
    and after.stations.size == before.stations.size
    and every i, station in before.stations {
      is_same_or_new(before, after, i)
        and if station.job is some(job) and before.is_settled(job) {
          identical(after.stations[i].job, station.job)
        }
    }
}

fn Dispatcher.redirect_all(edit self, now: Moment) {
  proved require not @just_revised.is_empty()
  claim keeps_settled_jobs(old self, self)
  claim every i, station in old @stations {
    if station.job is some(job) { is_kept_or_hastened(job, @stations[i].job, i, @site) }
  }

  for telescope in 0..@stations.size {
    invariant keeps_settled_jobs(old self, self)
    invariant every i, station in old @stations {
      if i >= telescope {
        identical(@stations[i].job, station.job)
      } else if station.job is some(job) {
        is_kept_or_hastened(job, @stations[i].job, i, @site)
      }
    }

    @redirect(telescope, now)
  }
}

// Gives up a job that only serves alerts that were just revised, if another field now offers more
// worth per second than finishing it does.
fn Dispatcher.redirect(edit self, telescope: Size, now: Moment) {
  proved require not @just_revised.is_empty()
  claim keeps_settled_jobs(old self, self)
  claim every i, station in old @stations {
    if i != telescope {
      identical(@stations[i].job, station.job)
    } else if station.job is some(job) {
      is_kept_or_hastened(job, @stations[i].job, i, @site)
    }
  }

  station = @stations[telescope]
  current = (station.job else return).pointing
  remaining = current.exposure.end - now
  if remaining <= 0s { return }

  var worth = 0
  for id, search in @alerts.active {
    if current.serves(search, @looks) and not @just_revised.has(id) { return }
    worth += current.worth(search, @looks)
  }

  queue = @queue(telescope, now)
  waits = @misses.waits(telescope)
  :point(other) =
    station.planner.plan(queue, station.sight, waits, now, lead: remaining) else return

  // There may be time to finish first. The plan's own turn is no guide to that, since it allows for
  // a job that's cut short.
  turn = @site.turn_time(telescope, current.center, other.center)
  if current.exposure.end + turn <= other.exposure.start { return }

  other_worth = other.needs.sum(need => need.worth)
  if rate(other_worth, other.exposure.end - now) > rate(worth, remaining) {
    @cancel(telescope, :redirected)
    @assign(telescope, other)
  }
}
