// All of the worker's state, and every change to it. Nothing here waits or reads a clock: a caller
// passes on what has happened, calls `advance`, and acts on the events that result.
import ./alerts { Alert, Alerts, Coverage, Need, Terms }
import ./events {
  Assignment, Event, Ignored, Observation, Reason, Rejection, Report, Return, Status, standing,
}
import ./ledger { Ledger }
import ./looks { Looks, Span }
import ./misses { Miss, Misses }
import ./moments { sooner }
import ./notices { Notice }
import ./observatory { Observatory }
import ./planner { Planner, Pointing, patches_of, rate }
import ./sky { Patch }
import ./station { Job, Station }
import ./status
import ./visibility { Visibility }

// The looks as they were just before a rejection, which came after the jobs below `next_id`.
data PastLooks { looks: Looks, next_id: Int }

pub type Dispatcher {
  site: Observatory,
  alerts: Alerts,
  looks: Looks,
  ledger: Ledger = Ledger.new(),
  stations: List<Station>,
  misses: Misses,
  next_id: Int,
  lead: Duration,                   // how long before a turn has to begin its job may be assigned
  just_revised: Set<Text> = Set(),  // since the last call of `advance`
  events: List<Event> = [],
  taken: ProofOnly<List<Event>> = proof_only([]),  // every event that `take_events` has returned
  past: ProofOnly<List<PastLooks>> = proof_only([]),
}
  // The gap, the timeout and the places that the claims mention are the ones that were configured.
  claim @looks.minimum_gap == @site.minimum_gap
  claim every pub method { identical(@site, old @site) }

  // The running totals are never out of date.
  claim @ledger.is_right(@alerts, @looks)

  // No second look is ever assigned sooner than the minimum gap after a first. That first look
  // still stands, unless it was rejected while the job was running.
  claim every station in @stations {
    if station.job is some(job) {
      every need in job.pointing.needs {
        need.respects_gap(@looks, job.pointing.exposure.start) or any then in @past {
          job.id < then.next_id and need.respects_gap(then.looks, job.pointing.exposure.start)
        }
      }
    }
  }

  claim every then in @past { then.next_id <= @next_id }
  claim every pub method except [apply] { identical(@past, old @past) }

  // No patch is with two telescopes at once.
  claim every i in 0..@stations.size {
    every j in 0..@stations.size {
      i == j or every need in @stations[i].booked() { not @stations[j].holds(need.patch) }
    }
  }

  // No id is used twice, so an answer can't be taken for another job's.
  claim every i, station in @stations {
    if station.job is some(job) {
      job.id < @next_id and every j, other in @stations { i == j or other.job?.id != job.id }
    }
  }

  // The assignments that the events have given, and not ended, are the jobs that are running.
  claim every i, station in @stations {
    if station.job is some(job) {
      standing(@taken + @events, job.id) is some(sent) and describes(sent, job, i, @site)
    }
  }

  claim every id: Int {
    standing(@taken + @events, id) is none or any station in @stations { station.job?.id == id }
  }

  // A look is only recorded when a telescope or a notice says that it was made.
  claim every pub method except [apply, answer] { identical(@looks, old @looks) }

  // Only a notice changes the maps, the terms or the windows.
  claim every pub method except [apply] {
    identical(@alerts, old @alerts) and keeps_windows(old self, self)
  }

  // Only a revision can have a job redirected, and only at the next call of `advance`.
  claim every pub method except [apply, advance] { identical(@just_revised, old @just_revised) }

// Whether an assignment names this telescope, and has the job's place, times and patches.
spec fn describes(sent: Assignment, job: Job, telescope: Size, site: Observatory) -> Bool {
  sent.id == job.id
    and site.telescopes.get(telescope)?.name == sent.telescope
    and site.patches.get(job.pointing.center) is some(center)
    and identical(sent.ra, center.ra)
    and identical(sent.dec, center.dec)
    and sent.start == job.pointing.exposure.start
    and sent.end == job.pointing.exposure.end
    and names_patches_of(sent.patches, job, site)
}

spec fn names_patches_of(names: [Text], job: Job, site: Observatory) -> Bool {
  needs = job.pointing.needs
  has_no_others = every name in names {
    any need in needs { site.patches.get(need.patch)?.name == name }
  }

  has_no_others and every need in needs {
    site.patches.get(need.patch) is some(entry) and names.has(entry.name)
  }
}

pub fn Dispatcher.new(site: Observatory, first_id: Int = 1, lead: Duration = 0s) -> Dispatcher {
  claim every id: Text { result.alerts.terms_of(id) == site.terms() }

  // At first, nothing has been seen and nothing is in sight.
  claim identical(result.site, site) and result.looks.by_patch.is_empty()
  claim every station in result.stations {
    every patch: Patch {
      every moment: Moment {
        not visibility.is_within(station.sight.windows(patch), moment)
      }
    }
  }

  Dispatcher {
    site,
    alerts: Alerts.new(site.terms()),
    looks: Looks.new(site.minimum_gap),
    stations: site.telescopes.map(telescope => Station.new(Planner.new(site, telescope))),
    misses: Misses.new(site),
    next_id: first_id,
    lead,
  }
}

pub fn Dispatcher.take_events(edit self) -> List<Event> {
  claim identical(result, old @events)
    and identical(@taken, old @taken + result)
    and @events.is_empty()

  @taken = proof_only(@taken + @events)
  replace(edit @events, [])
}

// ## Notices

pub fn Dispatcher.apply(edit self, take notice: Notice) {
  // What each kind of notice does. Each rule stands above the function that carries it out.
  claim match old notice {
    :alert(id, alert) => is_receipt(old self, self, id, alert)
    :retraction(id) => is_retraction(old self, self, id)
    :terms(id, terms) => is_change_of_terms(old self, self, id, terms)
    :visibility(telescope, sight, arrival) =>
      is_change_of_sight(old self, self, telescope, sight, arrival)
    :observed(patches, look) => is_outside_look(old self, self, patches, look)
    :rejected(patches, start) => is_rejection(old self, self, patches, start)
    :report | :status(_) => only_makes_events(old self, self)
  }

  // What the other kinds leave alone.
  claim old notice is :alert(_, _) | :retraction(_) | :terms(_, _)
    or identical(@alerts, old @alerts)
  claim old notice is :alert(_, _) or identical(@just_revised, old @just_revised)
  claim old notice is :observed(_, _) | :rejected(_, _) or identical(@looks, old @looks)
  claim old notice is :rejected(_, _) or identical(@past, old @past)
  claim old notice is :visibility(_, _, _) or keeps_windows(old self, self)

  match take notice {
    :alert(id, alert) => @receive(id, alert)
    :retraction(id) => @retract(id)
    :terms(id, terms) => @set_terms(id, terms)
    :visibility(telescope, sight, arrival) => @set_visibility(telescope, sight, arrival)
    :observed(patches, look) => @take_outside_look(patches, look)
    :rejected(patches, start) => @reject(patches, start)
    :report => @report()
    :status(now) => @report_status(now)
  }
}

spec fn only_makes_events(before: Dispatcher, after: Dispatcher) -> Bool {
  identical(after, Dispatcher { ..before, events: after.events })
}

spec fn keeps_windows(before: Dispatcher, after: Dispatcher) -> Bool {
  after.stations.size == before.stations.size
    and every i, station in before.stations { identical(after.stations[i].sight, station.sight) }
}

// A job goes on, unchanged, if an active alert now wants it. Otherwise it's canceled.
spec fn keeps_only_needed_jobs(before: Dispatcher, after: Dispatcher) -> Bool {
  after.stations.size == before.stations.size and every i, station in before.stations {
    if station.job is some(job) and any _, search in after.alerts.active {
      job.pointing.is_wanted_by(search, after.looks)
    } {
      identical(after.stations[i].job, station.job)
    } else {
      after.stations[i].job is none
    }
  }
}

fn Dispatcher.cancel_unneeded(edit self) {
  claim identical(@alerts, old @alerts) and identical(@looks, old @looks)
  claim keeps_only_needed_jobs(old self, self)

  for telescope in 0..@stations.size {
    job = @stations[telescope].job else continue
    if not @alerts.active.any((_, search) => job.pointing.serves(search, @looks)) {
      @cancel(telescope, :unneeded)
    }
  }
}

// An alert's map is replaced exactly when a higher revision comes and it isn't retracted. Only an
// alert that already had a map counts as revised.
spec fn is_receipt(before: Dispatcher, after: Dispatcher, id: Str, alert: Alert) -> Bool {
  after.alerts.has_received(before.alerts, id, alert)
    and if before.alerts.is_news(id, alert) {
      keeps_only_needed_jobs(before, after) and every revised in after.just_revised {
        before.just_revised.has(revised) or (revised == id and before.alerts.active.has(id))
      }
    } else {
      only_makes_events(before, after)
    }
}

fn Dispatcher.receive(edit self, id: Str, take alert: Alert) {
  claim is_receipt(old self, self, id, old alert)

  revision = alert.revision
  is_revision = @alerts.active.has(id)
  verdict = @alerts.receive(id, alert)
  if verdict is not :accepted {
    @events.push(:ignored(Ignored { alert: id, revision, retracted: verdict is :retracted }))
    return
  }

  @ledger.open(id, @alerts.active[id].alert, @looks)
  @events.push(@coverage(id, @alerts.active[id].alert))
  if is_revision { @just_revised.add(id) }
  @cancel_unneeded()
}

spec fn is_retraction(before: Dispatcher, after: Dispatcher, id: Str) -> Bool {
  after.alerts.has_retracted(before.alerts, id) and keeps_only_needed_jobs(before, after)
}

fn Dispatcher.retract(edit self, id: Str) {
  claim is_retraction(old self, self, id)

  last = copy @alerts.active.get(id)?.alert
  @alerts.retract(id)
  @ledger.close(id)
  if last is some(alert) { @events.push(@coverage(id, alert)) }
  @cancel_unneeded()
}

spec fn is_change_of_terms(before: Dispatcher, after: Dispatcher, id: Str, terms: Terms) -> Bool {
  after.alerts.has_taken_terms(before.alerts, id, terms) and keeps_only_needed_jobs(before, after)
}

fn Dispatcher.set_terms(edit self, id: Str, terms: Terms) {
  claim is_change_of_terms(old self, self, id, terms)

  @alerts.set_terms(id, terms)
  @cancel_unneeded()
}

// Only this telescope gets the windows. They end its job just when they leave a hole in what
// remains of it, and never if they change nothing from their arrival on.
spec fn is_change_of_sight(
  before: Dispatcher,
  after: Dispatcher,
  telescope: Size,
  sight: Visibility,
  arrival: Moment,
) -> Bool {
  after.stations.size == before.stations.size and every i, station in before.stations {
    if i == telescope {
      has_hole = station.job is some(job) and not job.pointing.stays_in_sight(sight, arrival)
      identical(after.stations[i].sight, sight)
        and not (has_hole and station.already_has(sight, arrival))
        and identical(after.stations[i].job, if has_hole { none } else { station.job })
    } else {
      identical(after.stations[i], station)
    }
  }
}

fn Dispatcher.set_visibility(edit self, telescope: Size, take sight: Visibility, arrival: Moment) {
  claim is_change_of_sight(old self, self, telescope, old sight, arrival)

  if @stations[telescope].set_sight(sight, arrival) is some(job) {
    @events.push(returned(@site, telescope, job, :out_of_sight))
  }
}

spec fn is_outside_look(
  before: Dispatcher,
  after: Dispatcher,
  patches: [Patch],
  look: Span,
) -> Bool {
  after.looks.has_gained(before.looks, patches, look) and keeps_only_needed_jobs(before, after)
}

fn Dispatcher.take_outside_look(edit self, patches: [Patch], look: Span) {
  claim is_outside_look(old self, self, patches, look)

  @record(patches, look)
  @cancel_unneeded()
}

spec fn Dispatcher.present(self) -> PastLooks { PastLooks { looks: @looks, next_id: @next_id } }

spec fn is_rejection(
  before: Dispatcher,
  after: Dispatcher,
  patches: [Patch],
  start: Moment,
) -> Bool {
  after.looks.has_lost(before.looks, patches, start)
    and if any patch in patches { before.looks.has_look_from(patch, start) } {
      identical(after.past, before.past + [before.present()])
        and keeps_only_needed_jobs(before, after)
    } else {
      only_makes_events(before, after)
    }
}

// A running second look can lose its first. It goes on as a first look, unless the patch has
// another that's too recent.
fn Dispatcher.reject(edit self, patches: [Patch], start: Moment) {
  claim is_rejection(old self, self, patches, start)

  spec then = @present()
  lost = @ledger.amend(edit @looks, @alerts, patches, :reject(start))
  @events.push(:rejected(Rejection { patches: @site.names(lost), start }))
  if lost.is_empty() { return }
  @past = proof_only(@past + [then])
  @report_changed(lost)
  @cancel_unneeded()
}

spec fn changes_only_job(before: Dispatcher, after: Dispatcher, telescope: Size) -> Bool {
  identical(after.alerts, before.alerts)
    and identical(after.looks, before.looks)
    and after.next_id >= before.next_id
    and telescope < before.stations.size
    and after.stations.size == before.stations.size
    and every i, station in before.stations {
      identical(after.stations[i].sight, station.sight)
        and (i == telescope or identical(after.stations[i].job, station.job))
    }
}

fn Dispatcher.cancel(edit self, telescope: Size, reason: Reason) {
  claim changes_only_job(old self, self, telescope) and @stations[telescope].job is none

  job = @stations[telescope].end()
  @events.push(returned(@site, telescope, job, reason))
}

// ## Answers from the telescopes

pub type Outcome = observed | clouded | failed

spec fn Dispatcher.is_made(self, job: Job, outcome: Outcome, answered: Moment) -> Bool {
  outcome is :observed and job.pointing.exposure.end <= answered and not @is_late(job, answered)
}

spec fn look_made(job: Job, answered: Moment) -> Span {
  Span { start: job.pointing.exposure.start, end: answered }
}

// When the telescope's job times out, if it has one.
fn Dispatcher.timeout_at(self, telescope: Size) -> Moment? {
  (try @stations[telescope].job).pointing.exposure.end + @site.timeout
}

fn Dispatcher.has_timed_out(self, telescope: Size, now: Moment) -> Bool {
  @timeout_at(telescope) is some(limit) and limit <= now
}

// `now` is when the answer arrived. One for a job that has already ended is dropped, since its
// patches may have moved on.
pub fn Dispatcher.answer(edit self, id: Int, outcome: Outcome, now: Moment) {
  claim identical(self, old self) or any station in old @stations { station.job?.id == id }

  // It ends that job and no other. If it was observed on time, just its patches get the look.
  claim every i, station in old @stations {
    if station.job is some(job) and job.id == id {
      @stations[i].job is none
        and if (old self).is_made(job, outcome, now) {
          @looks.has_gained(old @looks, job.pointing.patches(), look_made(job, now))
        } else {
          identical(@looks, old @looks)
        }
    } else {
      identical(@stations[i].job, station.job)
    }
  }

  // The look that's printed is the one that's counted, since a later run may be fed it.
  claim every station in old @stations {
    if station.job is some(job) and job.id == id and (old self).is_made(job, outcome, now) {
      @events.get((old @events).size) is some(:observed(printed))
        and Span { start: printed.start, end: printed.end } == look_made(job, now)
        and names_patches_of(printed.patches, job, @site)
    }
  }

  telescope = @stations.find_where(station => station.job?.id == id) else return
  if @has_timed_out(telescope, now) { return @miss(telescope, :timed_out, now) }

  is_over = @stations[telescope].job is some(job) and job.pointing.exposure.end <= now
  match outcome {
    :observed if is_over => @complete(telescope, now)
    :clouded => @miss(telescope, :clouded, now)
    :observed | :failed => @miss(telescope, :failed, now)
  }
}

fn Dispatcher.complete(edit self, telescope: Size, now: Moment) {
  job = @stations[telescope].finish()
  @misses.note_look(telescope)

  // A telescope that answers late may have exposed late, so the gap runs from its answer.
  look = Span { start: job.pointing.exposure.start, end: now }
  patches = job.pointing.patches()
  @events.push(:observed(Observation {
    id: job.id,
    telescope: @site.telescopes[telescope].name,
    patches: @site.names(patches),
    start: look.start,
    end: look.end,
  }))

  @record(patches, look)
}

fn Dispatcher.record(edit self, patches: [Patch], look: Span) {
  claim @looks.has_gained(old @looks, patches, look)

  _ = @ledger.amend(edit @looks, @alerts, patches, :record(look))
  @report_changed(patches)
}

fn Dispatcher.miss(edit self, telescope: Size, miss: Miss, now: Moment) {
  claim changes_only_job(old self, self, telescope) and @stations[telescope].job is none

  job = @stations[telescope].end()
  @misses.note_miss(telescope, miss, job.pointing.patches(), job.pointing.exposure.end, now)
  @events.push(returned(@site, telescope, job, miss.reason))
}

// ## Assigning work

spec fn Dispatcher.is_late(self, job: Job, now: Moment) -> Bool {
  job.pointing.exposure.end + @site.timeout <= now
}

// Whether the job is safe from being redirected.
spec fn Dispatcher.is_settled(self, job: Job) -> Bool {
  @just_revised.is_empty() or any id, search in @alerts.active {
    not @just_revised.has(id) and job.pointing.is_wanted_by(search, @looks)
  }
}

// Whether the job goes on, or has given way to one that begins too soon for the telescope to have
// finished the first, turned from its field and settled.
spec fn is_kept_or_hastened(job: Job, after: Job?, telescope: Size, site: Observatory) -> Bool {
  after is some(next)
    and (identical(next, job)
      or if site.turn_time(telescope, job.pointing.center, next.pointing.center) returns turn {
        next.pointing.exposure.start < job.pointing.exposure.end + turn
      })
}

// Times out late jobs and puts free telescopes to work. Returns when to call it again if nothing
// else happens first, or none if there's nothing more to do until another notice comes.
pub fn Dispatcher.advance(edit self, now: Moment) -> Moment? {
  // A job that's late is ended. Any other goes on, unless a revision redirects it.
  claim every i, station in old @stations {
    if station.job is some(job) {
      if (old self).is_late(job, now) {
        @stations[i].job?.id != job.id
      } else if (old self).is_settled(job) {
        identical(@stations[i].job, station.job)
      }
    }
  }

  // No exposure is given up that there was time to finish.
  claim every i, station in old @stations {
    if station.job is some(job) and not (old self).is_late(job, now) {
      is_kept_or_hastened(job, @stations[i].job, i, @site)
    }
  }

  // A new job has only patches that an active alert wants.
  claim every i in 0..@stations.size { is_same_or_new(old self, self, i) }

  // A revision has just one chance to redirect a job.
  claim @just_revised.is_empty()

  @time_out(now)
  if not @just_revised.is_empty() {
    // Free telescopes go first, so that no exposure is given up for a field that one could take.
    _ = @employ_all(now)
    @redirect_all(now)
    @just_revised.clear()
  }

  @employ_all(now)
}

fn Dispatcher.time_out(edit self, now: Moment) {
  claim @stations.size == (old @stations).size
  claim every i, station in old @stations {
    if station.job is some(job) and not @is_late(job, now) {
      identical(@stations[i].job, station.job)
    } else {
      @stations[i].job is none
    }
  }

  for telescope in 0..@stations.size {
    if @has_timed_out(telescope, now) { @miss(telescope, :timed_out, now) }
  }
}

spec fn keeps_settled_jobs(before: Dispatcher, after: Dispatcher) -> Bool {
  after.next_id >= before.next_id
    and after.stations.size == before.stations.size
    and every i, station in before.stations {
      is_same_or_new(before, after, i)
        and if station.job is some(job) and before.is_settled(job) {
          identical(after.stations[i].job, station.job)
        }
    }
}

fn Dispatcher.redirect_all(edit self, now: Moment) {
  proved require not @just_revised.is_empty()
  claim keeps_settled_jobs(old self, self)
  claim every i, station in old @stations {
    if station.job is some(job) { is_kept_or_hastened(job, @stations[i].job, i, @site) }
  }

  for telescope in 0..@stations.size {
    invariant keeps_settled_jobs(old self, self)
    invariant every i, station in old @stations {
      if i >= telescope {
        identical(@stations[i].job, station.job)
      } else if station.job is some(job) {
        is_kept_or_hastened(job, @stations[i].job, i, @site)
      }
    }

    @redirect(telescope, now)
  }
}

// Gives up a job that only serves alerts that were just revised, if another field now offers more
// worth per second than finishing it does.
fn Dispatcher.redirect(edit self, telescope: Size, now: Moment) {
  proved require not @just_revised.is_empty()
  claim keeps_settled_jobs(old self, self)
  claim every i, station in old @stations {
    if i != telescope {
      identical(@stations[i].job, station.job)
    } else if station.job is some(job) {
      is_kept_or_hastened(job, @stations[i].job, i, @site)
    }
  }

  station = @stations[telescope]
  current = (station.job else return).pointing
  remaining = current.exposure.end - now
  if remaining <= 0s { return }

  var worth = 0
  for id, search in @alerts.active {
    if current.serves(search, @looks) and not @just_revised.has(id) { return }
    worth += current.worth(search, @looks)
  }

  queue = @queue(telescope, now)
  waits = @misses.waits(telescope)
  :point(other) =
    station.planner.plan(queue, station.sight, waits, now, lead: remaining) else return

  // There may be time to finish first. The plan's own turn is no guide to that, since it allows for
  // a job that's cut short.
  turn = @site.turn_time(telescope, current.center, other.center)
  if current.exposure.end + turn <= other.exposure.start { return }

  other_worth = other.needs.sum(need => need.worth)
  if rate(other_worth, other.exposure.end - now) > rate(worth, remaining) {
    @cancel(telescope, :redirected)
    @assign(telescope, other)
  }
}

// Whether the telescope's job is the one it had, or else a new one that's wanted, or none.
spec fn is_same_or_new(before: Dispatcher, after: Dispatcher, telescope: Size) -> Bool {
  telescope < min(before.stations.size, after.stations.size)
    and (identical(after.stations[telescope].job, before.stations[telescope].job)
      or if after.stations[telescope].job is some(job) {
        job.id >= before.next_id and before.is_all_wanted(job.pointing)
      })
}

spec fn only_fills_vacancies(before: Dispatcher, after: Dispatcher) -> Bool {
  identical(after.alerts, before.alerts)
    and identical(after.looks, before.looks)
    and after.next_id >= before.next_id
    and after.stations.size == before.stations.size
    and every i, station in before.stations {
      is_same_or_new(before, after, i)
        and (station.job is none or identical(after.stations[i].job, station.job))
    }
}

fn Dispatcher.employ_all(edit self, now: Moment) -> Moment? {
  claim only_fills_vacancies(old self, self)

  var wake: Moment? = none
  for telescope in copy @misses.order { wake = sooner(wake, @employ(telescope, now)) }
  wake
}

// Gives a telescope a job if it's free and has one to do. Returns when it next needs attention.
fn Dispatcher.employ(edit self, telescope: Size, now: Moment) -> Moment? {
  claim only_fills_vacancies(old self, self)

  station = @stations[telescope]
  if station.job is not none { return @timeout_at(telescope) }
  if @misses.end_of_rest(telescope, now) is some(rested) { return rested }
  queue = @queue(telescope, now)
  waits = @misses.waits(telescope)
  retry = waits.next_retry(station.planner.telescope, queue, station.sight, now)
  match station.planner.plan(queue, station.sight, waits, now, @lead) {
    :point(pointing) => @assign(telescope, pointing)
    :wait_until(moment, limit) => {
      @stations[telescope].begin_wait(limit)
      return sooner(moment, retry)
    }
    :nothing => return retry
  }

  @timeout_at(telescope)
}

// Every look that an active alert still needs, at a patch that no other telescope has. It's worked
// out afresh, so a patch is back in the queue as soon as its job ends, however that happened. The
// telescope's own patches are in it, since a redirection would free them.
fn Dispatcher.queue(self, telescope: Size, now: Moment) -> List<Need> {
  claim every need in result {
    need.respects_gap(@looks, need.due)
      and every i, station in @stations { i == telescope or not station.holds(need.patch) }
  }

  // Nothing else is in the queue, and nothing is left out of it.
  claim every need: Need {
    result.has(need)
      == (@alerts.has_need(@looks, need, now)
        and every i, station in @stations { i == telescope or not station.holds(need.patch) })
  }

  var booked = Set<Patch>()
  for done, station in @stations {
    invariant every patch: Patch {
      booked.has(patch) == any i in 0..done { i != telescope and @stations[i].holds(patch) }
    }

    if done == telescope { continue }
    spec earlier = booked
    for at, need in station.booked() {
      invariant every patch: Patch {
        booked.has(patch)
          == (earlier.has(patch) or any other in station.booked()[..at] { other.patch == patch })
      }

      booked.add(need.patch)
    }
  }

  @alerts.needs(@looks, now).filter(need => not booked.has(need.patch))
}

spec fn Dispatcher.is_all_wanted(self, pointing: Pointing) -> Bool {
  every need in pointing.needs {
    any _, search in @alerts.active { search.wants(@looks, need.patch, pointing.exposure.start) }
  }
}

fn Dispatcher.assign(edit self, telescope: Size, pointing: Pointing) {
  proved require telescope < @stations.size and @stations[telescope].job is none
  proved require pointing.is_visible(@stations[telescope].sight)
  proved require every need in pointing.needs {
    need.respects_gap(@looks, pointing.exposure.start)
      and every station in @stations { not station.holds(need.patch) }
  }

  // Whatever a need says of itself, an active alert wants a look at its patch at that time.
  proved require @is_all_wanted(pointing)
  claim changes_only_job(old self, self, telescope)
  claim @stations[telescope].job is some(job)
    and job.id == old @next_id
    and identical(job.pointing, pointing)

  @events.push(@assigned(telescope, @next_id, pointing))
  @stations[telescope].begin(Job { id: @next_id, pointing })
  @next_id += 1
}

// Cancels whatever is running, and gives the final report.
pub fn Dispatcher.stop(edit self) {
  claim every station in @stations { station.job is none }

  for telescope in 0..@stations.size {
    if @stations[telescope].job is not none { @cancel(telescope, :stopped) }
  }

  @report()
}

// ## Events

fn Dispatcher.report(edit self) {
  for id in @alerts.active.keys().sorted() { @events.push(@coverage(id, @alerts.active[id].alert)) }
  for id, last in @alerts.retracted {
    if last is some(alert) { @events.push(@coverage(id, alert)) }
  }
}

// Reports each active alert whose map has one of these patches.
fn Dispatcher.report_changed(edit self, patches: [Patch]) {
  for id, search in @alerts.active {
    if patches.any(patch => search.alert.map.has(patch)) {
      @events.push(@coverage(id, search.alert))
    }
  }
}

fn Dispatcher.coverage(self, id: Str, alert: Alert) -> Event {
  // A report is of the alert's newest map.
  proved require (@alerts.retracted.get(id) else @alerts.active.get(id)?.alert) is some(newest)
    and identical(newest, alert)
  claim result is :coverage(report)
    and report.alert == id
    and report.revision == alert.revision
    and any counted: Coverage {
      alert.has_coverage(@looks, counted)
        and identical(report.covered, F64(counted.once) / F64(alerts.certain))
        and identical(report.covered_twice, F64(counted.twice) / F64(alerts.certain))
    }

  covered = @ledger.coverage(@alerts, id, alert, @looks)
  :coverage(Report {
    alert: id,
    revision: alert.revision,
    retracted: @alerts.retracted.has(id),
    covered: fraction(covered.once),
    covered_twice: fraction(covered.twice),
  })
}

fn Dispatcher.report_status(edit self, now: Moment) {
  for id in @alerts.active.keys().sorted() { @events.push(@status_of(id, now)) }
}

fn Dispatcher.status_of(self, id: Str, now: Moment) -> Event {
  claim result is :status(printed)
    and printed.alert == id
    and @alerts.active.get(id) is some(search)
    and is_printed(status.tally(search, @looks, @stations, now), printed)

  tally = status.tally(@alerts.active[id], @looks, @stations, now)
  :status(Status {
    alert: id,
    done: fraction(tally.done),
    to_do: fraction(tally.to_do),
    out_of_reach: fraction(tally.out_of_reach),
    outside_region: fraction(tally.outside_region),
    unreachable_patches: @site.names(tally.unreachable),
  })
}

spec fn is_printed(tally: status.Tally, printed: Status) -> Bool {
  identical(printed.done, F64(tally.done) / F64(alerts.certain))
    and identical(printed.to_do, F64(tally.to_do) / F64(alerts.certain))
    and identical(printed.out_of_reach, F64(tally.out_of_reach) / F64(alerts.certain))
    and identical(printed.outside_region, F64(tally.outside_region) / F64(alerts.certain))
}

fn fraction(probability: Int) -> F64 { F64(probability) / F64(alerts.certain) }

fn Dispatcher.assigned(self, telescope: Size, id: Int, pointing: Pointing) -> Event {
  claim result is :assigned(sent) and describes(sent, Job { id, pointing }, telescope, @site)

  center = @site.patches[pointing.center]
  :assigned(Assignment {
    id,
    telescope: @site.telescopes[telescope].name,
    ra: center.ra,
    dec: center.dec,
    start: pointing.exposure.start,
    end: pointing.exposure.end,
    patches: @site.names(pointing.patches()),
    second_looks: @site.names(patches_of(pointing.needs.filter(need => need.is_second))),
    alerts: @alerts.active.keys()
      .filter(name => pointing.serves(@alerts.active[name], @looks))
      .sorted(),
  })
}

fn returned(site: Observatory, telescope: Size, job: Job, reason: Reason) -> Event {
  name = site.telescopes[telescope].name
  :returned(Return {
    id: job.id,
    telescope: name,
    patches: site.names(job.pointing.patches()),
    reason,
  })
}
