// What each kind of notice does to the dispatcher.
part of dispatcher

pub fn Dispatcher.apply(edit self, take notice: Notice) {
  // Each kind has a rule, which stands above the function that carries it out.
  claim match old notice {
    :alert(id, alert) => is_receipt(old self, self, id, alert)
    :retraction(id) => is_retraction(old self, self, id)
    :terms(id, terms) => is_change_of_terms(old self, self, id, terms)
    :visibility(telescope, sight, arrival) =>
      is_change_of_sight(old self, self, telescope, sight, arrival)
    :observed(patches, look) => is_outside_look(old self, self, patches, look)
    :rejected(patches, start) => is_rejection(old self, self, patches, start)
    :report | :status(_) => only_makes_events(old self, self)
  }

  // What the other kinds leave alone.
  claim old notice is :alert(_, _) | :retraction(_) | :terms(_, _)
    or identical(@alerts, old @alerts)
  claim old notice is :alert(_, _) or identical(@just_revised, old @just_revised)
  claim old notice is :observed(_, _) | :rejected(_, _) or identical(@looks, old @looks)
  claim old notice is :rejected(_, _) or identical(@past, old @past)
  claim old notice is :visibility(_, _, _) or keeps_windows(old self, self)

  match take notice {
    :alert(id, alert) => @receive(id, alert)
    :retraction(id) => @retract(id)
    :terms(id, terms) => @set_terms(id, terms)
    :visibility(telescope, sight, arrival) => @set_visibility(telescope, sight, arrival)
    :observed(patches, look) => @take_outside_look(patches, look)
    :rejected(patches, start) => @reject(patches, start)
    :report => @report()
    :status(now) => @report_status(now)
  }
}

spec fn only_makes_events(before: Dispatcher, after: Dispatcher) -> Bool {
  identical(after, Dispatcher { ..before, events: after.events })
}

// A job goes on, unchanged, if an active alert now wants it. Otherwise it's canceled.
spec fn keeps_only_needed_jobs(before: Dispatcher, after: Dispatcher) -> Bool {
  after.stations.size == before.stations.size and every i, station in before.stations {
    if station.job is some(job) and any _, search in after.alerts.active {
      job.pointing.is_wanted_by(search, after.looks)
    } {
      identical(after.stations[i].job, station.job)
    } else {
      after.stations[i].job is none
    }
  }
}

fn Dispatcher.cancel_unneeded(edit self) {
  claim identical(@alerts, old @alerts) and identical(@looks, old @looks)
  claim keeps_only_needed_jobs(old self, self)

  for telescope in 0..@stations.size {
    job = @stations[telescope].job else continue
    if not @alerts.active.any((_, search) => job.pointing.serves(search, @looks)) {
      @cancel(telescope, :unneeded)
    }
  }
}

// An alert's map is replaced exactly when a higher revision comes and it isn't retracted. Only an
// alert that already had a map counts as revised.
spec fn is_receipt(before: Dispatcher, after: Dispatcher, id: Str, alert: Alert) -> Bool {
  after.alerts.has_received(before.alerts, id, alert)
    and if before.alerts.is_news(id, alert) {
      keeps_only_needed_jobs(before, after) and every revised in after.just_revised {
        before.just_revised.has(revised) or (revised == id and before.alerts.active.has(id))
      }
    } else {
      only_makes_events(before, after)
    }
}

fn Dispatcher.receive(edit self, id: Str, take alert: Alert) {
  claim is_receipt(old self, self, id, old alert)

  revision = alert.revision
  is_revision = @alerts.active.has(id)
  verdict = @alerts.receive(id, alert)
  if verdict is not :accepted {
    @events.push(:ignored(Ignored { alert: id, revision, retracted: verdict is :retracted }))
    return
  }

  @ledger.open(id, @alerts.active[id].alert, @looks)
  @events.push(@coverage(id, @alerts.active[id].alert))
  if is_revision { @just_revised.add(id) }
  @cancel_unneeded()
}

spec fn is_retraction(before: Dispatcher, after: Dispatcher, id: Str) -> Bool {
  after.alerts.has_retracted(before.alerts, id) and keeps_only_needed_jobs(before, after)
}

fn Dispatcher.retract(edit self, id: Str) {
  claim is_retraction(old self, self, id)

  last = copy @alerts.active.get(id)?.alert
  @alerts.retract(id)
  @ledger.close(id)
  if last is some(alert) { @events.push(@coverage(id, alert)) }
  @cancel_unneeded()
}

spec fn is_change_of_terms(before: Dispatcher, after: Dispatcher, id: Str, terms: Terms) -> Bool {
  after.alerts.has_taken_terms(before.alerts, id, terms) and keeps_only_needed_jobs(before, after)
}

fn Dispatcher.set_terms(edit self, id: Str, terms: Terms) {
  claim is_change_of_terms(old self, self, id, terms)

  @alerts.set_terms(id, terms)
  @cancel_unneeded()
}

// Only this telescope gets the windows. They end its job just when they leave a hole in what
// remains of it, and never if they change nothing from their arrival on.
spec fn is_change_of_sight(
  before: Dispatcher,
  after: Dispatcher,
  telescope: Size,
  sight: Visibility,
  arrival: Moment,
) -> Bool {
  after.stations.size == before.stations.size and every i, station in before.stations {
    if i == telescope {
      has_hole = station.job is some(job) and not job.pointing.stays_in_sight(sight, arrival)
      identical(after.stations[i].sight, sight)
        and not (has_hole and station.already_has(sight, arrival))
        and identical(after.stations[i].job, if has_hole { none } else { station.job })
    } else {
      identical(after.stations[i], station)
    }
  }
}

fn Dispatcher.set_visibility(edit self, telescope: Size, take sight: Visibility, arrival: Moment) {
  claim is_change_of_sight(old self, self, telescope, old sight, arrival)

  if @stations[telescope].set_sight(sight, arrival) is some(job) {
    @events.push(returned(@site, telescope, job, :out_of_sight))
  }
}

spec fn is_outside_look(
  before: Dispatcher,
  after: Dispatcher,
  patches: [Patch],
  look: Span,
) -> Bool {
  after.looks.has_gained(before.looks, patches, look) and keeps_only_needed_jobs(before, after)
}

fn Dispatcher.take_outside_look(edit self, patches: [Patch], look: Span) {
  claim is_outside_look(old self, self, patches, look)

  @record(patches, look)
  @cancel_unneeded()
}

spec fn Dispatcher.present(self) -> PastLooks { PastLooks { looks: @looks, next_id: @next_id } }

spec fn is_rejection(
  before: Dispatcher,
  after: Dispatcher,
  patches: [Patch],
  start: Moment,
) -> Bool {
  after.looks.has_lost(before.looks, patches, start)
    and if any patch in patches { before.looks.has_look_from(patch, start) } {
      identical(after.past, before.past + [before.present()])
        and keeps_only_needed_jobs(before, after)
    } else {
      only_makes_events(before, after)
    }
}

// A running second look can lose its first. It goes on as a first look, unless the patch has
// another that's too recent.
fn Dispatcher.reject(edit self, patches: [Patch], start: Moment) {
  claim is_rejection(old self, self, patches, start)

  spec then = @present()
  lost = @ledger.amend(edit @looks, @alerts, patches, :reject(start))
  @events.push(:rejected(Rejection { patches: @site.names(lost), start }))
  if lost.is_empty() { return }
  @past = proof_only(@past + [then])
  @report_changed(lost)
  @cancel_unneeded()
}
