// Builds the events that report coverage, statuses and jobs.
part of dispatcher

// ## Coverage

fn Dispatcher.report(edit self) {
  for id in @alerts.active.keys().sorted() { @events.push(@coverage(id, @alerts.active[id].alert)) }
  for id, last in @alerts.retracted {
    if last is some(alert) { @events.push(@coverage(id, alert)) }
  }
}

// Reports each active alert whose map has one of these patches.
fn Dispatcher.report_changed(edit self, patches: [Patch]) {
  for id, search in @alerts.active {
    if patches.any(patch => search.alert.map.has(patch)) {
      @events.push(@coverage(id, search.alert))
    }
  }
}

fn Dispatcher.coverage(self, id: Str, alert: Alert) -> Event {
  // A report is of the alert's newest map.
  proved require (@alerts.retracted.get(id) else @alerts.active.get(id)?.alert) is some(newest)
    and identical(newest, alert)
  claim result is :coverage(report)
    and report.alert == id
    and report.revision == alert.revision
    and any counted: Coverage {
      alert.has_coverage(@looks, counted)
        and identical(report.covered, F64(counted.once) / F64(alerts.certain))
        and identical(report.covered_twice, F64(counted.twice) / F64(alerts.certain))
    }

  covered = @ledger.coverage(@alerts, id, alert, @looks)
  :coverage(Report {
    alert: id,
    revision: alert.revision,
    retracted: @alerts.retracted.has(id),
    covered: fraction(covered.once),
    covered_twice: fraction(covered.twice),
  })
}

// ## Status

fn Dispatcher.report_status(edit self, now: Moment) {
  for id in @alerts.active.keys().sorted() { @events.push(@status_of(id, now)) }
}

fn Dispatcher.status_of(self, id: Str, now: Moment) -> Event {
  claim result is :status(printed)
    and printed.alert == id
    and @alerts.active.get(id) is some(search)
    and is_printed(status.tally(search, @looks, @stations, now), printed)

  tally = status.tally(@alerts.active[id], @looks, @stations, now)
  :status(Status {
    alert: id,
    done: fraction(tally.done),
    to_do: fraction(tally.to_do),
    out_of_reach: fraction(tally.out_of_reach),
    outside_region: fraction(tally.outside_region),
    unreachable_patches: @site.names(tally.unreachable),
  })
}

spec fn is_printed(tally: status.Tally, printed: Status) -> Bool {
  identical(printed.done, F64(tally.done) / F64(alerts.certain))
    and identical(printed.to_do, F64(tally.to_do) / F64(alerts.certain))
    and identical(printed.out_of_reach, F64(tally.out_of_reach) / F64(alerts.certain))
    and identical(printed.outside_region, F64(tally.outside_region) / F64(alerts.certain))
}

fn fraction(probability: Int) -> F64 { F64(probability) / F64(alerts.certain) }

// ## Jobs

// Whether an assignment names this telescope, and has the job's place, times and patches.
spec fn describes(sent: Assignment, job: Job, telescope: Size, site: Observatory) -> Bool {
  sent.id == job.id
    and site.telescopes.get(telescope)?.name == sent.telescope
    and site.patches.get(job.pointing.center) is some(center)
    and identical(sent.ra, center.ra)
    and identical(sent.dec, center.dec)
    and sent.start == job.pointing.exposure.start
    and sent.end == job.pointing.exposure.end
    and names_patches_of(sent.patches, job, site)
}

spec fn names_patches_of(names: [Text], job: Job, site: Observatory) -> Bool {
  needs = job.pointing.needs
  has_no_others = every name in names {
    any need in needs { site.patches.get(need.patch)?.name == name }
  }

  has_no_others and every need in needs {
    site.patches.get(need.patch) is some(entry) and names.has(entry.name)
  }
}

fn Dispatcher.assigned(self, telescope: Size, id: Int, pointing: Pointing) -> Event {
  claim result is :assigned(sent) and describes(sent, Job { id, pointing }, telescope, @site)

  center = @site.patches[pointing.center]
  :assigned(Assignment {
    id,
    telescope: @site.telescopes[telescope].name,
    ra: center.ra,
    dec: center.dec,
    start: pointing.exposure.start,
    end: pointing.exposure.end,
    patches: @site.names(pointing.patches()),
    second_looks: @site.names(patches_of(pointing.needs.filter(need => need.is_second))),
    alerts: @alerts.active.keys()
      .filter(name => pointing.serves(@alerts.active[name], @looks))
      .sorted(),
  })
}

fn observed(site: Observatory, telescope: Size, job: Job, look: Span) -> Event {
  :observed(Observation {
    id: job.id,
    telescope: site.telescopes[telescope].name,
    patches: site.names(job.pointing.patches()),
    start: look.start,
    end: look.end,
  })
}

fn returned(site: Observatory, telescope: Size, job: Job, reason: Reason) -> Event {
  name = site.telescopes[telescope].name
  :returned(Return {
    id: job.id,
    telescope: name,
    patches: site.names(job.pointing.patches()),
    reason,
  })
}
