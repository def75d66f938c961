// All of the worker's state, and every change to it. Nothing here waits or reads a clock: a caller
// passes on what has happened, calls `advance`, and acts on the events that result.
//
// This file has the state and the rules that always hold of it. The work is done in its parts:
// `apply` takes a notice, `answer` takes a telescope's answer, and `advance` assigns and redirects.
part dispatcher/applying
part dispatcher/answers
part dispatcher/assigning
part dispatcher/redirecting
part dispatcher/reporting

import ./alerts { Alert, Alerts, Coverage, Need, Terms }
import ./events {
  Assignment, Event, Ignored, Observation, Reason, Rejection, Report, Return, Status, standing,
}
import ./ledger { Ledger }
import ./looks { Looks, Span }
import ./misses { Miss, Misses }
import ./moments { sooner }
import ./notices { Notice }
import ./observatory { Observatory }
import ./planner { Planner, Pointing, patches_of, rate }
import ./sky { Patch }
import ./station { Job, Station }
import ./status
import ./visibility { Visibility }

// The looks as they were just before a rejection, which came after the jobs below `next_id`.
data PastLooks { looks: Looks, next_id: Int }

pub type Dispatcher {
  site: Observatory,
  alerts: Alerts,
  looks: Looks,
  ledger: Ledger = Ledger.new(),
  stations: List<Station>,
  misses: Misses,
  next_id: Int,
  lead: Duration,                   // how long before a turn has to begin its job may be assigned
  just_revised: Set<Text> = Set(),  // since the last call of `advance`
  events: List<Event> = [],
  taken: ProofOnly<List<Event>> = proof_only([]),  // every event that `take_events` has returned
  past: ProofOnly<List<PastLooks>> = proof_only([]),
}
  // The gap, the timeout and the places that the claims mention are the ones that were configured.
  claim @looks.minimum_gap == @site.minimum_gap
  claim every pub method { identical(@site, old @site) }

  // The running totals are never out of date.
  claim @ledger.is_right(@alerts, @looks)

  // No second look is ever assigned sooner than the minimum gap after a first. That first look
  // still stands, unless it was rejected while the job was running.
  claim every station in @stations {
    if station.job is some(job) {
      every need in job.pointing.needs {
        need.respects_gap(@looks, job.pointing.exposure.start) or any then in @past {
          job.id < then.next_id and need.respects_gap(then.looks, job.pointing.exposure.start)
        }
      }
    }
  }

  claim every then in @past { then.next_id <= @next_id }
  claim every pub method except [apply] { identical(@past, old @past) }

  // No patch is with two telescopes at once.
  claim every i in 0..@stations.size {
    every j in 0..@stations.size {
      i == j or every need in @stations[i].booked() { not @stations[j].holds(need.patch) }
    }
  }

  // No id is used twice, so an answer can't be taken for another job's.
  claim every i, station in @stations {
    if station.job is some(job) {
      job.id < @next_id and every j, other in @stations { i == j or other.job?.id != job.id }
    }
  }

  // The assignments that the events have given, and not ended, are the jobs that are running.
  claim every i, station in @stations {
    if station.job is some(job) {
      standing(@taken + @events, job.id) is some(sent) and describes(sent, job, i, @site)
    }
  }

  claim every id: Int {
    standing(@taken + @events, id) is none or any station in @stations { station.job?.id == id }
  }

  // A look is only recorded when a telescope or a notice says that it was made.
  claim every pub method except [apply, answer] { identical(@looks, old @looks) }

  // Only a notice changes the maps, the terms or the windows.
  claim every pub method except [apply] {
    identical(@alerts, old @alerts) and keeps_windows(old self, self)
  }

  // Only a revision can have a job redirected, and only at the next call of `advance`.
  claim every pub method except [apply, advance] { identical(@just_revised, old @just_revised) }

spec fn keeps_windows(before: Dispatcher, after: Dispatcher) -> Bool {
  after.stations.size == before.stations.size
    and every i, station in before.stations { identical(after.stations[i].sight, station.sight) }
}

pub fn Dispatcher.new(site: Observatory, first_id: Int = 1, lead: Duration = 0s) -> Dispatcher {
  claim every id: Text { result.alerts.terms_of(id) == site.terms() }

  // At first, nothing has been seen and nothing is in sight.
  claim identical(result.site, site) and result.looks.by_patch.is_empty()
  claim every station in result.stations {
    every patch: Patch {
      every moment: Moment {
        not visibility.is_within(station.sight.windows(patch), moment)
      }
    }
  }

  Dispatcher {
    site,
    alerts: Alerts.new(site.terms()),
    looks: Looks.new(site.minimum_gap),
    stations: site.telescopes.map(telescope => Station.new(Planner.new(site, telescope))),
    misses: Misses.new(site),
    next_id: first_id,
    lead,
  }
}

pub fn Dispatcher.take_events(edit self) -> List<Event> {
  claim identical(result, old @events)
    and identical(@taken, old @taken + result)
    and @events.is_empty()

  @taken = proof_only(@taken + @events)
  replace(edit @events, [])
}

// Cancels whatever is running, and gives the final report.
pub fn Dispatcher.stop(edit self) {
  claim every station in @stations { station.job is none }

  for telescope in 0..@stations.size {
    if @stations[telescope].job is not none { @cancel(telescope, :stopped) }
  }

  @report()
}

// ## Changes that several parts make

fn Dispatcher.record(edit self, patches: [Patch], look: Span) {
  claim @looks.has_gained(old @looks, patches, look)

  _ = @ledger.amend(edit @looks, @alerts, patches, :record(look))
  @report_changed(patches)
}

spec fn changes_only_job(before: Dispatcher, after: Dispatcher, telescope: Size) -> Bool {
  identical(after.alerts, before.alerts)
    and identical(after.looks, before.looks)
    and after.next_id >= before.next_id
    and telescope < before.stations.size
    and after.stations.size == before.stations.size
    and every i, station in before.stations {
      identical(after.stations[i].sight, station.sight)
        and (i == telescope or identical(after.stations[i].job, station.job))
    }
}

fn Dispatcher.cancel(edit self, telescope: Size, reason: Reason) {
  claim changes_only_job(old self, self, telescope) and @stations[telescope].job is none

  job = @stations[telescope].end()
  @events.push(returned(@site, telescope, job, reason))
}
