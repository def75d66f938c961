// How much of an alert's map is done, and how much of the rest these telescopes can still reach.
import ./alerts { Need, Search, has_passed }
import ./looks { Looks }
import ./sky { Patch }
import ./station { Station }

pub type Part = done | outside_region | to_do | out_of_reach

// The probability in each part, and the patches that are out of reach, in the observatory's order.
pub data Tally {
  done: Int = 0,
  outside_region: Int = 0,
  to_do: Int = 0,
  out_of_reach: Int = 0,
  unreachable: List<Patch> = [],
}

// Whether the telescope's job will give the alert its next look at this patch.
spec fn is_under_way(station: Station, search: Search, looks: Looks, patch: Patch) -> Bool {
  station.job is some(job)
    and station.holds(patch)
    and search.wants(looks, patch, job.pointing.exposure.start)
}

// Whether a window holds the patch for a whole exposure that begins at `start`.
spec fn fits(station: Station, patch: Patch, start: Moment) -> Bool {
  any window in station.sight.windows(patch) {
    window.start <= start and start + station.planner.telescope.exposure <= window.end
  }
}

// The first part that fits a patch of the map.
pub spec fn part_of(
  patch: Patch,
  search: Search,
  looks: Looks,
  stations: [Station],
  now: Moment,
) -> Part {
  if looks.has_seen_twice(patch, search.alert.event) { return :done }
  if not search.has_in_region(patch) { return :outside_region }
  is_in_reach = any station in stations {
    is_under_way(station, search, looks, patch) or any start: Moment {
      now <= start and search.wants(looks, patch, start) and fits(station, patch, start)
    }
  }

  if is_in_reach { :to_do } else { :out_of_reach }
}

pub spec fn share_of(
  part: Part,
  search: Search,
  looks: Looks,
  stations: [Station],
  now: Moment,
) -> Int {
  search.alert.map.entry_list()
    .sum(entry => if part_of(entry.key, search, looks, stations, now) == part {
      entry.value
    } else {
      0
    })
}

pub fn tally(search: Search, looks: Looks, stations: [Station], now: Moment) -> Tally {
  claim result.done == share_of(:done, search, looks, stations, now)
  claim result.outside_region == share_of(:outside_region, search, looks, stations, now)
  claim result.to_do == share_of(:to_do, search, looks, stations, now)
  claim result.out_of_reach == share_of(:out_of_reach, search, looks, stations, now)

  // No patch is left out, and none is counted twice.
  claim result.done + result.outside_region + result.to_do + result.out_of_reach
    == search.alert.map.entry_list().sum(entry => entry.value)

  claim every patch: Patch {
    result.unreachable.has(patch)
      == (search.alert.map.has(patch)
        and part_of(patch, search, looks, stations, now) is :out_of_reach)
  }

  claim result.unreachable.is_sorted()

  promised = under_way(search, looks, stations)
  var found = Tally {}
  entries = search.alert.map.entry_list()
  for at, MapEntry { key: patch, value: probability } in entries {
    invariant every listed: Patch {
      found.unreachable.has(listed)
        == ((any entry in entries[..at] { entry.key == listed })
          and part_of(listed, search, looks, stations, now) is :out_of_reach)
    }

    match classify(patch, search, looks, stations, promised, now) {
      :done => found.done += probability
      :outside_region => found.outside_region += probability
      :to_do => found.to_do += probability
      :out_of_reach => {
        found.out_of_reach += probability
        found.unreachable.push(patch)
      }
    }
  }

  found.unreachable.sort()
  found
}

// The patches at which a running job will give the alert its next look.
fn under_way(search: Search, looks: Looks, stations: [Station]) -> Set<Patch> {
  claim every patch: Patch {
    result.has(patch) == any station in stations { is_under_way(station, search, looks, patch) }
  }

  var patches = Set<Patch>()
  for station in stations {
    pointing = (station.job else continue).pointing
    start = pointing.exposure.start
    patches.extend(
      pointing.patches().filter(patch => search.need_met_at(looks, patch, start) is not none)
    )
  }

  patches
}

fn classify(
  patch: Patch,
  search: Search,
  looks: Looks,
  stations: [Station],
  promised: Set<Patch>,
  now: Moment,
) -> Part {
  proved require promised.has(patch)
    == any station in stations { is_under_way(station, search, looks, patch) }
  claim result == part_of(patch, search, looks, stations, now)

  if looks.progress(patch, search.alert.event) is :seen_twice { return :done }
  need = search.need(looks, patch) else return :outside_region
  if promised.has(patch) or stations.any(station => has_room(station, need, now)) {
    :to_do
  } else {
    :out_of_reach
  }
}

// Whether the telescope's windows have room for this look, leaving aside turns, rests and other
// work.
fn has_room(station: Station, need: Need, now: Moment) -> Bool {
  claim result == any start: Moment {
    now <= start and need.is_met_at(start) and fits(station, need.patch, start)
  }

  // This is only for speed. It saves looking up the windows for every patch of an old alert's map.
  if has_passed(need.deadline, now) { return false }
  station.sight.windows(need.patch).any(window => {
    start = max(window.start, max(now, need.due))
    need.is_met_at(start) and start + station.planner.telescope.exposure <= window.end
  })
}
