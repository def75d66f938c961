// Chooses where one telescope should look next.
import ./alerts { Need, Search }
import ./looks { Looks, Span }
import ./misses { Waits }
import ./moments { sooner }
import ./observatory { Observatory, Telescope }
import ./sky { Direction, Patch }
import ./visibility { Visibility, is_within }

// One exposure of the field around `center`, and the needs that it meets.
pub data Pointing { center: Patch, turn_degrees: F64, exposure: Span, needs: List<Need> }

pub fn Pointing.patches(self) -> List<Patch> {
  claim every patch: Patch {
    result.has(patch) == any need in @needs { need.patch == patch }
  }

  patches_of(@needs)
}

// Two alerts may need the same patch, but it's listed once.
pub fn patches_of(needs: [Need]) -> List<Patch> {
  claim every patch: Patch {
    result.has(patch) == any need in needs { need.patch == patch }
  }

  Set.of(needs.map(need => need.patch)).keys().sorted()
}

pub fn Pointing.is_visible(self, sight: Visibility) -> Bool {
  claim result
    == (sight.covers(@center, @exposure)
      and every need in @needs { sight.covers(need.patch, @exposure) })

  sight.covers(@center, @exposure) and @needs.all(need => sight.covers(need.patch, @exposure))
}

// Whether its center and its patches are all in sight at this moment.
pub spec fn Pointing.is_in_sight(self, sight: Visibility, moment: Moment) -> Bool {
  is_within(sight.windows(@center), moment)
    and every need in @needs { is_within(sight.windows(need.patch), moment) }
}

pub spec fn Pointing.stays_in_sight(self, sight: Visibility, from: Moment) -> Bool {
  every moment: Moment {
    if from <= moment and @exposure.start <= moment < @exposure.end { @is_in_sight(sight, moment) }
  }
}

// Whether it's in sight for what remains of its exposure, which may be nothing.
pub fn Pointing.can_finish(self, sight: Visibility, now: Moment) -> Bool {
  claim result == @stays_in_sight(sight, now)

  rest = Span { start: max(@exposure.start, now), end: @exposure.end }
  rest.end <= rest.start or Pointing { ..self, exposure: rest }.is_visible(sight)
}

pub spec fn Pointing.is_wanted_by(self, search: Search, looks: Looks) -> Bool {
  any booked in @needs { search.wants(looks, booked.patch, @exposure.start) }
}

// Whether the exposure would give this alert a look that it needs. The alert may have come, or been
// revised, since the pointing was chosen.
pub fn Pointing.serves(self, search: Search, looks: Looks) -> Bool {
  claim result == @is_wanted_by(search, looks)

  @needs.any(booked => search.need_met_at(looks, booked.patch, @exposure.start) is not none)
}

// The weighted probability, by this alert's map, of the looks that the exposure would give it.
pub fn Pointing.worth(self, search: Search, looks: Looks) -> Int {
  @patches()
    .filter_map(patch => search.need_met_at(looks, patch, @exposure.start))
    .sum(need => need.worth)
}

// What fields are ranked by: the worth that's covered for each unit of a telescope's time.
// Both numbers are whole, so that equal rates round to the same float.
pub fn rate(worth: Int, time: Duration) -> F64 { F64(worth) / F64(time.micros()) }

pub type Plan = point(Pointing) | wait_until(Moment, limit: Moment) | nothing

pub type Planner {
  pub readonly telescope: Telescope,
  centers: List<Direction>,
  // For each patch, the patches that lie wholly inside a field that's centered on it.
  fields: List<List<Patch>>,
  // The telescope points no more than `doubt_degrees` away from `aim`.
  aim: Direction,
  doubt_degrees: F64 = 0.0,
  // While it waits, this is when it could have finished an exposure. Without it, each new plan
  // could begin a new wait.
  wait_limit: Moment? = none,
}

pub fn Planner.new(site: Observatory, telescope: Telescope) -> Planner {
  centers = site.patches.map(patch => patch.position().direction())
  fields = sky.neighbors(centers, (telescope.field_degrees - site.patch_degrees) / 2.0)
  Planner { telescope, centers, fields, aim: telescope.parked_at.direction() }
}

// Until the telescope says that it has arrived, it may be anywhere along its turn.
pub fn Planner.begin_turn(edit self, pointing: Pointing) {
  @aim = @centers[pointing.center]
  @doubt_degrees = pointing.turn_degrees
  @wait_limit = none
}

pub fn Planner.finish_turn(edit self) { @doubt_degrees = 0.0 }

pub fn Planner.begin_wait(edit self, limit: Moment) { @wait_limit = limit }

// Whether the exposure is of the telescope's own length, and leaves it the time to turn.
spec fn Planner.can_make(self, center: Patch, exposure: Span, now: Moment) -> Bool {
  now + @turn_time(center) <= exposure.start
    and exposure.end == exposure.start + @telescope.exposure
}

// A pointing is given up to `lead` before its turn has to begin.
pub fn Planner.plan(
  self,
  queue: [Need],
  sight: Visibility,
  waits: Waits,
  now: Moment,
  lead: Duration = 0s,
) -> Plan {
  claim if result is :point(pointing) { pointing.is_visible(sight) }
  claim if result is :point(pointing) {
    every need in pointing.needs { queue.has(need) and need.is_met_at(pointing.exposure.start) }
  }

  claim if result is :point(pointing) { @can_make(pointing.center, pointing.exposure, now) }

  // A patch that it's leaving alone stays free for the others, however long the turn would take.
  claim if result is :point(pointing) {
    every need in pointing.needs { (waits.until.get(need.patch) else now) <= now }
  }

  // Every patch is in the field that's pointed at.
  claim if result is :point(pointing) {
    @fields.get(pointing.center) is some(field)
      and every need in pointing.needs { field.has(need.patch) }
  }

  // Even with nothing to do, the rest would go through the whole sky.
  if queue.is_empty() { return :nothing }
  chances = @chances(queue, sight, waits, now)
  firsts = @first_options(chances, sight, now)
  leaving = @time_to_leave(firsts) else return :nothing
  Option { center, departure, exposure, .. } = @best_option(firsts, chances, sight, leaving)
  if departure - lead > now { return :wait_until(departure - lead, leaving.end) }

  field = Set.of(@fields[center])
  needs = queue.filter(need => {
    field.has(need.patch)
      and need.is_met_at(exposure.start)
      and not waits.holds_back(need.patch, now)
      and sight.covers(need.patch, exposure)
  })

  :point(Pointing { center, turn_degrees: @turn_degrees(center), exposure, needs })
}

fn Planner.turn_degrees(self, center: Patch) -> F64 {
  min(@aim.degrees_to(@centers[center]) + @doubt_degrees, 180.0)
}

fn Planner.turn_time(self, center: Patch) -> Duration {
  @telescope.turn_time(@turn_degrees(center))
}

// An exposure that starts from `earliest` to `latest` would be worth this much.
data Chance { earliest: Moment, latest: Moment, worth: Int }

// Returns the chances that each patch offers.
fn Planner.chances(
  self,
  queue: [Need],
  sight: Visibility,
  waits: Waits,
  now: Moment,
) -> List<List<Chance>> {
  var chances = List.filled(@centers.size, List<Chance>())
  for need in queue {
    if waits.holds_back(need.patch, now) { continue }
    for window in sight.windows(need.patch) {
      earliest = max(window.start, need.due)
      last_fit = window.end - @telescope.exposure
      latest = min(last_fit, need.deadline else last_fit)
      if earliest <= latest {
        chances[need.patch].push(Chance { earliest, latest, worth: need.worth })
      }
    }
  }

  chances
}

// An exposure of a field, and when to start turning for it.
data Option { center: Patch, departure: Moment, exposure: Span, worth: Int }

fn Planner.delay(self, option: Option, start: Moment) -> Option {
  departure = option.departure + (start - option.exposure.start)
  Option { ..option, departure, exposure: Span { start, end: start + @telescope.exposure } }
}

// Whether this is one of the first options, or the same field at a later start.
spec fn Planner.follows(self, option: Option, firsts: [Option]) -> Bool {
  any first in firsts {
    option.center == first.center
      and first.exposure.start <= option.exposure.start
      and (option.exposure == first.exposure
        or option.exposure.end == option.exposure.start + @telescope.exposure)
  }
}

// The first exposure of each field that would cover anything.
fn Planner.first_options(
  self,
  chances: [List<Chance>],
  sight: Visibility,
  now: Moment,
) -> List<Option> {
  claim every option in result { sight.covers(option.center, option.exposure) }
  claim every option in result { @can_make(option.center, option.exposure, now) }

  var options = List<Option>()
  for center, field in @fields {
    if field.all(patch => chances[patch].is_empty()) { continue }
    turn = @turn_time(center)
    for window in sight.windows(center) {
      start = first_start(field, chances, max(window.start, now + turn)) else break
      exposure = Span { start, end: start + @telescope.exposure }
      if exposure.end <= window.end {
        worth = gain(field, chances, start)
        options.push(Option { center, departure: start - turn, exposure, worth })
        break
      }
    }
  }

  options
}

// When the next turn may begin. A telescope never waits for so long that it could have finished
// another exposure. An earlier limit lapses if there's no longer a field to leave for in time.
fn Planner.time_to_leave(self, options: [Option]) -> Span? {
  start = try options.map(option => option.departure).min()
  var end = try options.map(option => option.exposure.end).min()
  if @wait_limit is some(limit) and start < limit { end = min(end, limit) }
  Span { start, end }
}

// The lowest rank wins. A short wait for a better field counts as part of its cost. Otherwise, when
// many fields come into view together, the farthest would always win, since its turn has to begin
// first.
fn Option.rank(self, leaving: Span) -> (F64, Patch, Moment) {
  (-rate(@worth, @exposure.end - leaving.start), @center, @exposure.start)
}

// Judges each field at its first option, and again whenever it gains a patch. One pass through the
// whole sky's changes keeps a running total for every field, so that none is added up twice.
fn Planner.best_option(
  self,
  firsts: [Option],
  chances: [List<Chance>],
  sight: Visibility,
  leaving: Span,
) -> Option {
  proved require every first in firsts { sight.covers(first.center, first.exposure) }
  claim sight.covers(result.center, result.exposure) and @follows(result, firsts)

  in_time = firsts.filter(first => first.departure < leaving.end)
  var best =
    in_time.min_by(first => first.rank(leaving)) else panic("the first departure is in time")

  // Each field's first option, with the worth that it has as of the latest change.
  var running = List<Option?>.filled(@centers.size, none)
  for first in firsts { running[first.center] = first }

  for change in changes(firsts, chances, sight, leaving) {
    invariant every i, entry in running {
      if entry is some(field) { field.center == i and @follows(field, firsts) }
    }

    // Being neighbors is mutual, so these are also the centers of the fields that hold the patch.
    for center in @fields[change.patch] {
      edit field = running[center] else continue
      if change.at <= field.exposure.start { continue }
      field.worth += change.gained
      later = @delay(field, change.at)
      if change.gained >= 0
          and later.departure < leaving.end
          and later.rank(leaving) < best.rank(leaving)
          and sight.covers(center, later.exposure) {
        best = later
      }
    }
  }

  best
}

// An exposure that starts at `at` gets this much more worth from the patch than one just
// before it would. A loss is negative.
data Change { at: Moment, patch: Patch, gained: Int }

// The changes that come soon enough to wait for, in order. At each moment the losses are first, so
// that no field is judged with a patch that it has lost.
fn changes(
  firsts: [Option],
  chances: [List<Chance>],
  sight: Visibility,
  leaving: Span,
) -> List<Change> {
  longest_turn = firsts.map(first => first.exposure.start - first.departure).max() else return []
  too_late = leaving.end + longest_turn
  var found = List<Change>()
  for patch, offered in chances {
    for Chance { earliest, latest, worth } in offered {
      for (at, gained) in [(earliest, worth), (latest + 1us, -worth)] {
        if leaving.start < at < too_late { found.push(Change { at, patch, gained }) }
      }
    }
  }

  // A center that comes back into view opens its field again, even if no alert needs it.
  for first in firsts {
    for window in sight.windows(first.center) {
      if first.exposure.start < window.start < too_late {
        found.push(Change { at: window.start, patch: first.center, gained: 0 })
      }
    }
  }

  found.sort_by(change => (change.at, change.gained))
  found
}

fn gain(field: [Patch], chances: [List<Chance>], start: Moment) -> Int {
  var total = 0
  for patch in field {
    for chance in chances[patch] {
      if chance.earliest <= start <= chance.latest { total += chance.worth }
    }
  }

  total
}

// The first moment from `ready` on at which an exposure of this field would cover something.
fn first_start(field: [Patch], chances: [List<Chance>], ready: Moment) -> Moment? {
  claim if result is some(start) { start >= ready }

  var first: Moment? = none
  for patch in field {
    for chance in chances[patch] {
      start = max(chance.earliest, ready)
      if start <= chance.latest { first = sooner(first, start) }
    }
  }

  first
}
