// What follows when a telescope misses an exposure:
//
// - It rests until the exposure would have ended, so that a dead one isn't asked in a tight loop.
// - It then waits before it tries those patches again, so that one cloud doesn't keep it from the
//   rest of the sky. A telescope that hasn't missed them may have them at once.
// - It goes to the back of the order in which telescopes choose, or two bad ones could pass a patch
//   back and forth all night while a good one stood idle.
// - Others that have missed those patches, and made no look since, may start their waits again.
//   Otherwise bad ones could take turns, and a busy one would never find the patches free.
import ./alerts { Need }
import ./events { Reason }
import ./observatory { Observatory, Telescope }
import ./sky { Patch }
import ./visibility { Visibility }

pub table Miss | reason: Reason {
  clouded      | :clouded
  failed       | :failed
  timed_out    | :timed_out
}

// Whether a miss restarts the wait that followed an earlier one. A telescope that was only clouded
// out is working, so a broken one mustn't cost it its retry.
fn Miss.restarts(self, earlier: Miss) -> Bool { self is :clouded or earlier is not :clouded }

// When one telescope may try each patch again.
pub type Waits { pub readonly until: Map<Patch, Moment> = Map() }

pub fn Waits.new() -> Waits { Waits {} }

pub fn Waits.extend(edit self, patch: Patch, until: Moment) {
  @until[patch] = max(until, @until.get(patch) else until)
}

pub fn Waits.holds_back(self, patch: Patch, now: Moment) -> Bool {
  @until.get(patch) is some(until) and now < until
}

// When a wait next ends, at a patch that the telescope may still have time to expose.
pub fn Waits.next_retry(
  self,
  telescope: Telescope,
  queue: [Need],
  sight: Visibility,
  now: Moment,
) -> Moment? {
  queue
    .filter_map(need => {
      until = try @until.get(need.patch)
      has_time = sight.windows(need.patch).any(window => {
        soonest = max(until + telescope.settle, max(window.start, need.due))
        until + telescope.exposure < window.end and need.is_met_at(soonest)
      })

      if now < until and has_time { until } else { none }
    })
    .min()
}

type History {
  rests_until: Moment? = none,
  waits: Waits = Waits.new(),
  last_miss: Map<Patch, Miss> = Map(),  // since the telescope last made a look
}

// Telescopes go by their positions in the observatory's list.
pub type Misses { retry: Duration, histories: List<History>, pub readonly order: List<Size> }

pub fn Misses.new(site: Observatory) -> Misses {
  Misses {
    retry: site.retry,
    histories: site.telescopes.map(_ => History {}),
    order: List.filled_by(site.telescopes.size, i => Size(i)),
  }
}

// `end` is when the exposure would have ended.
pub fn Misses.note_miss(
  edit self,
  telescope: Size,
  miss: Miss,
  patches: [Patch],
  end: Moment,
  now: Moment,
) {
  rested = max(end, now)
  edit own = @histories[telescope]
  own.rests_until = rested
  for patch in patches { own.last_miss[patch] = miss }
  @order = @order.filter(other => other != telescope) + [telescope]

  // A miss restarts the wait that follows one of its own kind, so this starts the telescope's too.
  for edit history in @histories {
    for patch in patches {
      if history.last_miss.get(patch) is some(earlier) and miss.restarts(earlier) {
        history.waits.extend(patch, rested + @retry)
      }
    }
  }
}

// The telescope's waits go on, but no other's miss restarts them now.
pub fn Misses.note_look(edit self, telescope: Size) { @histories[telescope].last_miss.clear() }

// When the telescope's rest ends, if it's resting now.
pub fn Misses.end_of_rest(self, telescope: Size, now: Moment) -> Moment? {
  rested = try @histories[telescope].rests_until
  if now < rested { rested } else { none }
}

pub fn Misses.waits(self, telescope: Size) -> read Waits { @histories[telescope].waits }
