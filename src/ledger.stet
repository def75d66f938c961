// Each active alert's coverage, kept as a running total. Every look is reported for every alert
// that has its patches, however old, so adding up their maps each time would be too slow.
import ./alerts { Alert, Alerts, Coverage, Probability }
import ./looks { Looks, Span }
import ./sky { Patch }

pub type Ledger { totals: Map<Text, Coverage> = Map() }

pub fn Ledger.new() -> Ledger { Ledger {} }

pub spec fn Ledger.is_right(self, known: Alerts, made: Looks) -> Bool {
  every id, search in known.active {
    @totals.get(id) is some(total) and search.alert.has_coverage(made, total)
  }
}

// Starts again from an alert's new map.
pub fn Ledger.open(edit self, id: Str, alert: Alert, made: Looks) {
  @totals[id] = alert.coverage(made)
}

pub fn Ledger.close(edit self, id: Str) { _ = @totals.swap_remove(id) }

// A retracted alert has no running total. Looks aren't reported for it, so it's cheaper to count
// its map when it's asked for than to keep it up to date at every look.
pub fn Ledger.coverage(self, known: Alerts, id: Str, alert: Alert, made: Looks) -> Coverage {
  if known.active.has(id) { @totals[id] } else { alert.coverage(made) }
}

pub type Amendment = record(Span) | reject(start: Moment)

// Changes the looks at these patches, and the totals with them. Returns the patches that gained or
// lost a look.
pub fn Ledger.amend(
  edit self,
  edit made: Looks,
  known: Alerts,
  patches: [Patch],
  amendment: Amendment,
) -> List<Patch> {
  proved require @is_right(known, made)
  claim @is_right(known, made)
  claim match amendment {
    :record(look) => made.has_gained(old made, patches, look)
    :reject(start) => made.has_lost(old made, patches, start)
  }

  claim every patch: Patch {
    result.has(patch)
      == (patches.has(patch)
        and if amendment is :reject(start) { (old made).has_look_from(patch, start) })
  }

  claim if result.is_empty() { identical(self, old self) and identical(made, old made) }

  // Only these patches' looks are copied, since the whole sky's would take too long.
  excerpt = made.only_at(patches)
  changed = match amendment {
    :record(look) => {
      for patch in patches { made.record(patch, look) }
      copy patches
    }
    :reject(start) => made.reject(patches, start)
  }

  if not changed.is_empty() { @update(known, changed, excerpt, made, proof_only(old made)) }
  changed
}

// The looks have gone from `before` to `after`, by a change at just these patches. `excerpt` is a
// copy of `before` at those patches.
spec fn is_change_at(patches: [Patch], excerpt: Looks, after: Looks, before: Looks) -> Bool {
  every patch: Patch {
    if patches.has(patch) {
      excerpt.agrees_at(before, patch)
    } else {
      after.agrees_at(before, patch)
    }
  }
}

fn Ledger.update(
  edit self,
  known: Alerts,
  patches: [Patch],
  excerpt: Looks,
  after: Looks,
  before: ProofOnly<Looks>,
) {
  proved require @is_right(known, before), is_change_at(patches, excerpt, after, before)
  claim @is_right(known, after)

  distinct = Set.of(patches).keys()
  for id, search in known.active {
    invariant every other, followed in known.active {
      @totals.get(other) is some(total)
        and if _rest.has(other) {
          followed.alert.has_coverage(before, total)
        } else {
          followed.alert.has_coverage(after, total)
        }
    }

    @totals[id] = adjusted(search.alert, @totals[id], distinct, excerpt, after, before)
  }
}

// Takes away what the patches added to the total, and puts back what they add now.
fn adjusted(
  alert: Alert,
  total: Coverage,
  patches: [Patch],
  excerpt: Looks,
  after: Looks,
  before: ProofOnly<Looks>,
) -> Coverage {
  proved require are_distinct(patches), is_change_at(patches, excerpt, after, before)
  proved require alert.has_coverage(before, total)
  claim alert.has_coverage(after, result)

  proof change_is_local(alert, patches, excerpt, after, before, :once)
  proof change_is_local(alert, patches, excerpt, after, before, :twice)
  proof coverage_is_whole_share(alert, before)
  proof coverage_is_whole_share(alert, after)
  entries = entries_at(alert, patches)
  (lost, gained) = (alert.coverage_of(entries, excerpt), alert.coverage_of(entries, after))
  Coverage {
    once: total.once - lost.once + gained.once,
    twice: total.twice - lost.twice + gained.twice,
  }
}

fn entries_at(alert: Alert, patches: [Patch]) -> List<MapEntry<Patch, Probability>> {
  claim every made: Looks {
    result.sum(entry => if made.has_seen(entry.key, alert.event) { entry.value } else { 0 })
      == share_of(alert, patches, made, :once)
  }

  claim every made: Looks {
    result.sum(entry => if made.has_seen_twice(entry.key, alert.event) { entry.value } else { 0 })
      == share_of(alert, patches, made, :twice)
  }

  patches.filter_map(patch => MapEntry { key: patch, value: try alert.map.get(patch) })
}

// ## Why only the changed patches need counting

type Times = once | twice

spec fn counts(alert: Alert, patch: Patch, made: Looks, times: Times) -> Bool {
  match times {
    :once => made.has_seen(patch, alert.event)
    :twice => made.has_seen_twice(patch, alert.event)
  }
}

spec fn whole_share(alert: Alert, made: Looks, times: Times) -> Int {
  alert.map.entry_list()
    .sum(entry => if counts(alert, entry.key, made, times) { entry.value } else { 0 })
}

spec fn share_of(alert: Alert, patches: [Patch], made: Looks, times: Times) -> Int {
  patches.sum(patch => if counts(alert, patch, made, times) {
    alert.map.get(patch) else 0
  } else {
    0
  })
}

spec fn share_outside(alert: Alert, patches: [Patch], made: Looks, times: Times) -> Int {
  alert.map.entry_list()
    .sum(entry => if not patches.has(entry.key) and counts(alert, entry.key, made, times) {
      entry.value
    } else {
      0
    })
}

spec fn are_distinct(patches: [Patch]) -> Bool {
  every j in 0..patches.size {
    every i in 0..j { patches[i] != patches[j] }
  }
}

proof fn shares_add_up(alert: Alert, patches: [Patch], made: Looks, times: Times) {
  require are_distinct(patches)
  claim whole_share(alert, made, times)
    == share_outside(alert, patches, made, times) + share_of(alert, patches, made, times)

  last = patches.last() else return
  others = patches[..patches.size - 1]
  shares_add_up(alert, others, made, times)
  prove not others.has(last)
}

proof fn change_is_local(
  alert: Alert,
  patches: [Patch],
  excerpt: Looks,
  after: Looks,
  before: Looks,
  times: Times,
) {
  require are_distinct(patches), is_change_at(patches, excerpt, after, before)
  claim whole_share(alert, after, times) - whole_share(alert, before, times)
    == share_of(alert, patches, after, times) - share_of(alert, patches, excerpt, times)

  shares_add_up(alert, patches, before, times)
  shares_add_up(alert, patches, after, times)
  prove every patch: Patch {
    counts(alert, patch, before, times)
      == if patches.has(patch) {
        counts(alert, patch, excerpt, times)
      } else {
        counts(alert, patch, after, times)
      }
  }

  prove share_outside(alert, patches, before, times) == share_outside(alert, patches, after, times)
}

proof fn coverage_is_whole_share(alert: Alert, made: Looks) {
  claim every covered: Coverage {
    alert.has_coverage(made, covered)
      == (covered.once == whole_share(alert, made, :once)
        and covered.twice == whole_share(alert, made, :twice))
  }
}
