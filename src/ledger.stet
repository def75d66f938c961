// Each active alert's coverage, kept as a running total. Every look is reported for every alert
// that has its patches, however old, so adding up their maps each time would be too slow.
import ./alerts { Alert, Alerts, Coverage }
import ./looks { Looks }
import ./sky { Patch }

pub type Ledger { pub readonly totals: Map<Text, Coverage> = Map() }

pub fn Ledger.new() -> Ledger { Ledger {} }

pub spec fn Ledger.is_right(self, known: Alerts, made: Looks) -> Bool {
  every id, search in known.active {
    @totals.get(id) is some(total) and search.alert.has_coverage(made, total)
  }
}

// Starts again from an alert's new map.
pub fn Ledger.open(edit self, id: Str, alert: Alert, made: Looks) {
  @totals[id] = alert.coverage(made)
}

pub fn Ledger.close(edit self, id: Str) { _ = @totals.swap_remove(id) }

// Allows for a change to the looks at these patches. `earlier` has the looks that they had, and
// `before` is all of the looks as they were.
pub fn Ledger.update(
  edit self,
  known: Alerts,
  patches: [Patch],
  earlier: Looks,
  after: Looks,
  before: ProofOnly<Looks>,
) {
  proved require @is_right(known, before)
  proved require is_change_at(patches, before, earlier, after)
  claim @is_right(known, after)

  changed = Set.of(patches).keys()
  for id, search in known.active {
    invariant every other, followed in known.active {
      @totals.get(other) is some(total)
        and if _rest.has(other) {
          followed.alert.has_coverage(before, total)
        } else {
          followed.alert.has_coverage(after, total)
        }
    }

    @totals[id] = recount(search.alert, @totals[id], changed, earlier, after, before)
  }
}

fn recount(
  alert: Alert,
  total: Coverage,
  patches: [Patch],
  earlier: Looks,
  after: Looks,
  before: ProofOnly<Looks>,
) -> Coverage {
  proved require are_distinct(patches), is_change_at(patches, before, earlier, after)
  proved require alert.has_coverage(before, total)
  claim alert.has_coverage(after, result)

  proof change_is_local(alert, patches, before, earlier, after, false)
  proof change_is_local(alert, patches, before, earlier, after, true)
  proof coverage_is_share(alert, before)
  proof coverage_is_share(alert, after)
  (lost, gained) = (coverage_at(alert, patches, earlier), coverage_at(alert, patches, after))
  Coverage {
    once: total.once - lost.once + gained.once,
    twice: total.twice - lost.twice + gained.twice,
  }
}

// What these patches add to the alert's coverage.
fn coverage_at(alert: Alert, patches: [Patch], made: Looks) -> Coverage {
  claim result.once == share_of(alert, patches, made, false)
  claim result.twice == share_of(alert, patches, made, true)

  var once = 0, twice = 0
  for patch in patches {
    progress = made.progress(patch, alert.event)
    if progress is :unseen { continue }
    probability = alert.map.get(patch) else continue
    once += probability
    if progress is :seen_twice { twice += probability }
  }

  Coverage { once, twice }
}

// ## Why only the changed patches need counting

spec fn is_change_at(patches: [Patch], before: Looks, earlier: Looks, after: Looks) -> Bool {
  every patch: Patch {
    if patches.has(patch) {
      earlier.agrees_at(before, patch)
    } else {
      after.agrees_at(before, patch)
    }
  }
}

spec fn counts(alert: Alert, patch: Patch, made: Looks, twice: Bool) -> Bool {
  if twice { made.has_seen_twice(patch, alert.event) } else { made.has_seen(patch, alert.event) }
}

spec fn share_of(alert: Alert, patches: [Patch], made: Looks, twice: Bool) -> Int {
  patches.sum(patch => if counts(alert, patch, made, twice) {
    alert.map.get(patch) else 0
  } else {
    0
  })
}

spec fn share_outside(alert: Alert, patches: [Patch], made: Looks, twice: Bool) -> Int {
  alert.map.entry_list()
    .sum(entry => if not patches.has(entry.key) and counts(alert, entry.key, made, twice) {
      entry.value
    } else {
      0
    })
}

spec fn are_distinct(patches: [Patch]) -> Bool {
  every j in 0..patches.size {
    every i in 0..j { patches[i] != patches[j] }
  }
}

proof fn shares_add_up(alert: Alert, patches: [Patch], made: Looks, twice: Bool) {
  require are_distinct(patches)
  claim share_outside(alert, [], made, twice)
    == share_outside(alert, patches, made, twice) + share_of(alert, patches, made, twice)

  last = patches.last() else return
  others = patches[..patches.size - 1]
  shares_add_up(alert, others, made, twice)
  prove not others.has(last)
}

proof fn change_is_local(
  alert: Alert,
  patches: [Patch],
  before: Looks,
  earlier: Looks,
  after: Looks,
  twice: Bool,
) {
  require are_distinct(patches)
  require is_change_at(patches, before, earlier, after)
  claim share_outside(alert, [], after, twice) - share_outside(alert, [], before, twice)
    == share_of(alert, patches, after, twice) - share_of(alert, patches, earlier, twice)

  shares_add_up(alert, patches, before, twice)
  shares_add_up(alert, patches, after, twice)
  prove every patch: Patch {
    counts(alert, patch, before, twice)
      == if patches.has(patch) {
        counts(alert, patch, earlier, twice)
      } else {
        counts(alert, patch, after, twice)
      }
  }

  prove share_outside(alert, patches, before, twice) == share_outside(alert, patches, after, twice)
}

proof fn coverage_is_share(alert: Alert, made: Looks) {
  claim every covered: Coverage {
    alert.has_coverage(made, covered)
      == (covered.once == share_outside(alert, [], made, false)
        and covered.twice == share_outside(alert, [], made, true))
  }
}
