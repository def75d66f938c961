// Each active alert's coverage, kept as a running total. Every look is reported for every alert
// that has its patches, however old, so adding up their maps each time would be too slow.
import ./alerts { Alert, Alerts, Coverage }
import ./looks { Looks }
import ./sky { Patch }

pub type Ledger { totals: Map<Text, Coverage> = Map() }

pub fn Ledger.new() -> Ledger { Ledger {} }

pub spec fn Ledger.is_right(self, known: Alerts, made: Looks) -> Bool {
  every id, search in known.active {
    @totals.get(id) is some(total) and search.alert.has_coverage(made, total)
  }
}

pub fn Ledger.total(self, id: Str) -> Coverage { @totals[id] }

// Starts again from an alert's new map.
pub fn Ledger.open(edit self, id: Str, alert: Alert, made: Looks) {
  @totals[id] = alert.coverage(made)
}

pub fn Ledger.close(edit self, id: Str) { _ = @totals.swap_remove(id) }

// Allows for a change to the looks at these patches, where `before` has the ones that they had.
pub fn Ledger.update(edit self, known: Alerts, patches: [Patch], before: Looks, after: Looks) {
  changed = Set.of(patches).keys()
  for id, search in known.active {
    lost = search.alert.coverage_at(changed, before)
    gained = search.alert.coverage_at(changed, after)
    edit total = @totals[id]
    total.once += gained.once - lost.once
    total.twice += gained.twice - lost.twice
  }
}
