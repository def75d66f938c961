import ./fixtures { at, span }

fn revision(number: Int, map: [(Patch, Probability)] = [(0, 1)]) -> Alert {
  Alert { revision: number, event: at(0), map: Map.of_pairs(map) }
}

test "a patch counts once, at the probability of the map that's asked about" {
  var looks = Looks.new(100s)
  for start in [0, 10, 200, 400] { looks.record(0, span(start, start + 10)) }
  looks.record(1, span(20, 30))
  expect revision(1, [(0, 50), (1, 30), (2, 20)]).coverage(looks)
    == Coverage { once: 80, twice: 50 }
  expect revision(2, [(1, 5), (2, 95)]).coverage(looks) == Coverage { once: 5, twice: 0 }
}

test "a repeated or late revision doesn't replace the newest" {
  var alerts = Alerts.new(Terms {})
  expect alerts.receive("S1", revision(2)) == :accepted
  expect alerts.receive("S1", revision(each(1, 2), [(7, 1)])) == :outdated
  expect alerts.active["S1"].alert == revision(2)
  expect alerts.receive("S1", revision(3)) == :accepted
}

test "a retraction is final, even if it overtakes its alert or is repeated" {
  var alerts = Alerts.new(Terms {})
  is_known = each(true, false)
  if is_known { _ = alerts.receive("S1", revision(1)) }
  alerts.retract("S1")
  alerts.retract("S1")
  expect alerts.receive("S1", revision(2)) == :retracted
  expect alerts.active.is_empty() and (alerts.retracted["S1"] is not none) == is_known
}

test "terms may come before their alert, last through revisions, and never revive it" {
  var alerts = Alerts.new(Terms { weight: 2 })
  alerts.set_terms("S1", Terms { weight: 7 })
  for number in 1..=2 {
    for id in ["S1", "S2"] { _ = alerts.receive(id, revision(number)) }
    expect alerts.needs(Looks.new(100s), at(0)).map(need => need.worth) == [7, 2]
  }

  alerts.retract("S1")
  alerts.set_terms("S1", Terms { weight: 9 })
  expect alerts.active.keys() == ["S2"] and alerts.receive("S1", revision(3)) == :retracted
}

test "an alert's needs lapse just after its deadline" {
  var alerts = Alerts.new(Terms { deadline: 10s })
  _ = alerts.receive("S1", revision(1))
  expect alerts.needs(Looks.new(100s), at(10)).size == 1
  expect alerts.needs(Looks.new(100s), at(10) + 1us).is_empty()
}

fn region_of(map: [(Patch, Probability)], region: Int) -> List<Patch> {
  search = Search.new(revision(1, map), Terms { region })
  search.alert.map.keys().filter(patch => search.need(Looks.new(100s), patch) is not none)
}

test "a region takes equal patches together, and stops once it has enough" {
  map: List<(Patch, Probability)> = [(0, 10), (1, 20), (2, 50), (3, 20)]
  expect region_of(map, 0) == [] and region_of([(0, certain)], 0) == []
  expect region_of(map, each(1, 50)) == [2] and region_of([(0, certain)], 1) == [0]
  expect region_of(map, each(51, 90)) == [1, 2, 3]
  expect region_of(map, 91) == [0, 1, 2, 3]
  expect region_of([], certain) == []
}

test "the default region holds even the faintest patch" {
  expect region_of([(0, certain - 1), (1, 1)], Terms {}.region) == [0, 1]
}
