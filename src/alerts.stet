// The newest map and terms of each alert, which alerts are retracted, and how much of each is
// covered.
import ./looks { Looks, Span }
import ./sky { Patch }

// Probabilities are whole numbers of trillionths, so that their sums are exact in any order.
pub const certain = 1_000_000_000_000
pub type Probability = Int where 1 <= it <= certain

// A probability as it's written.
pub type Fraction = F64 where 0.0 <= it <= 1.0, "must be a probability, from 0 to 1"

pub fn trillionths(fraction: Fraction) -> Int {
  (fraction * F64(certain)).round().to_int() else panic("a fraction is from 0 to 1")
}

// A patch with no probability is left out of `map`.
pub data Alert { revision: Int, event: Moment, map: Map<Patch, Probability> }

pub data Coverage { once: Int, twice: Int }

pub spec fn Alert.has_coverage(self, looks: Looks, covered: Coverage) -> Bool {
  // Each patch of the map counts once if it has been seen, however many looks it has had. It counts
  // as covered twice only if two of those looks are the minimum gap apart.
  covered.once == @map.entry_list()
      .sum(entry => if looks.has_seen(entry.key, @event) { entry.value } else { 0 })
    and covered.twice == @map.entry_list()
      .sum(entry => if looks.has_seen_twice(entry.key, @event) { entry.value } else { 0 })
}

pub fn Alert.coverage(self, looks: Looks) -> Coverage {
  claim @has_coverage(looks, result)

  // A report never promises more than the map holds.
  claim 0 <= result.twice <= result.once <= @map.entry_list().sum(entry => entry.value)

  @coverage_of(@map.entry_list(), looks)
}

// What these entries of its map add to the alert's coverage.
pub fn Alert.coverage_of(self, entries: [MapEntry<Patch, Probability>], looks: Looks) -> Coverage {
  claim result.once
    == entries.sum(entry => if looks.has_seen(entry.key, @event) { entry.value } else { 0 })
  claim result.twice
    == entries.sum(entry => if looks.has_seen_twice(entry.key, @event) { entry.value } else { 0 })

  var once = 0, twice = 0
  for entry in entries {
    progress = looks.progress(entry.key, @event)
    if progress is not :unseen { once += entry.value }
    if progress is :seen_twice { twice += entry.value }
  }

  Coverage { once, twice }
}

// A rejection leaves the coverage that the other looks give by themselves, in whatever order they
// and the bad one were recorded.
pub proof fn rejection_undoes_look(
  alert: Alert,
  others: Looks,
  before: Looks,
  after: Looks,
  patches: [Patch],
  bad: Span,
) {
  require every patch in patches { not others.has_look_from(patch, bad.start) }
  require before.has_gained(others, patches, bad), after.has_lost(before, patches, bad.start)
  claim alert.coverage(after) == alert.coverage(others)

  prove every patch: Patch {
    after.has_seen(patch, alert.event) == others.has_seen(patch, alert.event)
  }

  prove every patch: Patch {
    after.has_seen_twice(patch, alert.event) == others.has_seen_twice(patch, alert.event)
  }
}

pub type Weight = Int where 1 <= it <= 100, "must be a whole number, from 1 to 100"

// How much an alert counts for against the others, how much of its map is searched, and for how
// long.
pub data Terms {
  weight: Weight = 1,
  region: Int = certain,       // in trillionths
  deadline: Duration? = none,  // from the newest revision's event
}

// The total of the patches that are strictly likelier than this.
pub spec fn Alert.likelier_than(self, probability: Int) -> Int {
  @map.values().sum(other => if other > probability { other } else { 0 })
}

// The least probability that a patch of the region can have. It's above `certain` for no region.
fn Alert.region_floor(self, region: Int) -> Int {
  claim every probability: Probability {
    (probability >= result) == (@likelier_than(probability) < region)
  }

  // The total only falls as the probability rises, so the floor can be found by halving.
  shares = @map.values()
  var low = 1, high = certain + 1
  while low < high {
    // Whatever is below `low` is outside the region, and whatever is from `high` up is inside.
    invariant every probability: Probability {
      if probability < low { @likelier_than(probability) >= region }
    }

    invariant every probability: Probability {
      if probability >= high { @likelier_than(probability) < region }
    }

    middle = (low + high) / 2
    if shares.sum(other => if other > middle { Int(other) } else { 0 }) < region {
      high = middle
    } else {
      low = middle + 1
    }
  }

  low
}

// An alert that's being followed, and the terms that it's followed on.
pub type Search {
  pub readonly alert: Alert,
  pub readonly terms: Terms,
  floor: Int,  // kept, since it takes many passes through the map to find
}
  claim every probability: Probability {
    (probability >= @floor) == (@alert.likelier_than(probability) < @terms.region)
  }

pub fn Search.new(take alert: Alert, terms: Terms) -> Search {
  floor = alert.region_floor(terms.region)
  Search { alert, terms, floor }
}

fn Search.set_terms(edit self, terms: Terms) {
  @floor = @alert.region_floor(terms.region)
  @terms = terms
}

pub spec fn Search.has_in_region(self, patch: Patch) -> Bool {
  @alert.map.get(patch) is some(probability) and @alert.likelier_than(probability) < @terms.region
}

// Terms that were never asked for can't keep a patch from being searched.
pub proof fn default_region_is_whole(search: Search, patch: Patch) {
  require search.terms.region == Terms {}.region
  require search.alert.map.values().sum(probability => probability) <= certain
  claim search.has_in_region(patch) == search.alert.map.has(patch)
}

// No patch is searched while one that's at least as likely is left out.
pub proof fn region_takes_likeliest(search: Search, inside: Patch, other: Patch) {
  require search.has_in_region(inside)
  require search.alert.map.get(other) is some(probability)
    and probability >= search.alert.map[inside]
  claim search.has_in_region(other)
}

// Whether a look at this patch that began at `start` would be the alert's first, or its second,
// and within its terms.
pub spec fn Search.wants(self, looks: Looks, patch: Patch, start: Moment) -> Bool {
  event = @alert.event
  @has_in_region(patch)
    and not (@terms.deadline is some(allowed) and start > event + allowed)
    and if looks.has_seen(patch, event) {
      looks.leaves_gap(patch, event, start) and not looks.has_seen_twice(patch, event)
    } else {
      event <= start
    }
}

// A look that an alert is waiting for. It's of no use to the alert if it begins before `due`, or
// after `deadline`.
pub data Need {
  patch: Patch,
  event: Moment,
  worth: Int,  // the patch's probability, multiplied by the alert's weight
  is_second: Bool,
  due: Moment,
  deadline: Moment? = none,
}

// Whether it's too late for a look to begin. One may still begin at the deadline itself.
pub fn has_passed(deadline: Moment?, now: Moment) -> Bool { deadline is some(last) and last < now }

// Whether a look that began at `start` would be of use.
pub fn Need.is_met_at(self, start: Moment) -> Bool {
  @due <= start and not has_passed(@deadline, start)
}

pub spec fn Need.respects_gap(self, looks: Looks, start: Moment) -> Bool {
  not @is_second or looks.leaves_gap(@patch, @event, start)
}

fn Search.deadline(self) -> Moment? { @terms.deadline.map(allowed => @alert.event + allowed) }

pub fn Search.need(self, looks: Looks, patch: Patch) -> Need? {
  claim if result is some(need) {
    need.patch == patch
      and need.event == @alert.event
      and @alert.map.get(patch) is some(probability)
      and need.worth == probability * @terms.weight
      and need.is_second == looks.has_seen(patch, @alert.event)
      and need.respects_gap(looks, need.due)
  }

  // No patch of the region is given up on before its second look.
  claim (result is not none)
    == (@has_in_region(patch) and not looks.has_seen_twice(patch, @alert.event))
  claim every start: Moment {
    @wants(looks, patch, start) == (result is some(need) and need.is_met_at(start))
  }

  probability = try @alert.map.get(patch)
  if probability < @floor { return none }
  (event, worth, deadline) = (@alert.event, probability * @terms.weight, @deadline())
  match looks.progress(patch, event) {
    :unseen => Need { patch, event, worth, is_second: false, due: event, deadline }
    :seen_once(due) => Need { patch, event, worth, is_second: true, due, deadline }
    :seen_twice => none
  }
}

// The need that a look at this patch would meet if it began at `start`, or none if it would be of
// no use to the alert.
pub fn Search.need_met_at(self, looks: Looks, patch: Patch, start: Moment) -> Need? {
  claim (result is not none) == @wants(looks, patch, start)

  need = try @need(looks, patch)
  if need.is_met_at(start) { need } else { none }
}

// Whether the terms rule out every look from now on, until they or the map change.
fn Search.is_idle(self, now: Moment) -> Bool { @terms.region <= 0 or has_passed(@deadline(), now) }

// `retracted` keeps an alert's last map for the reports. It has none if the retraction came first.
pub type Alerts {
  pub readonly active: Map<Text, Search> = Map(),
  pub readonly retracted: Map<Text, Alert?> = Map(),
  pub readonly default_terms: Terms,
  pub readonly given_terms: Map<Text, Terms> = Map(),  // which may come before their alert
}
  claim every id, _ in @retracted { not @active.has(id) }
  claim every id, search in @active { search.terms == @terms_of(id) }

  // A retraction is final.
  claim every method {
    every id, _ in old @retracted { @retracted.has(id) }
  }

pub fn Alerts.new(default_terms: Terms) -> Alerts { Alerts { default_terms } }

pub spec fn Alerts.terms_of(self, id: Str) -> Terms { @given_terms.get(id) else @default_terms }

pub spec fn Alerts.keeps_terms(self, before: Alerts) -> Bool {
  @default_terms == before.default_terms and identical(@given_terms, before.given_terms)
}

pub type Verdict = accepted | outdated | retracted

pub spec fn Alerts.agrees_apart_from(self, before: Alerts, id: Str) -> Bool {
  every other: Text {
    other == id
      or (identical(@active.get(other), before.active.get(other))
        and identical(@retracted.get(other), before.retracted.get(other)))
  }
}

pub spec fn Alerts.is_news(self, id: Str, alert: Alert) -> Bool {
  not @retracted.has(id)
    and not (@active.get(id) is some(known) and known.alert.revision >= alert.revision)
}

pub spec fn Alerts.has_received(self, before: Alerts, id: Str, alert: Alert) -> Bool {
  if before.is_news(id, alert) {
    @active.get(id) is some(newest)
      and identical(newest.alert, alert)
      and @agrees_apart_from(before, id)
      and @keeps_terms(before)
  } else {
    identical(self, before)
  }
}

// Notices may be repeated or arrive out of order, so the revision number says which is newest.
pub fn Alerts.receive(edit self, id: Str, take alert: Alert) -> Verdict {
  claim (result is :accepted) == (old self).is_news(id, old alert)
  claim @has_received(old self, id, old alert)

  if @retracted.has(id) { return :retracted }
  if @active.get(id) is some(known) and known.alert.revision >= alert.revision { return :outdated }
  @active[id] = Search.new(alert, @given_terms.get(id) else @default_terms)
  :accepted
}

pub spec fn Alerts.has_retracted(self, before: Alerts, id: Str) -> Bool {
  @retracted.get(id) is some(last)
    and identical(last, before.retracted.get(id) else before.active.get(id)?.alert)
    and @agrees_apart_from(before, id)
    and @keeps_terms(before)
}

pub fn Alerts.retract(edit self, id: Str) {
  claim @has_retracted(old self, id)

  if @retracted.has(id) { return }
  last = @active.swap_remove(id)?.alert
  @retracted[id] = last
}

// This alert has these terms. Every map, every retraction and all other terms are as they were.
pub spec fn Alerts.has_taken_terms(self, before: Alerts, id: Str, terms: Terms) -> Bool {
  @terms_of(id) == terms
    and identical(@active.get(id)?.alert, before.active.get(id)?.alert)
    and identical(@retracted, before.retracted)
    and @agrees_apart_from(before, id)
    and every other: Text { other == id or @terms_of(other) == before.terms_of(other) }
}

pub fn Alerts.set_terms(edit self, id: Str, terms: Terms) {
  claim @has_taken_terms(old self, id, terms)

  @given_terms[id] = terms
  if edit @active.get(id) is some(search) { search.set_terms(terms) }
}

pub spec fn Alerts.has_need(self, looks: Looks, need: Need, now: Moment) -> Bool {
  now <= (need.deadline else now)
    and any _, search in @active { search.need(looks, need.patch) == need }
}

// Every look that an active alert is waiting for, unless its deadline has passed.
pub fn Alerts.needs(self, looks: Looks, now: Moment) -> List<Need> {
  claim every need in result { need.respects_gap(looks, need.due) }
  claim every need: Need { result.has(need) == @has_need(looks, need, now) }

  var needs = List<Need>()
  for _, search in @active {
    invariant every need in needs { @has_need(looks, need, now) }
    invariant every id, done in @active {
      _rest.has(id) or done.is_idle(now) or every patch, _ in done.alert.map {
        if done.need(looks, patch) is some(need) { needs.has(need) }
      }
    }

    if search.is_idle(now) { continue }
    spec earlier = needs
    for patch, _ in search.alert.map {
      invariant every need in needs { @has_need(looks, need, now) }
      invariant every need in earlier { needs.has(need) }
      invariant every done, _ in search.alert.map {
        _rest.has(done) or if search.need(looks, done) is some(need) { needs.has(need) }
      }

      if search.need(looks, patch) is some(need) { needs.push(need) }
    }
  }

  needs
}
