// Every look that has been made at each patch and not rejected, and how far that gets an alert with
// the patch.
//
// Looks belong to no alert. An alert's progress is worked out from them whenever it's wanted, so
// there's no queue that a revision could leave out of date.
import ./sky { Patch }

pub data Span { start: Moment, end: Moment }

pub type Progress = unseen | seen_once(second_due: Moment) | seen_twice

pub type Looks {
  pub readonly minimum_gap: Duration,
  pub readonly by_patch: Map<Patch, List<Span>> = Map(),
}

pub fn Looks.new(minimum_gap: Duration) -> Looks { Looks { minimum_gap } }

pub fn Looks.at(self, patch: Patch) -> [Span] { @by_patch.get(patch) else return [] }

// A copy that has just the looks at these patches.
pub fn Looks.only_at(self, patches: [Patch]) -> Looks {
  claim result.minimum_gap == @minimum_gap
  claim every patch in patches { result.at(patch) == @at(patch) }

  var kept = Looks.new(@minimum_gap)
  for done, patch in patches {
    invariant every other: Patch {
      kept.at(other) == if patches[..done].has(other) { @at(other) } else { [] }
    }

    if @by_patch.get(patch) is some(made) { kept.by_patch[patch] = made }
  }

  kept
}

pub spec fn Looks.agrees_at(self, other: Looks, patch: Patch) -> Bool {
  @minimum_gap == other.minimum_gap
    and every span: Span { @at(patch).has(span) == other.at(patch).has(span) }
}

// Each of these patches has gained this look, and nothing else has changed.
pub spec fn Looks.has_gained(self, before: Looks, patches: [Patch], look: Span) -> Bool {
  @minimum_gap == before.minimum_gap and every patch: Patch {
    every span: Span {
      @at(patch).has(span) == (before.at(patch).has(span) or (patches.has(patch) and span == look))
    }
  }
}

pub fn Looks.record(edit self, patch: Patch, look: Span) {
  claim @at(patch) == (old self).at(patch) + [look]
  claim every other: Patch { other == patch or @at(other) == (old self).at(other) }
  claim @minimum_gap == old @minimum_gap

  @by_patch.get_or_insert(patch, []).push(look)
}

// Each of these patches has lost the looks that began at `start`, and nothing else has changed.
pub spec fn Looks.has_lost(self, before: Looks, patches: [Patch], start: Moment) -> Bool {
  @minimum_gap == before.minimum_gap and every patch: Patch {
    every span: Span {
      @at(patch).has(span)
        == (before.at(patch).has(span) and not (patches.has(patch) and span.start == start))
    }
  }
}

pub spec fn Looks.has_look_from(self, patch: Patch, start: Moment) -> Bool {
  any look in @at(patch) { look.start == start }
}

// Takes away every look at these patches that began at `start`. Returns the patches that lost one,
// once each and in order.
pub fn Looks.reject(edit self, patches: [Patch], start: Moment) -> List<Patch> {
  claim @has_lost(old self, patches, start)
  claim every patch: Patch {
    result.has(patch) == (patches.has(patch) and (old self).has_look_from(patch, start))
  }

  claim if result.is_empty() { identical(self, old self) }

  lost =
    Set.of(patches.filter(patch => @at(patch).any(look => look.start == start))).keys().sorted()
  for done, patch in lost {
    invariant @has_lost(old self, lost[..done], start)
    invariant done > 0 or identical(self, old self)

    @by_patch[patch].retain(look => look.start != start)
  }

  lost
}

// A look that began before an event can't be trusted to show what the event left behind.
pub spec fn Looks.has_seen(self, patch: Patch, event: Moment) -> Bool {
  any look in @at(patch) { look.start >= event }
}

// Whether a look since the event had ended at least the minimum gap before `start`.
pub spec fn Looks.leaves_gap(self, patch: Patch, event: Moment, start: Moment) -> Bool {
  any look in @at(patch) { look.start >= event and look.end + @minimum_gap <= start }
}

pub spec fn Looks.has_seen_twice(self, patch: Patch, event: Moment) -> Bool {
  any second in @at(patch) { @leaves_gap(patch, event, second.start) }
}

pub fn Looks.progress(self, patch: Patch, event: Moment) -> Progress {
  claim (result is not :unseen) == @has_seen(patch, event)
  claim (result is :seen_twice) == @has_seen_twice(patch, event)

  // The second look is due as soon as the gap has passed, and no sooner.
  claim if result is :seen_once(due) {
    every start: Moment { @leaves_gap(patch, event, start) == (due <= start) }
  }

  looks = @at(patch)
  first = looks.filter(look => look.start >= event).min_by(look => look.end) else return :unseen
  due = first.end + @minimum_gap
  if looks.any(look => look.start >= due) { :seen_twice } else { :seen_once(due) }
}
