// When one telescope can see each patch.
import ./looks { Span }
import ./sky { Patch }

pub data Window { patches: List<Patch>, span: Span }

pub type Visibility { by_patch: Map<Patch, List<Span>> }
  claim every patch: Patch { are_apart(@by_patch.get(patch) else []) }

// Whether the spans are in order, with a hole between each and the next.
spec fn are_apart(spans: [Span]) -> Bool {
  every j in 0..spans.size {
    every i in 0..j { spans[i].end < spans[j].start }
  }
}

// The end is left out, so that two spans with even a microsecond between them have a hole.
pub spec fn is_within(spans: [Span], moment: Moment) -> Bool {
  any span in spans { span.start <= moment < span.end }
}

pub spec fn Window.includes(self, patch: Patch, moment: Moment) -> Bool {
  @patches.has(patch) and @span.start <= moment < @span.end
}

pub spec fn is_supplied(windows: [Window], patch: Patch, moment: Moment) -> Bool {
  any window in windows { window.includes(patch, moment) }
}

pub fn Visibility.new(windows: [Window]) -> Visibility {
  // A patch is in sight at just the moments that were supplied for it.
  claim every patch: Patch {
    every moment: Moment {
      is_within(result.windows(patch), moment) == is_supplied(windows, patch, moment)
    }
  }

  in_order = windows.sorted_by(window => window.span.start)
  var sight = Visibility { by_patch: Map() }
  for index, window in in_order {
    invariant every patch: Patch {
      every moment: Moment {
        is_within(sight.windows(patch), moment) == is_supplied(in_order[..index], patch, moment)
      }
    }

    sight.add(window)
  }

  sight
}

spec fn Visibility.all_start_by(self, moment: Moment) -> Bool {
  every patch: Patch {
    every span in @windows(patch) { span.start <= moment }
  }
}

fn Visibility.add(edit self, window: Window) {
  proved require @all_start_by(window.span.start)
  claim @all_start_by(window.span.start)
  claim every patch: Patch {
    every moment: Moment {
      is_within(@windows(patch), moment)
        == (is_within((old self).windows(patch), moment) or window.includes(patch, moment))
    }
  }

  for index, patch in window.patches {
    invariant @all_start_by(window.span.start)
    invariant every other: Patch {
      every moment: Moment {
        is_within(@windows(other), moment)
          == (is_within((old self).windows(other), moment)
            or (window.patches[..index].has(other)
              and window.span.start <= moment < window.span.end))
      }
    }

    join(edit @by_patch.get_or_insert(patch, []), window.span)
  }
}

// Windows that touch or overlap become one, so that an exposure can run across the seam.
fn join(edit spans: List<Span>, next: Span) {
  proved require every span in spans { span.start <= next.start }
  proved require are_apart(spans)
  claim every span in spans { span.start <= next.start }
  claim are_apart(spans)
  claim every moment: Moment {
    is_within(spans, moment) == (is_within(old spans, moment) or next.start <= moment < next.end)
  }

  if spans.last() is some(last) and next.start <= last.end {
    spans[spans.size - 1].end = max(last.end, next.end)
  } else {
    spans.push(next)
  }
}

pub fn Visibility.windows(self, patch: Patch) -> [Span] { @by_patch.get(patch) else return [] }

pub fn Visibility.covers(self, patch: Patch, exposure: Span) -> Bool {
  // There's no moment of the exposure at which the patch is out of sight.
  claim every moment: Moment {
    if result and exposure.start <= moment <= exposure.end {
      any window in @windows(patch) { window.start <= moment <= window.end }
    }
  }

  claim every moment: Moment {
    if result and exposure.start <= moment < exposure.end { is_within(@windows(patch), moment) }
  }

  // An exposure that fits in a window is never refused.
  claim every window in @windows(patch) {
    result or exposure.start < window.start or window.end < exposure.end
  }

  // Nor is one that's in sight at every moment, however the windows were cut up.
  claim result or exposure.end <= exposure.start or any moment: Moment {
    exposure.start <= moment < exposure.end and not is_within(@windows(patch), moment)
  }

  @windows(patch).any(window => window.start <= exposure.start and exposure.end <= window.end)
}
