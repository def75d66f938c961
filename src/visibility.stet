// When one telescope can see each patch.
import ./looks { Span }
import ./sky { Patch }

pub data Window { patches: List<Patch>, span: Span }

pub type Visibility { by_patch: Map<Patch, List<Span>> }

pub fn Visibility.new(windows: [Window]) -> Visibility {
  var by_patch = Map<Patch, List<Span>>()
  for window in windows.sorted_by(window => window.span.start) {
    for patch in window.patches { join(edit by_patch.get_or_insert(patch, []), window.span) }
  }

  Visibility { by_patch }
}

// Windows that touch or overlap become one, so that an exposure can run across the seam.
fn join(edit spans: List<Span>, next: Span) {
  if spans.last() is some(last) and next.start <= last.end {
    spans[spans.size - 1].end = max(last.end, next.end)
  } else {
    spans.push(next)
  }
}

pub fn Visibility.windows(self, patch: Patch) -> [Span] { @by_patch.get(patch) else return [] }

pub fn Visibility.covers(self, patch: Patch, exposure: Span) -> Bool {
  // There's no moment of the exposure at which the patch is out of sight.
  claim every moment: Moment {
    if result and exposure.start <= moment <= exposure.end {
      any window in @windows(patch) { window.start <= moment <= window.end }
    }
  }

  @windows(patch).any(window => window.start <= exposure.start and exposure.end <= window.end)
}
