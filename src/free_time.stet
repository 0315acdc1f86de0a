// Finds the gaps in a day.
import ../share/clock { Span }

pub spec fn is_free(span: Span, window: Span, busy: [Span]) -> Bool {
  window.start <= span.start
    and span.end <= window.end
    and every taken in busy { span.end <= taken.start or taken.end <= span.start }
}

// Returns what's left of `window`, in order. `busy` may be in any order, and may overlap itself.
pub fn stretches(window: Span, busy: [Span]) -> List<Span> {
  claim every stretch in result { is_free(stretch, window, busy) }

  // No free time is missed, or split in two.
  claim every span: Span {
    if is_free(span, window, busy) {
      any stretch in result { stretch.covers(span) }
    }
  }

  var left: List<Span> = [window]
  for done, taken in busy {
    invariant every stretch in left { is_free(stretch, window, busy[..done]) }
    invariant every span: Span {
      if is_free(span, window, busy[..done]) {
        any stretch in left { stretch.covers(span) }
      }
    }

    left = left.flat_map(stretch => without(stretch, taken))
  }

  left
}

fn without(stretch: Span, taken: Span) -> List<Span> {
  var parts = List<Span>()
  if stretch.start < taken.start {
    parts.push(Span { start: stretch.start, end: min(stretch.end, taken.start) })
  }

  if taken.end < stretch.end {
    parts.push(Span { start: max(stretch.start, taken.end), end: stretch.end })
  }

  parts
}

// Returns the earliest of the longest stretches, or none if there's no free time.
pub fn largest(window: Span, busy: [Span]) -> Span? {
  claim if result is some(found) { is_free(found, window, busy) }
  claim every span: Span {
    if is_free(span, window, busy) { result is some(found) and span.minutes() <= found.minutes() }
  }

  stretches(window, busy).max_by(stretch => stretch.minutes())
}

// Widens `middle` each way, until it meets the window's edge or something else that's busy.
pub fn around(middle: Span, window: Span, busy: [Span]) -> Span {
  proved require window.covers(middle)
  claim window.covers(result) and result.covers(middle)
  claim every taken in busy { taken.overlaps(middle) or not taken.overlaps(result) }
  claim result.start == window.start or any taken in busy { taken.end == result.start }
  claim result.end == window.end or any taken in busy { taken.start == result.end }

  var start = window.start, end = window.end
  for done, taken in busy {
    invariant window.start <= start <= middle.start and middle.end <= end <= window.end
    invariant every it in busy[..done] { it.overlaps(middle) or it.end <= start or end <= it.start }
    invariant start == window.start or any it in busy { it.end == start }
    invariant end == window.end or any it in busy { it.start == end }

    if taken.end <= middle.start { start = max(start, taken.end) }
    if middle.end <= taken.start { end = min(end, taken.start) }
  }

  Span { start, end }
}
