// Finds when a route is unlit. Light is counted between frames, and not at them, so a handover only
// has no gap if there's a frame in which both lamps are on.
import ./show { Span }

// Whether one of the spans has all the time from this tick to the next.
pub spec fn covers(spans: [Span], tick: Int) -> Bool {
  any span in spans { span.first <= tick < span.last }
}

// Returns the parts of `whole` that no lit span covers, in order. The lit spans are in order of
// their starts, and may overlap.
pub fn gaps(whole: Span, lit: [Span]) -> List<Span> {
  require every i in 0..lit.size { whole.first <= lit[i].first < lit[i].last <= whole.last }
  require lit.is_sorted_by(span => span.first)

  // Each moment is either lit or in a gap, and never both.
  claim every tick in whole.first..whole.last { covers(result, tick) != covers(lit, tick) }
  claim every gap in result { whole.first <= gap.first < gap.last <= whole.last }

  var found = List<Span>(), done = whole.first
  for index, span in lit {
    invariant every tick in whole.first..done { covers(found, tick) != covers(lit[..index], tick) }
    invariant every gap in found {
      every i in index..lit.size { gap.last <= lit[i].first }
    }

    invariant every i in 0..index { lit[i].last <= done }

    if span.first > done { found.push(Span { first: done, last: span.first }) }
    done = max(done, span.last)
  }

  if done < whole.last { found.push(Span { first: done, last: whole.last }) }
  found
}
