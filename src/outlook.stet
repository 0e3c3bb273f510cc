// The least that the rest of a route can cost, if lamps took no time to turn.
import ./diary { Opening }
import ./show { Span }

// Less unlit time is better, and then fewer stints. A rank holds both, since each is below 2^25.
pub const unlit_tick = 1 << 32
pub const one_stint = 1

pub data Outlook {
  whole: Int,        // The least rank for the whole span.
  after: List<Int>,  // For each opening, the least rank from its end on.
}

// An opening that isn't inside another. The others never help.
data Frontier { first: Int, last: Int, after: Int = 0 }

// The least rank from a tick on. Any before position `from` in the frontier have begun by then.
inline fn least_rank(frontier: [Frontier], from: Size, tick: Int, end: Int) -> Int {
  var begun = from
  while frontier.get(begun) is some(opening) and opening.first <= tick { begun += 1 }
  if frontier.get(begun - 1) is some(longest) and longest.last > tick {
    return one_stint + longest.after
  }

  next = frontier.get(begun) else return (end - tick) * unlit_tick
  (next.first - tick) * unlit_tick + one_stint + next.after
}

// The openings are within the span, in order of their starts.
pub fn Outlook.new(openings: [Opening], span: Span) -> Outlook {
  var frontier = List<Frontier>(), reached = span.first
  for opening in openings {
    if opening.span().last <= reached { continue }
    if frontier.last()?.first == opening.span().first { _ = frontier.pop() }
    frontier.push(Frontier { first: opening.span().first, last: opening.span().last })
    reached = opening.span().last
  }

  for index in reverse 0..frontier.size {
    frontier[index].after = least_rank(frontier, index + 1, frontier[index].last, span.last)
  }

  var begun = 0
  after = openings.map(opening => {
    while frontier.get(begun) is some(next) and next.first <= opening.span().first { begun += 1 }
    least_rank(frontier, begun, opening.span().last, span.last)
  })

  Outlook { whole: least_rank(frontier, 0, span.first, span.last), after }
}

// Keeps only the openings that a way of the least rank could use.
pub fn Outlook.narrowed(self, openings: [Opening], span: Span) -> (List<Opening>, Outlook) {
  var kept = List<Opening>(), after = List<Int>()
  kept.reserve(32)
  after.reserve(32)

  // `rank` is the least for the time up to `until`, and one more stint can get to `farthest`.
  var rank = 0, until = span.first, farthest = span.first
  for index, opening in openings {
    first = opening.span().first
    if first > until and farthest > until { (rank, until) = (rank + one_stint, farthest) }
    if first > until { (rank, until) = (rank + (first - until) * unlit_tick, first) }
    farthest = max(farthest, opening.span().last)
    if rank + one_stint + @after[index] <= @whole {
      kept.push(opening)
      after.push(@after[index])
    }
  }

  (kept, Outlook { whole: @whole, after })
}
