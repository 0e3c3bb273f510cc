// Goes back over the gaps once a route has been added. Its search may have overlooked a free lamp,
// and each swap may have freed one. That light is given out before a later route can take it.
import parallel
import ./diary { Diary, Passage, Stint }
import ./gaps { gaps }
import ./relay { RelayPlanner }
import ./runs { shortest_run }
import ./show { Span }

data Gap { route: Size, span: Span }

// The unlit stretches of a window, for the routes from `first` on.
fn gaps_in(diary: Diary, routes: [Span], first: Size, window: Span) -> List<Gap> {
  var lit = Map<Size, List<Span>>(), found = List<Gap>()
  for lamp in 0..diary.by_lamp.size {
    for stint in diary.during(lamp, window) {
      if stint.route < first { continue }
      lit.get_or_insert(stint.route, []).push(stint.span().shared_with(window))
    }
  }

  for route in first..routes.size {
    whole = routes[route].shared_with(window)
    if whole.length() <= 0 { continue }
    edit spans = lit.get_or_insert(route, [])
    spans.sort_by_int(span => span.first)
    for span in gaps(whole, spans) { found.push(Gap { route, span }) }
  }

  found
}

// The times that are within `reach` of any of the spans, in order.
fn windows_around(spans: [Span], reach: Int) -> List<Span> {
  var windows = List<Span>()
  for span in spans.sorted_by(span => span.first) {
    wide = Span { first: span.first - reach, last: span.last + reach }
    if edit windows.last() is some(window) and wide.first <= window.last {
      window = window.joined_with(wide)
    } else {
      windows.push(wide)
    }
  }

  windows
}

// Stints that light a passage for longer than its own do.
data Mend { passage: Passage, stints: List<Stint> }

// Plans a gap again with the stints on each side, which may simply last longer, or else by itself.
fn mend_for(relays: RelayPlanner, diary: Diary, gap: Gap) -> Mend? {
  show = relays.show
  for margin in [shortest_run(show), 0] {
    around = Span { first: gap.span.first - margin, last: gap.span.last + margin }.shared_with(
      show.routes[gap.route].span()
    )
    [passage] = diary.passages([gap.route], around)
    others = diary.excerpt(passage.span, stint => not passage.has(stint))
    relay = relays.plan_within(gap.route, passage.span, others, passage.unlit() - 1) else continue
    return Mend { passage, stints: relay.stints }
  }

  none
}

// Mends the last route's gaps, and any route's near the swaps, with the earlier routes first.
// `routes` has the span of each route so far. A mend may free a lamp too, so it leads to another
// round.
pub fn mend_gaps(relays: RelayPlanner, routes: [Span], edit diary: Diary, swapped: [Span]) {
  (newest, reach) = (routes.size - 1, diary.longest_rest() + shortest_run(relays.show))
  var suspects = gaps_in(diary, routes, newest, routes[newest]), changed = copy swapped
  while not suspects.is_empty() or not changed.is_empty() {
    for window in windows_around(changed, reach) {
      suspects.append(gaps_in(diary, routes, 0, window))
    }

    suspects.sort_by(gap => (gap.route, gap.span.first, gap.span.last))
    suspects.dedup()
    mendable = parallel.filter(suspects, gap => mend_for(relays, diary, gap) is not none)
    (suspects, changed) = ([], [])
    for gap in mendable {
      mend = mend_for(relays, diary, gap) else continue
      diary.cancel(mend.passage.stints)
      diary.book(mend.stints)
      changed.push(mend.passage.span)
    }
  }
}
