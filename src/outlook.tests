type Tick = Int where 0 <= it < 12

const whole = Span { first: 0, last: 24 }

fn opening(first: Int, last: Int) -> Opening { Opening(0, Span { first, last }) }

test "after a gap, the longest of the openings that start together is used" {
  outlook = Outlook([opening(4, 9), opening(4, 24)], whole)
  expect outlook.whole == 4 * unlit_tick + one_stint
}

test "the outlook is the least that any choice of openings costs" (spans: List<(Tick, Tick)>) {
  openings = spans.sorted().map(((first, extra)) => opening(first, first + 1 + extra))
  var least = List.filled(whole.last + 1, 0)
  for tick in reverse 0..whole.last {
    least[tick] = unlit_tick + least[tick + 1]
    for found in openings {
      if found.span().first <= tick < found.span().last {
        least[tick] = min(least[tick], one_stint + least[found.span().last])
      }
    }
  }

  expect Outlook(openings, whole)
    == Outlook { whole: least[0], after: openings.map(found => least[found.span().last]) }
}
