import ./drawn_shows { odd_show, underneath_show }

test "aims are the same one at a time, in pairs and in batches, even under a lamp" (seed: u64) {
  show = each(odd_show(seed), underneath_show(seed))
  (route, span) = (show.routes[0], show.routes[0].span())
  ticks = List.filled_by(span.length(), i => span.first + i)
  for index, lamp in show.lamps {
    expected = List.filled_by(span.length() + 1, i => aim_along(lamp, route, span.first + i))
    var paired = List<(Int, Aim, Aim)>()
    aim_pairs(
      show.lamps,
      route,
      ticks,
      tick => Pair {
        lamp: index,
        from: Spot(route, route.leg_at(tick), tick),
        to: Spot(route, route.leg_at(tick + 1), tick + 1),
      },
      (tick, from, to) => paired.push((tick, from, to)),
    )
    expect paired == List.filled_by(ticks.size, i => (ticks[i], expected[i], expected[i + 1]))

    for first in span.first..span.last by batch_size - 1 {
      (aims, _) = aim_ticks(lamp, route, route.leg_at(first), first)
      for k in 0..min(batch_size, span.last + 1 - first) {
        expect aims.at(k) == expected[first - span.first + k]
      }
    }
  }
}
