import ./helpers { laps, no_flip, performed, random_show, show_of }

test "an unwinding is a red bar, and a grey stroke between two lit ones" {
  show = show_of("lamp A at 0,0 {no_flip}\nroute R height 0\n{laps(1)}")
  performance = performed(show)
  strokes = pan_curves(show, performance.samples, 0.0)[0]
  expect strokes.map(stroke => stroke.is_open) == [true, false, true]

  // A pan of 0 is halfway down the row. The gap is ticks 372 to 457, at 2.4 pixels each.
  expect strokes[0].pixels[0] == Pixel { x: left, y: 29.0 }
  svg = timeline(show, performance)
  expect svg.contains("<rect x='1022.8' y='50.0' width='204.0' height='16.0' fill='{alarm}'/>")
  expect svg.contains(">0:00:00<") and svg.contains(">0:00:20<")
}

test "every gap of any show is drawn" (seed: u64) {
  show = random_show(seed)
  performance = performed(show)
  expect timeline(show, performance).count(alarm) == performance.gaps.sum(gaps => gaps.size)
}
