import ./drawn_shows { random_show }
import ./helpers { laps, no_flip, performed, show_of }

fn drawn(show: Show, performance: Performance) -> Text {
  var bytes = List<u8>()
  timeline(show, performance, piece => bytes.extend(piece))
  bytes.utf8_lossy()
}

test "an unwinding is a red bar, and a grey stroke between two lit ones" {
  show = show_of("lamp A at 0,0 {no_flip}\nroute R height 0\n{laps(1)}")
  performance = performed(show)
  var strokes = List<(Bool, Pixel)>()
  each_stroke(
    show.span(),
    show.lamps[0].pan,
    performance.samples[0],
    0.0,
    (is_open, pixels) => strokes.push((is_open, pixels[0])),
  )
  expect strokes.map(stroke => stroke.0) == [true, false, true]

  // A pan of 0 is halfway down the row. The gap is ticks 372 to 457, at 2.4 pixels each.
  expect strokes[0].1 == Pixel { x: left, y: 29.0 }
  svg = drawn(show, performance)
  expect svg.contains("<rect x='1022.8' y='50.0' width='204.0' height='16.0' fill='{alarm}'/>")
  expect svg.contains(">0:00:00<") and svg.contains(">0:00:20<")
}

test "every gap of any show is drawn" (seed: u64) {
  show = random_show(seed)
  performance = performed(show)
  expect drawn(show, performance).count(alarm) == performance.gaps.sum(gaps => gaps.size)
}
