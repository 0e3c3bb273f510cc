import ./darkness { darkness_by_lamp }
import ./helpers { lamp_of, ordinary, show_of }
import ./runs { find_runs }

// Blends one lamp's stints on a walker who stands still, and returns where each then ends.
fn blended(spans: [(Int, Int)]) -> List<Int> {
  show = show_of("lamp A at 0,0 {ordinary}\nroute R height 0\n0:00:00 8,0\n0:00:10 8,0")
  runs = find_runs(show, darkness_by_lamp(show))
  pose = runs[0].pose(show, 0, 0)
  var by_lamp: List<List<Stint>> = [
    spans.map(((first, last)) => Stint {
      lamp: 0,
      route: 0,
      run: 0,
      first: End(first, pose),
      last: End(last, pose),
    }),
  ]

  blend(show, runs, edit by_lamp)
  by_lamp[0].map(stint => stint.span().last)
}

test "a stint lasts until its lamp is needed, or its run ends" {
  expect blended([(0, 20), (100, 120)]) == [98, 250]
}

test "a lamp has time only if it can stop twice for its shutter, and both motors can get there" {
  lamp = lamp_of("at 0,0 {ordinary}")
  from = End { tick: 10, pan: 0, tilt: 0 }
  expect is_in_time(lamp, from, End { tick: 12, pan: 0, tilt: 0 })
  expect not is_in_time(lamp, from, End { tick: 11, pan: 0, tilt: 0 })
  expect is_in_time(lamp, from, End { tick: 14, pan: -720, tilt: 480 })
  expect not is_in_time(lamp, from, End { tick: 14, pan: -721, tilt: 480 })
  expect not is_in_time(lamp, from, End { tick: 14, pan: -720, tilt: 481 })
}
