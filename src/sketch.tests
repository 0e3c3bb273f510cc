import random
import ./darkness { darkness_by_lamp }
import ./drawn_shows { odd_show, underneath_show }
import ./runs { find_runs }

test "a rough angle is within a tenth of a unit" {
  for angle in 1 - half_turn..half_turn {
    turned = (F64(angle) / 100.0).to_radians()
    expect (rough_angle(F32(turned.cos()), F32(turned.sin())) - F32(angle)).abs() < 0.1
  }
}

test "the exact poses are within a sketch's blur" (seed: u64) {
  var show = each(odd_show(seed), underneath_show(seed)), rng = random.new(seed)
  show.routes.truncate(1)
  runs = find_runs(show, darkness_by_lamp(show))[0]
  for index, run in runs.all {
    span = run.span()
    probe = span.first + rng.below(span.length() + 1)
    var scenes = Scenes.new<1>()
    scenes.set(0, show, runs, index, probe)
    sketch = scenes.sketch()
    for tick in span.first..=span.last {
      (rough, pose) = (sketch.after([F32(tick - probe)]), runs.pose(show, index, tick))
      if not rough.blur[0].is_finite() { continue }
      expect (rough.pan[0] - F32(pose.pan)).abs() <= rough.blur[0]
      expect (rough.tilt[0] - F32(pose.tilt)).abs() <= rough.blur[0]
    }
  }
}
