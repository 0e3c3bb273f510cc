import random
import ./darkness { darkness_by_lamp }
import ./helpers { odd_show }
import ./runs { find_runs }

test "a rough angle is within a tenth of a unit" {
  for angle in 1 - half_turn..half_turn {
    turned = F64(angle) / radian
    expect (rough_angle(turned.cos(), turned.sin()) - F64(angle)).abs() < 0.1
  }
}

test "the exact poses are within a sketch's blur" (seed: u64) {
  var show = odd_show(seed), rng = random.new(seed)
  show.routes.truncate(1)
  runs = find_runs(show, darkness_by_lamp(show))[0]
  for index, run in runs.all {
    span = run.span()
    sketch = Sketch(show, runs, index, span.first + rng.below(span.length() + 1))
    for tick in span.first..=span.last {
      (rough, pose) = (sketch.at(tick), runs.pose(show, index, tick))
      if not rough.blur.is_finite() { continue }
      expect (rough.pan - F64(pose.pan)).abs() <= rough.blur
      expect (rough.tilt - F64(pose.tilt)).abs() <= rough.blur
    }
  }
}
