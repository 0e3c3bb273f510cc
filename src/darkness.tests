import random
import ./drawn_shows { odd_show, random_show, wide_show }
import ./helpers { aim_at, degrees_off_beam, lamp_of, ordinary }
import ./poses { follow }
import ./show { Height, Point }
import /test/geometry { Solid }

fn box(west: Int, south: Int, east: Int, north: Int, height: Height) -> Area {
  corners: List<Point> = [
    Point { x: west, y: south },
    Point { x: east, y: south },
    Point { x: east, y: north },
    Point { x: west, y: north },
  ]

  Area { name: "Box", height, corners }
}

fn pose_for(lamp: Lamp, x: Int, y: Int, height: Height) -> Pose {
  follow(lamp, Pose { pan: 0, tilt: 0 }, aim_at(lamp, Point { x, y }, height))
}

// The degrees from the beam's edge to the nearest of many points in the area.
fn sampled_clearance(lamp: Lamp, area: Area, pose: Pose) -> F64 {
  var nearest = 180.0
  for from in area.corners {
    for to in area.corners {
      for along in 0..=12 {
        x = F64(from.x) + F64((to.x - from.x) * along) / 12.0
        y = F64(from.y) + F64((to.y - from.y) * along) / 12.0
        for up in 0..=4 {
          z = F64(area.height * up) / 4.0

          // A lamp may hang on an area's wall, and the point where it hangs has no direction.
          if (x, y, z) == (F64(lamp.at.x), F64(lamp.at.y), F64(lamp.height)) { continue }
          nearest = min(nearest, degrees_off_beam(lamp, pose, x, y, z))
        }
      }
    }
  }

  nearest - F64(lamp.beam) / 200.0
}

test "the beam's edge counts, and so does the light that goes on past a performer" {
  lamp = lamp_of("at 0,0 {ordinary}")
  darkness = Darkness(lamp, [box(20_000, -5000, 30_000, 5000, 6000)])

  // The foot of the wall is at a tilt of 68.2 degrees, and the beam is 6 wide.
  expect darkness.beam(Pose { pan: 0, tilt: 6510 }).clearance > 0
  expect darkness.clearance(Pose { pan: 0, tilt: 6520 }) is Clearance { angle: ..=0, area: some(0) }
  expect darkness.beam(pose_for(lamp, 15_000, 0, 0)).clearance > 0
  expect darkness.beam(pose_for(lamp, 15_000, 0, 3000)).clearance < 0
}

test "a beam that points straight away from a small area is clear" {
  lamp = lamp_of("at 0,0 {ordinary}")
  darkness = Darkness(lamp, [box(100_000, -100, 100_200, 100, 9000)])
  expect darkness.clearance(Pose { pan: 18_000, tilt: 9000 }).area is none
}

test "a lamp that's inside an area is never clear" (pan: i16, tilt: i16) {
  darkness = Darkness(lamp_of("at 0,0 {ordinary}"), [box(-1000, -1000, 1000, 1000, 9000)])
  expect darkness.beam(Pose { pan, tilt }).clearance < 0
}

test "a lamp on an area's wall may shine outward, and not inward" {
  darkness = Darkness(lamp_of("at 0,0 {ordinary}"), [box(-5000, -5000, 0, 5000, 9000)])
  expect darkness.beam(Pose { pan: 0, tilt: 400 }).clearance > 0
  expect darkness.beam(Pose { pan: 0, tilt: 200 }).clearance < 0
  expect darkness.beam(Pose { pan: 18_000, tilt: 4500 }).clearance < 0
}

test "a narrow beam may not jump a thin area between two frames" {
  lamp = Lamp { ..lamp_of("at 0,0 {ordinary}"), beam: 50 }
  darkness = Darkness(lamp, [box(19_000, -20, 21_000, 20, 2000)])
  (left, right) = (pose_for(lamp, 20_000, 500, 0), pose_for(lamp, 20_000, -500, 0))
  expect darkness.beam(left).clearance > 0 and darkness.beam(right).clearance > 0
  expect not is_clear_between(darkness.beam(left), darkness.beam(right))
}

test "the clearance is never too large, for any area" (
  at: Point,
  height: Height,
  corners: [Point; 3],
  top: Height,
  pan: i16,
  tilt: i16,
) {
  lamp = Lamp { ..lamp_of("at 0,0 {ordinary}"), at, height }
  area = Area { name: "Any", height: top, corners: copy corners[..] }
  darkness = Darkness(lamp, [area])
  for pose in [Pose { pan, tilt }, pose_for(lamp, corners[0].x, corners[0].y, top)] {
    angle = darkness.beam(pose).clearance
    if angle > 0 {
      expect F64(angle) / 100.0 <= sampled_clearance(lamp, area, pose)
    }
  }
}

test "near a house, the clearance is neither too large nor much too small" (seed: u64) {
  var rng = random.new(seed)
  lamp = Lamp {
    ..lamp_of("at 0,0 {ordinary}"),
    facing: rng.below(36_000),
    beam: 100 + rng.below(1500),
  }

  (x, y) = (10_000 + rng.below(30_000), rng.below(40_000) - 20_000)
  area = box(x, y, x + 6000, y + 4000, rng.below(3) * 5000)
  darkness = Darkness(lamp, [area])
  for _ in 0..5 {
    pose =
      pose_for(lamp, x + rng.below(20_000) - 8000, y + rng.below(20_000) - 8000, rng.below(4000))
    (angle, actual) = (darkness.beam(pose).clearance, sampled_clearance(lamp, area, pose))
    if angle > 0 { expect F64(angle) / 100.0 <= actual }
    if actual > F64(lamp.beam) / 400.0 + 4.0 { expect angle > 0 }

    // The planner works out one clearance for all of a direction's turns.
    expect darkness.beam(Pose { pan: pose.pan + 18_000, tilt: -pose.tilt }).clearance == angle
  }
}

test "near an area of any shape, the clearance is never more than the exact one" (seed: u64) {
  var rng = random.new(seed)
  show = each(wide_show(seed), odd_show(seed))
  for area in show.areas.first_items(4) {
    lamp = show.lamps[rng.below(show.lamps.size)]
    (darkness, solid) = (Darkness(lamp, [area]), Solid(lamp, area))
    for corner in area.corners {
      aimed = pose_for(lamp, corner.x, corner.y, rng.below(2) * area.height)
      for spread in [5, 50, 500, 5000] {
        reach = spread + lamp.beam
        pose = Pose {
          pan: aimed.pan + rng.below(2 * reach) - reach,
          tilt: aimed.tilt + rng.below(2 * reach) - reach,
        }

        angle = darkness.beam(pose).clearance
        expect angle <= 0 or F64(angle) <= solid.clearance(F64(pose.pan), F64(pose.tilt))
      }
    }
  }
}

test "a batch has the same clearances" (
  seed: u64,
  pans: [i16; batch_size],
  tilts: [i16; batch_size],
) {
  show = random_show(seed)
  darkness = Darkness(show.lamps[0], show.areas)
  var bearings: Row = [0; batch_size], leans: Row = [0; batch_size]
  for k in 0..batch_size {
    (bearings[k], leans[k]) = (i32(Int(pans[k]) + darkness.facing), i32(tilts[k]))
  }

  for k, angle in darkness.clearances(bearings, leans, all_suspects) {
    expect angle == darkness.beam(Pose { pan: pans[k], tilt: tilts[k] }).clearance
  }
}

fn Darkness.plain_clearance(self, pose: Pose) -> Clearance {
  direction = @direction(pose)
  var nearest = @far, area: Size? = none
  for index, fences in @areas {
    var outside = -(unit << normal_bits)
    for fence in fences {
      outside = max(outside, fence.dot(direction))
      if outside >= nearest { break }
    }

    if outside < nearest { (nearest, area) = (outside, index) }
  }

  Clearance { angle: @angle_of(nearest), area }
}

test "measuring only the suspects changes no clearance" (seed: u64) {
  show = odd_show(seed)
  darkness = Darkness(show.lamps[0], show.areas)
  var rng = random.new(seed), pose = Pose { pan: 0, tilt: 0 }
  for _ in 0..10 {
    (pan, tilt) = (rng.below(401) - 200, rng.below(201) - 100)
    for _ in 0..100 {
      pose = Pose { pan: pose.pan + pan, tilt: pose.tilt + tilt }
      expect darkness.clearance(pose) == darkness.plain_clearance(pose)
    }
  }
}
