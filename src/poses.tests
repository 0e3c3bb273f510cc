import ./helpers { aim_at, degrees_off_beam, lamp_of, ordinary }
import ./show { Angle, Axis, Point }

fn turns_for(lamp: Lamp, aim: Aim) -> List<Pose> {
  var found = List<Pose>()
  each_turn(lamp, aim, pose => found.push(pose))
  found
}

test "a direction has a turn for each half turn of pan that's off the stops" {
  lamp = lamp_of("at 0,0 {ordinary}")
  expect turns_for(lamp, Aim { bearing: 3000, tilt: 4500 }) == [
    Pose { pan: -15000, tilt: -4500 },
    Pose { pan: 3000, tilt: 4500 },
    Pose { pan: 21000, tilt: -4500 },
  ]

  expect turns_for(lamp, Aim { bearing: 9050, tilt: 4500 }).map(pose => pose.pan) == [-8950, 9050]
  expect turns_for(lamp, Aim { bearing: 0, tilt: 10901 }).is_empty()
}

test "every turn points at the target" (target: Point, facing: Angle, pan: Angle) {
  lamp = Lamp { ..lamp_of("at 3,-4 {ordinary}"), facing }
  aim = aim_at(lamp, target, 1500)
  followed = follow(lamp, Pose { pan, tilt: 0 }, aim)
  expect (followed.pan - pan).abs() <= quarter_turn
  for pose in turns_for(lamp, aim) + [followed] {
    expect degrees_off_beam(lamp, pose, F64(target.x), F64(target.y), 1500.0) < 0.01
  }
}

test "a walker who passes straight below is followed by the tilt alone" {
  lamp = lamp_of("at 0,0 {ordinary}")
  var pose = Pose { pan: 9000, tilt: 100 }
  for y in [50, 0, -50] {
    pose = follow(lamp, pose, aim_at(lamp, Point { x: 0, y }, 0))
    expect pose.pan == 9000 and pose.tilt.sign() == y.sign()
  }
}

test "travel takes as long as the slower motor, and a frame for the shutter at each end" {
  lamp = lamp_of("at 0,0 {ordinary}")
  start = Pose { pan: 0, tilt: 0 }
  expect travel(lamp, start, start) == 2
  expect travel(lamp, start, Pose { pan: -361, tilt: 240 }) == 4
  expect travel(lamp, start, Pose { pan: 360, tilt: 721 }) == 6
  expect longest_travel(lamp) == 152
}

test "reach is measured along the beam" {
  lamp = lamp_of("at 0,0 {ordinary} reach 10")
  expect is_in_reach(lamp, Point { x: 6000, y: 0 }, 0)
  expect not is_in_reach(lamp, Point { x: 6001, y: 0 }, 0)
}

type Metres = Int where -1 <= it <= 1

test "there's a turn for any spot that the lamp can point at" (
  east: Metres,
  north: Metres,
  facing: Angle,
  one: Angle,
  other: Angle,
) {
  pan = Axis { low: min(one, other) / 4 - 100, high: max(one, other) / 4 + 100, step: 1 }
  (lamp, spot) = (
    Lamp { ..lamp_of("at 0,0 {ordinary}"), facing, pan },
    Point { x: 8000 * east, y: 8000 * north },
  )
  aim = aim_at(lamp, spot, 0)

  // It tries each pan that's a little more than a degree from the stops.
  var can_point = false
  for angle in pan.low + 110..=pan.high - 110 by 10 {
    for tilt in [aim.tilt, -aim.tilt] {
      off = degrees_off_beam(lamp, Pose { pan: angle, tilt }, F64(spot.x), F64(spot.y), 0.0)
      can_point = can_point or off < 0.05
    }
  }

  turns = turns_for(lamp, aim)
  expect not can_point or not turns.is_empty()
  for pose in turns {
    expect is_off_the_stops(lamp, pose)
      and degrees_off_beam(lamp, pose, F64(spot.x), F64(spot.y), 0.0) < 0.01
  }
}
