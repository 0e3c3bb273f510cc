// Where a lamp's two motors stand, and how they get from one pose to another.
//
// A lamp has several poses for one direction, which are its turns. It can add a whole turn of pan,
// or add half a turn and flip its tilt over to the other side of straight down.
import ./angles { Aim, degree, half_turn, quarter_turn }
import ./show { Axis, Height, Lamp, Point }

pub data Pose { pan: Int, tilt: Int }

// How far a lit lamp stays from its end stops.
pub const stop_margin = degree

pub fn is_in_reach(lamp: Lamp, target: Point, height: Height) -> Bool {
  reach = lamp.reach else return true
  distance_squared(lamp, target, height) <= reach * reach
}

pub fn distance_squared(lamp: Lamp, target: Point, height: Height) -> Int {
  (east, north, down) = (target.x - lamp.at.x, target.y - lamp.at.y, lamp.height - height)
  east * east + north * north + down * down
}

fn turn(lamp: Lamp, aim: Aim, half_turns: Int) -> Pose {
  Pose {
    pan: Int(aim.bearing) - lamp.facing + half_turns * half_turn,
    tilt: if (half_turns & 1) == 0 { Int(aim.tilt) } else { -Int(aim.tilt) },
  }
}

// Returns the turn whose pan is nearest to `from`. Any pan will do for straight down.
pub fn follow(lamp: Lamp, from: Pose, aim: Aim) -> Pose {
  if aim.tilt == 0 { return Pose { pan: from.pan, tilt: 0 } }
  turn(lamp, aim, (from.pan - turn(lamp, aim, 0).pan + quarter_turn).floor_div(half_turn))
}

// A pan from which `follow` finds this pose again. It's the same for a whole half turn of pan,
// counted from the low stop, so it seldom changes as a lamp follows a walker.
pub fn anchor_of(lamp: Lamp, pose: Pose) -> Int {
  if pose.tilt == 0 { return pose.pan }
  pose.pan - (pose.pan - lamp.pan.low - stop_margin).floor_mod(half_turn) + quarter_turn - 1
}

pub fn anchored(lamp: Lamp, anchor: Int, aim: Aim) -> Pose {
  follow(lamp, Pose { pan: anchor, tilt: 0 }, aim)
}

// Visits each turn in which the lamp may be lit. Any pan will do for straight down, so there a lamp
// that can't pan to the bearing takes the middle of its range.
pub inline fn each_turn(lamp: Lamp, aim: Aim, visit: fn(Pose)) {
  base = turn(lamp, aim, 0).pan
  first = (lamp.pan.low + stop_margin - base).ceil_div(half_turn)
  last = (lamp.pan.high - stop_margin - base).floor_div(half_turn)
  for half_turns in first..=last {
    pose = turn(lamp, aim, half_turns)
    if is_off_the_stops(lamp, pose) { visit(pose) }
  }

  down = Pose { pan: (lamp.pan.low + lamp.pan.high) / 2, tilt: 0 }
  if aim.tilt == 0 and first > last and is_off_the_stops(lamp, down) { visit(down) }
}

pub fn is_off_the_stops(lamp: Lamp, pose: Pose) -> Bool {
  lamp.pan.low + stop_margin <= pose.pan <= lamp.pan.high - stop_margin
    and lamp.tilt.low + stop_margin <= pose.tilt <= lamp.tilt.high - stop_margin
}

pub fn is_one_step(lamp: Lamp, from: Pose, to: Pose) -> Bool {
  (to.pan - from.pan).abs() <= lamp.pan.step and (to.tilt - from.tilt).abs() <= lamp.tilt.step
}

fn frames_to_turn(axis: Axis, angle: Int) -> Int { angle.abs().ceil_div(axis.step) }

// A lamp stands still for a frame while its shutter closes, and for another while it opens.
pub const shutter_frames = 2

// The frames from the last one that's lit at `from` to the first that can be lit at `to`.
pub fn travel(lamp: Lamp, from: Pose, to: Pose) -> Int {
  pan = frames_to_turn(lamp.pan, to.pan - from.pan)
  tilt = frames_to_turn(lamp.tilt, to.tilt - from.tilt)
  shutter_frames + max(pan, tilt)
}

pub fn longest_travel(lamp: Lamp) -> Int {
  lowest = Pose { pan: lamp.pan.low, tilt: lamp.tilt.low }
  travel(lamp, lowest, Pose { pan: lamp.pan.high, tilt: lamp.tilt.high })
}
