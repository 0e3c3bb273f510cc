// One lamp's motors and shutter. Every move comes from `Head.step` or `Head.glide`, which obey the
// plan only as far as that's safe, so a mistake in the planner can cost light but can't break a
// rule.
part proofs/head

import masks { bitmask_x32, first_set_bit }
import ./angles { Lane, Row, batch_size, changes, magnitude }
import ./darkness { Darkness, distance, is_clear_between, only_suspects_matter }
import ./poses { Pose, is_off_the_stops, is_one_step, stop_margin }
import ./show { Axis, Lamp }

// Either to be lit on a route at this pose, or to make for it in the dark.
pub data Order { goal: Pose, subject: Size? }

// Where a lamp points in a frame, and the route that it lights. With none, the shutter is closed.
pub data Stance { pose: Pose, subject: Size? }

// A lamp is never past an end stop. While it's lit, it's never within a degree of one, and its beam
// is clear of the protected areas.
pub spec fn is_safe(lamp: Lamp, darkness: Darkness, stance: Stance) -> Bool {
  is_inside(lamp, stance.pose, 0)
    and if stance.subject is not none {
      is_inside(lamp, stance.pose, 100) and darkness.clearance_at(stance.pose) > 0
    }
}

// The rules for going from one frame to the next.
pub spec fn is_safe_move(lamp: Lamp, darkness: Darkness, from: Stance, to: Stance) -> Bool {
  opaque

  // Neither motor beats its speed.
  is_slow = (to.pose.pan - from.pose.pan).abs() <= lamp.pan.step
    and (to.pose.tilt - from.pose.tilt).abs() <= lamp.tilt.step

  // It stands still while its shutter opens or closes, and closes it between two routes.
  is_still = if to.subject != from.subject {
    to.pose == from.pose and (to.subject is none or from.subject is none)
  }

  // An open beam stays clear of the protected areas all through the move.
  is_clear = if to.subject is not none and from.subject is not none {
    darkness.is_clear_move(from.pose, to.pose)
  }

  is_safe(lamp, darkness, to) and is_slow and is_still and is_clear
}

pub spec fn is_safe_run(lamp: Lamp, darkness: Darkness, stances: [Stance]) -> Bool {
  every i in 1..stances.size { is_safe_move(lamp, darkness, stances[i - 1], stances[i]) }
}

// Poses around one that was measured, all of which are far from every area.
data Clearing { pan: Lane, tilt: Lane, leeway: i32 }

spec fn Clearing.middle(self) -> Pose { Pose { pan: @pan, tilt: @tilt } }

spec fn Clearing.is_true_of(self, darkness: Darkness) -> Bool {
  @leeway < 0 or darkness.are_others_far(0, @middle(), @leeway)
}

pub type Head {
  pub readonly lamp: read Lamp,
  pub readonly darkness: read Darkness,
  pub readonly pose: Pose,
  // The route that it lights. With none, the shutter is closed.
  pub readonly subject: Size? = none,
  clearing: Clearing = Clearing { pan: 0, tilt: 0, leeway: -1 },
}
  claim is_safe(@lamp, @darkness, Stance { pose: @pose, subject: @subject })
  claim @darkness.suits(@lamp) and @clearing.is_true_of(@darkness)

spec fn is_inside(lamp: Lamp, pose: Pose, margin: Int) -> Bool {
  lamp.pan.low + margin <= pose.pan <= lamp.pan.high - margin
    and lamp.tilt.low + margin <= pose.tilt <= lamp.tilt.high - margin
}

pub fn Head.new(lamp: Lamp, darkness: Darkness, pose: Pose) -> Head {
  require lamp.pan.low <= pose.pan <= lamp.pan.high, lamp.tilt.low <= pose.tilt <= lamp.tilt.high
  require darkness.suits(lamp)
  claim result.lamp == lamp and identical(result.darkness, darkness)
  claim result.stance() == Stance { pose, subject: none }

  Head { lamp, darkness, pose }
}

pub inline fn Head.stance(self) -> Stance { Stance { pose: @pose, subject: @subject } }

// Turns a motor for one frame. It stops at its goal, or at an end stop that's in the way.
fn turned(axis: Axis, angle: Int, goal: Int) -> Int {
  reachable = goal.clamp(axis.low, axis.high)
  angle + (reachable - angle).clamp(-axis.step, axis.step)
}

// Whether the shutter may be open at the order's goal in the next frame.
fn Head.may_light(self, order: Order) -> Bool {
  if order.subject is none or not is_off_the_stops(@lamp, order.goal) { return false }
  if @subject is none {
    return order.goal == @pose and @darkness.beam(@pose).clearance > 0
  }

  order.subject == @subject
    and is_one_step(@lamp, @pose, order.goal)
    and is_clear_between(@darkness.beam(@pose), @darkness.beam(order.goal))
}

// Runs the lamp for one frame.
pub fn Head.step(edit self, order: Order) {
  claim @lamp == old @lamp and identical(@darkness, old @darkness)
  claim is_safe_move(@lamp, @darkness, (old self).stance(), @stance())

  // It's only lit where it was told to be, on the route that it was told to light.
  claim if @subject is not none { @subject == order.subject and @pose == order.goal }

  // It doesn't refuse to stay or to open where it is, if that's safe.
  spec ordered = Stance { pose: order.goal, subject: order.subject }
  claim if old @subject is none
      and order.goal == old @pose
      and is_safe(old @lamp, old @darkness, ordered) {
    @stance() == ordered
  }

  if @may_light(order) {
    (@pose, @subject) = (order.goal, order.subject)
  } else if @subject is not none {
    @subject = none
  } else {
    @pose = Pose {
      pan: turned(@lamp.pan, @pose.pan, order.goal.pan),
      tilt: turned(@lamp.tilt, @pose.tilt, order.goal.tilt),
    }
  }
}

// A pose for each tick of a batch.
pub data Sweep { pans: Row, tilts: Row }

pub inline fn Sweep.pose(self, lane: Int) -> Pose { Pose { pan: @pans[lane], tilt: @tilts[lane] } }

pub spec fn Sweep.stance(self, lane: Int, subject: Size?) -> Stance {
  require 0 <= lane < batch_size

  Stance { pose: Pose { pan: @pans[lane], tilt: @tilts[lane] }, subject }
}

// The lanes that are off the stops, and within a step of the one before.
inline fn within_limits(axis: Axis, angles: Row) -> u32 {
  (low, high, step) = (i32(axis.low + stop_margin), i32(axis.high - stop_margin), i32(axis.step))
  moves = changes(angles)
  bitmask_x32(
    k => (low <= angles[k]) & (angles[k] <= high) & (-step <= moves[k]) & (moves[k] <= step)
  )
}

// How far an area has to be from the middle of a clearing, to be farther from both ends of each
// move up to lane `count` than that move is long. A move may start a whole move farther out than it
// ends.
inline fn Clearing.spread(self, sweep: Sweep, count: Int) -> i32 {
  require 0 <= count < batch_size
  claim result >= 0
  claim every k in 1..=count {
    is_within(@middle(), result, sweep.pose(k - 1), sweep.pose(k))
  }

  (panned, tilted, lanes) = (changes(sweep.pans), changes(sweep.tilts), i32(count))
  var spread = i32(0)
  for k in 0..batch_size {
    away = magnitude(sweep.pans[k] - @pan) + magnitude(sweep.tilts[k] - @tilt)
    turned = magnitude(panned[k]) + magnitude(tilted[k])
    spread = max(spread, if i32(k) <= lanes { away + 2 * turned } else { 0 })
  }

  spread
}

// Whether moves with this spread all stay in the clearing.
inline fn Clearing.holds(self, darkness: Darkness, sweep: Sweep, count: Int, spread: i32) -> Bool {
  proved require 0 <= count < batch_size,
    spread >= 0,
    darkness.longest_step > 0,
    @is_true_of(darkness)
  proved require every k in 1..=count {
    is_within(@middle(), spread, sweep.pose(k - 1), sweep.pose(k))
  }

  claim every k in 1..=count {
    if result { may_go_on(darkness, sweep.pose(k - 1), sweep.pose(k)) }
  } by {
    suspects_settle_it(darkness, 0, @middle(), @leeway, sweep.pose(k - 1), sweep.pose(k))
  }

  spread <= @leeway
}

// The lanes, of those up to `count`, that a lit lamp can move to from the one before. The clearing
// moves on once the beam leaves it.
inline fn Clearing.clear_moves(
  edit self,
  lamp: Lamp,
  darkness: Darkness,
  sweep: Sweep,
  count: Int,
) -> u32 {
  require 0 <= count < batch_size
  proved require darkness.suits(lamp), @is_true_of(darkness)
  claim @is_true_of(darkness)
  claim every k in 1..=count {
    if has_bit(u64(result), k) { may_go_on(darkness, sweep.pose(k - 1), sweep.pose(k)) }
  }

  if @holds(darkness, sweep, count, @spread(sweep, count)) { return u32.max_value() }
  middle = sweep.pose(count / 2)
  self = Clearing {
    pan: sweep.pans[count / 2],
    tilt: sweep.tilts[count / 2],
    leeway: darkness.leeway(middle),
  }

  spread = @spread(sweep, count)
  if @holds(darkness, sweep, count, spread) { return u32.max_value() }

  var bearings: Row = [0; batch_size]
  for k in 0..batch_size { bearings[k] = sweep.pans[k] + i32(lamp.facing) }
  suspects = darkness.suspects(middle, spread)
  clearances = darkness.clearances(bearings, sweep.tilts, suspects)
  prove every k in 1..=count {
    if is_clear_of(darkness, suspects, sweep.pose(k - 1), sweep.pose(k)) {
      may_go_on(darkness, sweep.pose(k - 1), sweep.pose(k))
    }
  } by {
    suspects_settle_it(darkness, suspects, middle, spread, sweep.pose(k - 1), sweep.pose(k))
  }

  (panned, tilted, cleared) = (changes(sweep.pans), changes(sweep.tilts), changes(clearances))
  bitmask_x32(k => {
    turned = magnitude(panned[k]) + magnitude(tilted[k])
    (clearances[k] > 0) & (turned + cleared[k] < clearances[k] + clearances[k])
  })
}

// Runs a lit lamp through up to `count` frames, at the lanes from 1 on. It stops short of any at
// which `step` would close the shutter, and returns how many it ran.
pub inline fn Head.glide(edit self, sweep: Sweep, count: Int) -> Int {
  require @subject is not none, sweep.pose(0) == @pose, 0 <= count < batch_size
  claim @lamp == old @lamp and identical(@darkness, old @darkness)
  claim @subject == old @subject and 0 <= result <= count and @pose == sweep.pose(result)
  claim every k in 1..=result {
    is_safe_move(@lamp, @darkness, sweep.stance(k - 1, @subject), sweep.stance(k, @subject))
  }

  safe = within_limits(@lamp.pan, sweep.pans)
    & within_limits(@lamp.tilt, sweep.tilts)
    & @clearing.clear_moves(@lamp, @darkness, sweep, count)
  done = min(first_set_bit(~u64(safe | 1)) - 1, count)
  prove every k in 1..=done { has_bit(u64(safe), k) }
  prove every k in 0..=done { @darkness.clearance_at(sweep.pose(k)) > 0 }
  @pose = sweep.pose(done)
  done
}
