// One lamp's motors and shutter. Every frame comes from `Head.step`, which obeys the plan only as
// far as that's safe, so a mistake in the planner can cost light but can't break a rule.
import ./darkness { Beam, Darkness, is_clear_between }
import ./poses { Pose, is_off_the_stops, is_one_step }
import ./show { Axis, Lamp }

// Either to be lit on a route at this pose, or to make for it in the dark.
pub data Order { goal: Pose, subject: Size? }

pub type Head {
  pub readonly lamp: Lamp,
  pub readonly darkness: Darkness,
  pub readonly pose: Pose,
  // The route that it lights. With none, the shutter is closed.
  pub readonly subject: Size? = none,
  clearance: Int = 0,
}
  // It's never past an end stop, and while it's lit, never within a degree of one.
  claim is_inside(@lamp, @pose, 0)
  claim if @subject is not none { is_inside(@lamp, @pose, 100) }
  claim if @subject is not none {
    @clearance == @darkness.beam(@pose).clearance and @clearance > 0
  }

spec fn is_inside(lamp: Lamp, pose: Pose, margin: Int) -> Bool {
  lamp.pan.low + margin <= pose.pan <= lamp.pan.high - margin
    and lamp.tilt.low + margin <= pose.tilt <= lamp.tilt.high - margin
}

pub fn Head.new(take lamp: Lamp, take darkness: Darkness, pose: Pose) -> Head {
  require lamp.pan.low <= pose.pan <= lamp.pan.high, lamp.tilt.low <= pose.tilt <= lamp.tilt.high
  claim result.subject is none

  Head { lamp, darkness, pose }
}

// Turns a motor for one frame. It stops at its goal, or at an end stop that's in the way.
fn turned(axis: Axis, angle: Int, goal: Int) -> Int {
  reachable = goal.clamp(axis.low, axis.high)
  angle + (reachable - angle).clamp(-axis.step, axis.step)
}

// Returns the beam at the order's goal, if the shutter may be open there in the next frame.
fn Head.permitted_beam(self, order: Order) -> Beam? {
  if order.subject is none or not is_off_the_stops(@lamp, order.goal) { return none }
  beam = @darkness.beam(order.goal)
  is_permitted = if @subject is none {
    order.goal == @pose and beam.clearance > 0
  } else {
    order.subject == @subject
      and is_one_step(@lamp, @pose, order.goal)
      and is_clear_between(Beam { pose: @pose, clearance: @clearance }, beam)
  }

  if is_permitted { beam } else { none }
}

// Runs the lamp for one frame.
pub fn Head.step(edit self, order: Order) {
  claim @lamp == old @lamp and identical(@darkness, old @darkness)

  // Neither motor beats its speed.
  claim (@pose.pan - old @pose.pan).abs() <= @lamp.pan.step
  claim (@pose.tilt - old @pose.tilt).abs() <= @lamp.tilt.step

  // It's only lit where it was told to be, on the route that it was told to light.
  claim if @subject is not none { @subject == order.subject and @pose == order.goal }

  // It stands still while its shutter opens or closes, and closes it between two routes.
  claim if @subject != old @subject {
    @pose == old @pose and (@subject is none or old @subject is none)
  }

  // A move with the shutter open stays clear of the protected areas all the way.
  claim if @subject is not none and old @subject is not none {
    is_clear_between(@darkness.beam(old @pose), @darkness.beam(@pose))
  }

  if @permitted_beam(order) is some(beam) {
    (@pose, @subject, @clearance) = (order.goal, order.subject, beam.clearance)
  } else if @subject is not none {
    @subject = none
  } else {
    @pose = Pose {
      pan: turned(@lamp.pan, @pose.pan, order.goal.pan),
      tilt: turned(@lamp.tilt, @pose.tilt, order.goal.tilt),
    }
  }
}
