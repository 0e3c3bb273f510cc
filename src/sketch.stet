// Bounds a run's poses around one tick, in floating point. That's enough to tell how many frames
// most moves take, and the rest are left to the exact angles. No angle from here is ever output.
import math { pi }
import ./angles { half_turn, quarter_turn }
import ./runs { Runs }
import ./show { Show, Span }

const radian = F64(half_turn) / pi

// A pose whose angles are each within `blur` of the exact ones.
pub data Rough { pan: F64, tilt: F64, blur: F64 }

// Within a tenth of a unit, by formula 4.4.47 of Abramowitz and Stegun.
inline fn rough_angle(x: F64, y: F64) -> F64 {
  ratio = (y.abs() - x.abs()) / (y.abs() + x.abs())
  square = ratio * ratio
  fourth = square * square
  high = fourth.mul_add(0.0208351, square.mul_add(-0.0851330, 0.1801410))
  series = fourth.mul_add(high, square.mul_add(-0.3302995, 0.9998660))
  from_y_axis = series.mul_add(-radian * ratio, F64(quarter_turn / 2))
  (x_sign, y_sign) = (F64(1 - 2 * Int(x < 0.0)), F64(1 - 2 * Int(y < 0.0)))
  from_y_axis.mul_add(-x_sign * y_sign, F64(quarter_turn) * y_sign)
}

// A pose at a tick, and how fast it's changing. It holds for the ticks of one leg.
pub type Sketch {
  tick: Int,
  leg: Span,
  pub readonly pose: Rough,
  pan_rate: F64,
  tilt_rate: F64,
  bend: F64,  // Going by the rates for n ticks is off by at most this times n squared.
}

pub inline fn Sketch.new(show: Show, runs: Runs, run: Size, tick: Int) -> Sketch {
  (lamp, route) = (show.lamps[runs.all[run].lamp], show.routes[runs.route])
  leg = runs.legs.find(route, tick)
  (from, to) = (route.waypoints[leg], route.waypoints[leg + 1])
  per_tick = 1.0 / F64(to.tick - from.tick)
  (east_pace, north_pace) =
    (F64(to.at.x - from.at.x) * per_tick, F64(to.at.y - from.at.y) * per_tick)
  east = F64(tick - from.tick).mul_add(east_pace, F64(from.at.x - lamp.at.x))
  north = F64(tick - from.tick).mul_add(north_pace, F64(from.at.y - lamp.at.y))
  (square, down) = (east.mul_add(east, north * north), F64(lamp.height - route.height))
  (ground, per_square) = (square.sqrt(), 1.0 / square)

  // Rounding a place, and the rotations, move it by under 2 mm.
  blur = (2.0 * radian * ground).mul_add(per_square, 0.7)
  anchor = runs.anchor(run, tick)
  beyond = rough_angle(east, north) - F64(lamp.facing + anchor)
  half_turns = (beyond * (1.0 / F64(half_turn))).round_half_even()
  off_anchor = half_turns.mul_add(-F64(half_turn), beyond)
  lean = (half_turns * 0.5 - (half_turns * 0.5).floor()).mul_add(-4.0, 1.0)

  // This fails if the turn is in doubt, and right below the lamp, where nothing is a number.
  is_sure = off_anchor.abs() + blur < F64(quarter_turn - 1)
  outward_pace = (east * east_pace + north * north_pace) * ground * per_square
  Sketch {
    tick,
    leg: Span { first: from.tick, last: to.tick },
    pose: Rough {
      pan: F64(anchor) + off_anchor,
      tilt: lean * rough_angle(down, ground),
      blur: if is_sure { blur } else { F64.infinity() },
    },
    pan_rate: radian * (east * north_pace - north * east_pace) * per_square,
    tilt_rate: radian * lean * outward_pace * (down / down.mul_add(down, square)),
    bend: 1.4 * radian * (east_pace * east_pace + north_pace * north_pace) * per_square,
  }
}

// With no more blur than this, the walker has moved by under a quarter of the distance along the
// ground. A second derivative is then at most 1.5 * (pace / (0.75 * ground))^2, which gives `bend`.
const most_blur = 400.0

// The blur is infinite if the sketch can't tell, as it can't near straight down.
pub inline fn Sketch.at(self, tick: Int) -> Rough {
  ticks = F64(tick - @tick)
  blur = (ticks * ticks).mul_add(@bend, 1.4 * @pose.blur)
  holds = (@leg.first <= tick)
    & (tick <= @leg.last)
    & (blur < most_blur)
    & (blur < @pose.tilt.abs() - (ticks * @tilt_rate).abs())
  Rough {
    pan: ticks.mul_add(@pan_rate, @pose.pan),
    tilt: ticks.mul_add(@tilt_rate, @pose.tilt),
    blur: if holds { blur } else { F64.infinity() },
  }
}
