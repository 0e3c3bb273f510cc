// Bounds the poses of runs, each around one tick, in floating point. That's enough to tell how many
// frames most moves take, and the rest are left to the exact angles. No angle from here is output.
import math { pi }
import ./angles { half_turn, quarter_turn }
import ./rows { floats }
import ./runs { Runs }
import ./show { Show }

const radian = F32(F64(half_turn) / pi)

// Within a tenth of a unit, by formula 4.4.47 of Abramowitz and Stegun.
inline fn rough_angle(x: F32, y: F32) -> F32 {
  ratio = (y.abs() - x.abs()) / (y.abs() + x.abs())
  square = ratio * ratio
  fourth = square * square
  high = fourth.mul_add(0.0208351, square.mul_add(-0.0851330, 0.1801410))
  series = fourth.mul_add(high, square.mul_add(-0.3302995, 0.9998660))
  from_y_axis = series.mul_add(-radian * ratio, F32(quarter_turn / 2))
  x_sign: F32 = if x < 0.0 { -1.0 } else { 1.0 }
  y_sign: F32 = if y < 0.0 { -1.0 } else { 1.0 }
  from_y_axis.mul_add(-x_sign * y_sign, F32(quarter_turn) * y_sign)
}

// A tick of a run in each lane, with all that its pose depends on.
pub type Scenes<n> {
  east: [i32; n] = [0; n],  // From the lamp to the start of the leg.
  north: [i32; n] = [0; n],
  down: [i32; n] = [0; n],
  leg_east: [i32; n] = [0; n],
  leg_north: [i32; n] = [0; n],
  done: [i32; n] = [0; n],  // The leg's ticks before this one, and after it.
  left: [i32; n] = [0; n],
  facing: [i32; n] = [0; n],
  anchor: [i32; n] = [0; n],
}

pub inline fn Scenes.new<n>() -> Scenes<n> { Scenes {} }

pub inline fn Scenes.set<n>(edit self, k: Size, show: Show, runs: Runs, run: Size, tick: Int) {
  (lamp, route) = (show.lamps[runs.all[run].lamp], show.routes[runs.route])
  leg = runs.legs.find(route, tick)
  (from, to) = (route.waypoints[leg], route.waypoints[leg + 1])
  (@east[k], @north[k]) = (i32(from.at.x - lamp.at.x), i32(from.at.y - lamp.at.y))
  @down[k] = i32(lamp.height - route.height)
  (@leg_east[k], @leg_north[k]) = (i32(to.at.x - from.at.x), i32(to.at.y - from.at.y))
  (@done[k], @left[k]) = (i32(tick - from.tick), i32(to.tick - tick))
  (@facing[k], @anchor[k]) = (i32(lamp.facing), i32(runs.anchor(run, tick)))
}

// Poses whose angles are each within `blur` of the exact ones.
pub data Rough<n> { pan: [F32; n], tilt: [F32; n], blur: [F32; n] }

// The scenes' poses, and how fast they're changing.
pub type Sketch<n> {
  pub readonly pose: Rough<n>,
  pan_rate: [F32; n],
  tilt_rate: [F32; n],
  bend: [F32; n],  // Going by the rates for t ticks is off by at most this times t squared.
  done: [F32; n],
  left: [F32; n],
}

pub inline fn Scenes.sketch<n>(self) -> Sketch<n> {
  (done, left) = (floats<n>(k => F32(@done[k])), floats<n>(k => F32(@left[k])))
  per_tick = floats<n>(k => 1.0 / (done[k] + left[k]))
  east_pace = floats<n>(k => F32(@leg_east[k]) * per_tick[k])
  north_pace = floats<n>(k => F32(@leg_north[k]) * per_tick[k])
  east = floats<n>(k => done[k].mul_add(east_pace[k], F32(@east[k])))
  north = floats<n>(k => done[k].mul_add(north_pace[k], F32(@north[k])))
  down = floats<n>(k => F32(@down[k]))
  square = floats<n>(k => east[k].mul_add(east[k], north[k] * north[k]))
  (ground, per_square) = (floats<n>(k => square[k].sqrt()), floats<n>(k => radian / square[k]))

  beyond = floats<n>(k => rough_angle(east[k], north[k]) - (F32(@facing[k]) + F32(@anchor[k])))
  half_turns = floats<n>(k => (beyond[k] * (1.0 / F32(half_turn))).round_half_even())
  off_anchor = floats<n>(k => half_turns[k].mul_add(-F32(half_turn), beyond[k]))
  lean = floats<n>(k => (half_turns[k] * 0.5 - (half_turns[k] * 0.5).floor()).mul_add(-4.0, 1.0))
  blur = floats<n>(k => {
    // Rounding, the rotations and these floats move a place by under 2.5 mm in all.
    error = (2.5 * ground[k]).mul_add(per_square[k], 0.75)

    // This fails if the turn is in doubt, and right below the lamp, where nothing is a number.
    if off_anchor[k].abs() + error < F32(quarter_turn - 1) { error } else { F32.infinity() }
  })

  Sketch {
    pose: Rough {
      pan: floats<n>(k => F32(@anchor[k]) + off_anchor[k]),
      tilt: floats<n>(k => lean[k] * rough_angle(down[k], ground[k])),
      blur,
    },
    pan_rate: floats<n>(k => (east[k] * north_pace[k] - north[k] * east_pace[k]) * per_square[k]),
    tilt_rate: floats<n>(k => {
      outward = (east[k] * east_pace[k] + north[k] * north_pace[k]) * ground[k] * per_square[k]
      lean[k] * outward * (down[k] / down[k].mul_add(down[k], square[k]))
    }),
    bend: floats<n>(
      k => 1.4 * (east_pace[k] * east_pace[k] + north_pace[k] * north_pace[k]) * per_square[k]
    ),
    done,
    left,
  }
}

// With no more blur than this, the walker has moved by under a quarter of the distance along the
// ground. A second derivative is then at most 1.5 * (pace / (0.75 * ground))^2, which gives `bend`.
const most_blur: F32 = 400.0

// The poses some ticks later. The blur is infinite on another leg, or near straight down.
pub inline fn Sketch.after<n>(self, ticks: [F32; n]) -> Rough<n> {
  Rough {
    pan: floats<n>(k => ticks[k].mul_add(@pan_rate[k], @pose.pan[k])),
    tilt: floats<n>(k => ticks[k].mul_add(@tilt_rate[k], @pose.tilt[k])),
    blur: floats<n>(k => {
      blur = (ticks[k] * ticks[k]).mul_add(@bend[k], 1.4 * @pose.blur[k])
      is_on_leg = (-@done[k] <= ticks[k]) & (ticks[k] <= @left[k])
      is_slanted = blur < @pose.tilt[k].abs() - (ticks[k] * @tilt_rate[k]).abs()
      if is_on_leg & is_slanted & (blur < most_blur) { blur } else { F32.infinity() }
    }),
  }
}
