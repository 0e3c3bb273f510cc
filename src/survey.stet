// Rules out the stretches of a route in which no run of a lamp can start or end.
//
// It estimates in floating point, with a margin for each rounding in the exact code, and leaves
// whatever is in doubt to that code. So it only saves time, and decides nothing.
import masks { bitmask_x16 }
import ./angles { batch_moves, cosine, each_lane, quarter_turn, sine, unit }
import ./darkness { Darkness, Suspects, all_suspects, suspect_bits }
import ./poses { stop_margin }
import ./rows { floats, greater, lesser }
import ./show { Lamp, Route, Span }

const lanes = 16

type Floats = [F32; lanes]

// How many millimetres an aim may be off a stretch. Rounding a place and steadying its bearing move
// it by under 2, the rotations by under 0.3, and the floats here by under 1.
const blur: F32 = 3.5

// A hundredth of a degree, in radians. Rounding an angle changes it by about half of that.
const hundredth: F32 = 0.000174533

data Places { x: Floats, y: Floats }

// Straight parts of a route, one in each lane. The pace is in millimetres a tick.
pub type Stretches { from: Places, to: Places, pace: Floats, count: Int }

// A route's legs, sixteen at a time.
pub fn legs_of(route: Route) -> List<Stretches> {
  List.filled_by((route.waypoints.size - 1).ceil_div(lanes), group => {
    waypoints = route.waypoints[group * lanes..].first_items(lanes + 1)
    nowhere = Places { x: [0.0; lanes], y: [0.0; lanes] }
    var legs = Stretches {
      from: nowhere,
      to: nowhere,
      pace: [0.0; lanes],
      count: waypoints.size - 1,
    }

    for k in 0..legs.count {
      (from, to) = (waypoints[k], waypoints[k + 1])
      (legs.from.x[k], legs.from.y[k]) = (F32(from.at.x), F32(from.at.y))
      (legs.to.x[k], legs.to.y[k]) = (F32(to.at.x), F32(to.at.y))
      (east, north) = (to.at.x - from.at.x, to.at.y - from.at.y)
      legs.pace[k] = F32(east * east + north * north).sqrt() / F32(to.tick - from.tick)
    }

    legs
  })
}

// Cuts sixteen batches out of one stretch, which lasts for `whole` ticks, after the first `done`.
inline fn Stretches.batches(self, lane: Int, done: Int, whole: Int) -> Stretches {
  (x, y) = (@from.x[lane], @from.y[lane])
  (east, north) = ((@to.x[lane] - x) / F32(whole), (@to.y[lane] - y) / F32(whole))
  starts = floats<lanes>(k => F32(done) + F32(k * batch_moves))
  ends = floats<lanes>(k => starts[k] + F32(batch_moves))
  Stretches {
    from: Places {
      x: floats<lanes>(k => starts[k].mul_add(east, x)),
      y: floats<lanes>(k => starts[k].mul_add(north, y)),
    },
    to: Places {
      x: floats<lanes>(k => ends[k].mul_add(east, x)),
      y: floats<lanes>(k => ends[k].mul_add(north, y)),
    },
    pace: [@pace[lane]; lanes],
    count: min((whole - done).ceil_div(batch_moves), lanes),
  }
}

// A line through the lamp, at the angle where a motor gets too near to an end stop.
data Stop { cosine: F32, sine: F32 }

fn Stop.new(angle: Int) -> Stop {
  Stop { cosine: F32(cosine(angle)) / F32(unit), sine: F32(sine(angle)) / F32(unit) }
}

// The lanes whose two points are on one side of the line, with a margin to spare.
inline fn Stop.missed_by(self, from: Places, to: Places, margin: Floats) -> u16 {
  one = floats<lanes>(k => from.y[k] * @cosine - from.x[k] * @sine)
  other = floats<lanes>(k => to.y[k] * @cosine - to.x[k] * @sine)
  bitmask_x16(k => greater(lesser(one[k], other[k]), -greater(one[k], other[k])) > margin[k])
}

// A lamp's limits, for walkers of one height. Its angles are in radians.
type Surveyor {
  x: F32,
  y: F32,
  down: F32,
  reach: F32,  // Along the ground.
  pan_stops: [Stop; 2],
  tilt_stops: [Stop; 2],
  pan_step: F32,
  tilt_step: F32,
  beam_edge: F32,
}

fn ground_reach(lamp: Lamp, down: Int) -> F32 {
  reach = lamp.reach else return F32.infinity()
  if reach < down.abs() { -1.0 } else { F32(reach * reach - down * down).sqrt() }
}

fn Surveyor.new(lamp: Lamp, down: Int) -> Surveyor {
  Surveyor {
    x: F32(lamp.at.x),
    y: F32(lamp.at.y),
    down: F32(down),
    reach: ground_reach(lamp, down),
    pan_stops: [
      Stop(lamp.facing + lamp.pan.low + stop_margin),
      Stop(lamp.facing + lamp.pan.high - stop_margin),
    ],
    tilt_stops: [
      Stop((lamp.tilt.low + stop_margin).abs()),
      Stop((lamp.tilt.high - stop_margin).abs()),
    ],
    pan_step: F32(min(lamp.pan.step, quarter_turn - 1)) * hundredth,
    tilt_step: F32(lamp.tilt.step) * hundredth,
    beam_edge: F32(sine(lamp.beam.ceil_div(2))) / F32(unit),
  }
}

// Unit vectors from the lamp.
data Rays { x: Floats, y: Floats, z: Floats }

inline fn Surveyor.rays(self, to: Places) -> Rays {
  scale = floats<lanes>(
    k => 1.0 / greater(to.x[k] * to.x[k] + to.y[k] * to.y[k] + @down * @down, 0.001).sqrt()
  )
  Rays {
    x: floats<lanes>(k => to.x[k] * scale[k]),
    y: floats<lanes>(k => to.y[k] * scale[k]),
    z: floats<lanes>(k => -@down * scale[k]),
  }
}

// The lanes in which every beam is surely forbidden, those in which every move is surely allowed,
// and each lane's suspects.
data Shade { dark: u16, clear: u16, suspects: [u32; lanes] }

// The beam stays within `wobble` of the arc between the rays, and moves by up to `move` in a tick.
inline fn Surveyor.shade(
  self,
  darkness: Darkness,
  from: Rays,
  to: Rays,
  wobble: Floats,
  move: Floats,
  suspects: Suspects,
) -> Shade {
  // A fence is nearest at an end of the arc. It may be farthest in the middle, by the arc's secant.
  dark_below = floats<lanes>(k => {
    edge = @beam_edge - wobble[k]
    lesser(edge, edge * (from.x[k] * to.x[k] + from.y[k] * to.y[k] + from.z[k] * to.z[k]))
  })

  // A clearance loses under four hundredths to its slack and to rounding.
  edge = floats<lanes>(k => @beam_edge + wobble[k] + 4.0 * hundredth)
  var nearest: Floats = [F32.infinity(); lanes]
  var deepest: Floats = [F32.infinity(); lanes]
  var near = [u32(0); lanes]
  darkness.each_suspect(suspects, area => {
    var least: Floats = [-1.0; lanes], most: Floats = [-1.0; lanes]
    for normal in darkness.normals[area] {
      for k in 0..lanes {
        one = from.x[k].mul_add(normal.x, from.y[k].mul_add(normal.y, from.z[k] * normal.z))
        other = to.x[k].mul_add(normal.x, to.y[k].mul_add(normal.y, to.z[k] * normal.z))
        least[k] = greater(least[k], lesser(one, other))
        most[k] = greater(most[k], greater(one, other))
      }
    }

    bit = u32(1) << (area % suspect_bits)
    for k in 0..lanes {
      (nearest[k], deepest[k]) = (lesser(nearest[k], least[k]), lesser(deepest[k], most[k]))
      near[k] = if least[k] > edge[k] + move[k] { near[k] } else { near[k] | bit }
    }
  })

  Shade {
    dark: bitmask_x16(k => deepest[k] < dark_below[k]),
    clear: bitmask_x16(k => nearest[k] > edge[k] + 0.5 * move[k]),
    suspects: near,
  }
}

// This stands for any distance down to 0, so that it can be divided by.
const next_to_nothing: F32 = 0.001

// How near each stretch may come to the origin.
inline fn least_distances(from: Places, to: Places) -> Floats {
  floats<lanes>(k => {
    (east, north) = (to.x[k] - from.x[k], to.y[k] - from.y[k])
    along = -(from.x[k] * east + from.y[k] * north) / greater(east * east + north * north, 0.001)
    fraction = lesser(greater(along, 0.0), 1.0)
    (x, y) = (fraction.mul_add(east, from.x[k]), fraction.mul_add(north, from.y[k]))
    greater((x * x + y * y).sqrt() - blur, next_to_nothing)
  })
}

// Returns the lanes that are in doubt, and each one's suspects.
inline fn Surveyor.doubts(
  self,
  darkness: Darkness,
  stretches: Stretches,
  suspects: Suspects,
) -> (u16, [u32; lanes]) {
  from = Places {
    x: floats<lanes>(k => stretches.from.x[k] - @x),
    y: floats<lanes>(k => stretches.from.y[k] - @y),
  }

  to = Places {
    x: floats<lanes>(k => stretches.to.x[k] - @x),
    y: floats<lanes>(k => stretches.to.y[k] - @y),
  }

  near = least_distances(from, to)
  live = u16((1 << stretches.count) - 1) & bitmask_x16(k => near[k] - next_to_nothing <= @reach)
  if live == 0 { return (0, [0; lanes]) }

  far = floats<lanes>(
    k => greater(
      from.x[k] * from.x[k] + from.y[k] * from.y[k],
      to.x[k] * to.x[k] + to.y[k] * to.y[k],
    ).sqrt() + blur
  )
  closeness = floats<lanes>(k => 1.0 / (near[k] * near[k] + @down * @down).sqrt())
  pan = floats<lanes>(k => (stretches.pace[k] + 2.0 * blur) / near[k] + 1.1 * hundredth)
  tilt = floats<lanes>(k => (stretches.pace[k] + 2.0 * blur) * closeness[k] + 1.1 * hundredth)
  var calm = bitmask_x16(k => {
    is_slanted = near[k] > @down.abs() * hundredth
    (far[k] < @reach) & is_slanted & (pan[k] < @pan_step) & (tilt[k] < @tilt_step)
  })

  margin = floats<lanes>(k => blur + (far[k] + @down.abs()) * hundredth)
  for stop in @pan_stops { calm &= stop.missed_by(from, to, margin) }
  for stop in @tilt_stops {
    calm &= stop.missed_by(
      Places { x: [@down; lanes], y: near },
      Places { x: [@down; lanes], y: far },
      margin,
    )
  }

  if suspects == 0 { return (live & ~calm, [0; lanes]) }
  (wobble, move) = (floats<lanes>(k => blur * closeness[k]), floats<lanes>(k => pan[k] + tilt[k]))
  shade = @shade(darkness, @rays(from), @rays(to), wobble, move, suspects)
  (live & ~shade.dark & ~(calm & shade.clear), shade.suspects)
}

// A part of a leg that has to be worked out exactly. It fits in a batch.
pub data Doubt { leg: Size, span: Span, suspects: Suspects }

// Adds the doubts in some of a route's legs, of which the first is leg number `start`.
simd fn Surveyor.add_doubts(
  self,
  darkness: Darkness,
  route: Route,
  legs: Stretches,
  start: Size,
  edit found: List<Doubt>,
) {
  (unsure_legs, leg_suspects) = @doubts(darkness, legs, all_suspects)
  each_lane(unsure_legs, lane => {
    leg = start + lane
    (began, end) = (route.waypoints[leg].tick, route.waypoints[leg + 1].tick)
    for done in 0..end - began by lanes * batch_moves {
      batches = legs.batches(lane, done, end - began)
      (unsure, suspects) = @doubts(darkness, batches, u16(leg_suspects[lane]))
      each_lane(unsure, batch => {
        first = began + done + batch * batch_moves
        span = Span { first, last: min(first + batch_moves, end) }
        found.push(Doubt { leg, span, suspects: u16(suspects[batch]) })
      })
    }
  })
}

// Visits a route's doubts in order of time. `legs` is from `legs_of`.
pub inline fn each_doubt(
  lamp: Lamp,
  darkness: Darkness,
  route: Route,
  legs: [Stretches],
  visit: fn(Doubt),
) {
  surveyor = Surveyor(lamp, lamp.height - route.height)
  var found = List<Doubt>()
  for group, stretches in legs {
    found.clear()
    surveyor.add_doubts(darkness, route, stretches, group * lanes, edit found)
    for doubt in found { visit(doubt) }
  }
}
