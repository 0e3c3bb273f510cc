// Where a lamp aims to follow a route. Every aim comes from here, and is already steadied.
//
// A walker's place is rounded to a millimetre, which swings its bearing about as it nears the spot
// below a lamp. So on a leg that's in line with the lamp, the bearing is steadied: it's that of the
// leg itself. Otherwise the lamp would blink as the walker passed under it.
import ./angles { Aim, Aims, Offset, Row, aim_batch, batch_size, full_turn, half_turn, max_offset }
import ./show { Lamp, Offsets, Point, Route }

// How far a leg may miss the spot below a lamp and still pass straight under it, in micrometres.
// Rounding the ends of a true line to a millimetre moves it by less than this. Under a low lamp,
// it's only what a hundredth of a degree comes to.
fn allowed_miss(drop: Int) -> Int { min(750, drop.abs() * 174 / 1000) }

type Bearing = i32 where -full_turn <= it <= full_turn

// The bearings on a leg that's in line with a lamp, before the tick `passed` and from then on.
data Line { coming: Bearing, going: Bearing, passed: Int }

inline fn Line.bearing(self, tick: Int) -> Bearing {
  if tick < @passed { @coming } else { @going }
}

// How far a leg's line misses the spot below a lamp, times the leg's length.
inline fn across(lamp: Lamp, from: Point, to: Point) -> Int {
  ((lamp.at.x - from.x) * (to.y - from.y) - (lamp.at.y - from.y) * (to.x - from.x)).abs()
}

inline fn line_of(lamp: Lamp, route: Route, leg: Size) -> Line? {
  // Nearly every leg misses by well over a millimetre.
  (from, to) = (route.waypoints[leg].at, route.waypoints[leg + 1].at)
  is_near = across(lamp, from, to) < (to.x - from.x).abs() + (to.y - from.y).abs()
  if is_near { exact_line_of(lamp, route, leg) } else { none }
}

fn exact_line_of(lamp: Lamp, route: Route, leg: Size) -> Line? {
  (from, to) = (route.waypoints[leg], route.waypoints[leg + 1])
  (east, north) = (to.at.x - from.at.x, to.at.y - from.at.y)
  along = (lamp.at.x - from.at.x) * east + (lamp.at.y - from.at.y) * north
  square = east * east + north * north
  length = (square * 1_000_000).isqrt()  // In micrometres.

  // A leg that stays over a metre from the lamp has to be exactly in line.
  allowed = if -length < along < square + length {
    allowed_miss(lamp.height - route.height)
  } else {
    0
  }

  if across(lamp, from.at, to.at) * 1_000_000 > allowed * length { return none }

  // The rotations are rough on a short leg, so it's stretched.
  scale = max_offset / max(east.abs(), north.abs())
  going = Bearing(angles.aim(i32(east * scale), i32(north * scale), 0).bearing)
  ticks = along.mul_div(to.tick - from.tick, square, :ceiling) else panic("a show's ticks are few")
  Line {
    coming: if going > 0 { going - half_turn } else { going + half_turn },
    going,
    passed: from.tick + ticks,
  }
}

// Where a walker is at a tick. `leg` is the first that has the tick.
pub data Spot { leg: Size, tick: Int, at: Point }

pub inline fn Spot.new(route: Route, leg: Size, tick: Int) -> Spot {
  Spot { leg, tick, at: route.position_on(leg, tick) }
}

// How far a spot is east of a lamp, north of it and down from it.
inline fn Spot.offsets(self, lamp: Lamp, route: Route) -> (Offset, Offset, Offset) {
  (i32(@at.x - lamp.at.x), i32(@at.y - lamp.at.y), i32(lamp.height - route.height))
}

// Corrects the aim at a walker's rounded place.
inline fn steadied(aim: Aim, lamp: Lamp, route: Route, spot: Spot) -> Aim {
  line = line_of(lamp, route, spot.leg) else return aim
  Aim { ..aim, bearing: line.bearing(spot.tick) }
}

// `leg` is the first that has the tick.
pub fn aim_on(lamp: Lamp, route: Route, leg: Size, tick: Int) -> Aim {
  spot = Spot(route, leg, tick)
  (east, north, down) = spot.offsets(lamp, route)
  steadied(angles.aim(east, north, down), lamp, route, spot)
}

pub fn aim_along(lamp: Lamp, route: Route, tick: Int) -> Aim {
  aim_on(lamp, route, route.leg_at(tick), tick)
}

// Two spots on a route, and the position of the lamp that's to aim at them.
pub data Pair { lamp: Size, from: Spot, to: Spot }

const pairs_at_once = 8
const lanes = 2 * pairs_at_once

// Visits each item with the aims at both spots of its pair. They're the same as `aim_on` gives, but
// are worked out side by side.
pub inline fn aim_pairs<T>(
  lamps: [Lamp],
  route: Route,
  items: [T],
  pair_of: fn(T) -> Pair,
  visit: fn(T, Aim, Aim),
) {
  var east: [Offset; lanes] = [0; lanes]
  var north: [Offset; lanes] = [0; lanes]
  var down: [Offset; lanes] = [0; lanes]
  unused = Spot { leg: 0, tick: 0, at: Point { x: 0, y: 0 } }
  var pairs = [Pair { lamp: 0, from: unused, to: unused }; pairs_at_once]
  for group in items.chunks(pairs_at_once) {
    for index, item in group {
      pair = pair_of(item)
      pairs[index] = pair
      (lamp, k) = (lamps[pair.lamp], 2 * index)
      (east[k], north[k], down[k]) = pair.from.offsets(lamp, route)
      (east[k + 1], north[k + 1], down[k + 1]) = pair.to.offsets(lamp, route)
    }

    aims = aim_batch(east, north, down)
    for index, item in group {
      pair = pairs[index]
      from = steadied(aims.at(2 * index), lamps[pair.lamp], route, pair.from)
      to = steadied(aims.at(2 * index + 1), lamps[pair.lamp], route, pair.to)
      visit(item, from, to)
    }
  }
}

// Does the same as `steadied` for each tick of a batch. `leg` is as for `Route.offsets`.
inline fn steady_batch(edit bearings: Row, lamp: Lamp, route: Route, leg: Size, first: Int) {
  // This keeps the callers' loops free of guards, so that they're vectorized.
  claim every k in 0..batch_size {
    bearings[k] == (old bearings)[k] or bearings[k].abs() <= full_turn
  }

  for index in max(leg - Int(route.waypoints[leg].tick == first), 0)..route.waypoints.size - 1 {
    (start, end) = (route.waypoints[index].tick + Int(index > 0), route.waypoints[index + 1].tick)
    if start >= first + batch_size { return }
    if line_of(lamp, route, index) is some(line) {
      for k in max(start - first, 0)..min(end + 1 - first, batch_size) {
        bearings[k] = line.bearing(first + k)
      }
    }
  }
}

// Returns the aims at a batch of ticks from `first` on, and the walker's places at them. `leg` is
// as for `Route.offsets`.
pub inline fn aim_ticks(
  lamp: Lamp,
  route: Route,
  leg: Size,
  first: Int,
) -> (Aims<batch_size>, Offsets) {
  offsets = route.offsets(lamp.at, leg, first)
  var aims =
    aim_batch(offsets.east, offsets.north, [Offset(lamp.height - route.height); batch_size])
  steady_batch(edit aims.bearing, lamp, route, leg, first)
  (aims, offsets)
}
