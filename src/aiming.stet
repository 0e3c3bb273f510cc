// Where a lamp aims to follow a route.
//
// A walker's place is rounded to a millimetre, which swings its bearing about as it nears the spot
// below a lamp. So on a leg that's in line with the lamp, the bearing is that of the leg itself.
import ./angles { Aim, Row, batch_size, full_turn, half_turn, max_offset }
import ./poses { aim_at }
import ./show { Lamp, Point, Route }

// How far a leg may miss the spot below a lamp and still pass straight under it, in micrometres.
// Rounding the ends of a true line to a millimetre moves it by less than this. Under a low lamp,
// it's only what a hundredth of a degree comes to.
fn allowed_miss(drop: Int) -> Int { min(750, drop.abs() * 174 / 1000) }

type Bearing = i32 where -full_turn <= it <= full_turn

// The bearings on a leg that's in line with a lamp, before the tick `passed` and from then on.
data Line { coming: Bearing, going: Bearing, passed: Int }

inline fn Line.bearing(self, tick: Int) -> Bearing {
  if tick < @passed { @coming } else { @going }
}

// How far a leg's line misses the spot below a lamp, times the leg's length.
inline fn across(lamp: Lamp, from: Point, to: Point) -> Int {
  ((lamp.at.x - from.x) * (to.y - from.y) - (lamp.at.y - from.y) * (to.x - from.x)).abs()
}

inline fn line_of(lamp: Lamp, route: Route, leg: Size) -> Line? {
  // Nearly every leg misses by well over a millimetre.
  (from, to) = (route.waypoints[leg].at, route.waypoints[leg + 1].at)
  is_near = across(lamp, from, to) < (to.x - from.x).abs() + (to.y - from.y).abs()
  if is_near { exact_line_of(lamp, route, leg) } else { none }
}

fn exact_line_of(lamp: Lamp, route: Route, leg: Size) -> Line? {
  (from, to) = (route.waypoints[leg], route.waypoints[leg + 1])
  (east, north) = (to.at.x - from.at.x, to.at.y - from.at.y)
  along = (lamp.at.x - from.at.x) * east + (lamp.at.y - from.at.y) * north
  square = east * east + north * north
  length = (square * 1_000_000).isqrt()  // In micrometres.

  // A leg that stays over a metre from the lamp has to be exactly in line.
  allowed = if -length < along < square + length {
    allowed_miss(lamp.height - route.height)
  } else {
    0
  }

  if across(lamp, from.at, to.at) * 1_000_000 > allowed * length { return none }

  // The rotations are rough on a short leg, so it's stretched.
  scale = max_offset / max(east.abs(), north.abs())
  going = Bearing(angles.aim(i32(east * scale), i32(north * scale), 0).bearing)
  ticks = along.mul_div(to.tick - from.tick, square, :ceiling) else panic("a show's ticks are few")
  Line {
    coming: if going > 0 { going - half_turn } else { going + half_turn },
    going,
    passed: from.tick + ticks,
  }
}

// Corrects the aim at a walker's rounded place. `leg` is the first that has the tick.
pub inline fn steadied(aim: Aim, lamp: Lamp, route: Route, leg: Size, tick: Int) -> Aim {
  line = line_of(lamp, route, leg) else return aim
  Aim { ..aim, bearing: line.bearing(tick) }
}

// `leg` is the first that has the tick.
pub fn aim_on(lamp: Lamp, route: Route, leg: Size, tick: Int) -> Aim {
  steadied(aim_at(lamp, route.position_on(leg, tick), route.height), lamp, route, leg, tick)
}

pub fn aim_along(lamp: Lamp, route: Route, tick: Int) -> Aim {
  aim_on(lamp, route, route.leg_at(tick), tick)
}

// Does the same as `steadied` for each tick of a batch. `leg` is as for `Route.offsets`.
pub inline fn steady_batch(edit bearings: Row, lamp: Lamp, route: Route, leg: Size, first: Int) {
  // This keeps the callers' loops free of guards, so that they're vectorized.
  claim every k in 0..batch_size {
    bearings[k] == (old bearings)[k] or bearings[k].abs() <= full_turn
  }

  for index in max(leg - Int(route.waypoints[leg].tick == first), 0)..route.waypoints.size - 1 {
    (start, end) = (route.waypoints[index].tick + Int(index > 0), route.waypoints[index + 1].tick)
    if start >= first + batch_size { return }
    if line_of(lamp, route, index) is some(line) {
      for k in max(start - first, 0)..min(end + 1 - first, batch_size) {
        bearings[k] = line.bearing(first + k)
      }
    }
  }
}
