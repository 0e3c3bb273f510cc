// Looks at a batch of a route's ticks from one lamp, and picks out the few where a run may change.
import masks { bitmask_x32 }
import ./aiming { aim_ticks }
import ./angles { Aims, Row, batch_size, changes, half_turn, magnitude, quarter_turn }
import ./darkness { Darkness, Suspects }
import ./poses { stop_margin }
import ./show { Lamp, Offsets, Route }

// The masks have a bit for each lane.
pub data Sighting {
  aims: Aims<batch_size>,
  clearances: Row,
  usable: u32,    // The ticks that may be part of a run that lasts for more than that tick.
  eventful: u32,  // The ticks at which a run may start, be over or get a new anchor.
}

inline fn reachable(lamp: Lamp, offsets: Offsets, down: Int) -> u32 {
  reach = lamp.reach else return u32.max_value()
  limit = F64(reach * reach - down * down)
  bitmask_x32(k => {
    (east, north) = (F64(offsets.east[k]), F64(offsets.north[k]))
    east * east + north * north <= limit
  })
}

// Numbers the directions so that two have the same number only if they have the same turns.
inline fn zones(lamp: Lamp, aims: Aims<batch_size>) -> Row {
  low_stop = i32((lamp.facing + lamp.pan.low + stop_margin).floor_mod(half_turn))
  high_stop = i32((lamp.facing + lamp.pan.high - stop_margin).floor_mod(half_turn))
  (lowest, highest) = (i32(lamp.tilt.low + stop_margin), i32(lamp.tilt.high - stop_margin))
  var found: Row = [0; batch_size]
  for k in 0..batch_size {
    (bearing, tilt) = (aims.bearing[k], aims.tilt[k])
    half: i32 = if bearing >= 0 {
      if bearing >= half_turn { half_turn } else { 0 }
    } else {
      if bearing >= -half_turn { -half_turn } else { -2 * half_turn }
    }

    stops = i32(bearing >= half + low_stop) + i32(bearing > half + high_stop)
    leans_forward = i32((lowest <= tilt) & (tilt <= highest))
    leans_back = i32((-highest <= tilt) & (tilt <= -lowest))
    found[k] = half + 4 * stops + 2 * leans_forward + leans_back
  }

  found
}

// `leg` is as for `Route.offsets`. Any area that isn't a suspect is farther from the beam than the
// beam moves in a tick.
pub simd fn sight(
  lamp: Lamp,
  darkness: Darkness,
  route: Route,
  leg: Size,
  first: Int,
  suspects: Suspects,
) -> Sighting {
  (aims, offsets) = aim_ticks(lamp, route, leg, first)
  clearances = darkness.clearances(aims.bearing, aims.tilt, suspects)
  (panned, tilted) = (changes(aims.bearing), changes(aims.tilt))
  (cleared, crossed) = (changes(clearances), changes(zones(lamp, aims)))

  // In a simple move, every turn's pose changes by as much as the aim does.
  slanted = bitmask_x32(k => aims.tilt[k] != 0)
  simple = slanted & (slanted <<% 1) & bitmask_x32(k => panned[k].abs() < quarter_turn)
  (pan_step, tilt_step) = (i32(lamp.pan.step), i32(lamp.tilt.step))
  allowed = bitmask_x32(k => {
    (pan, tilt) = (magnitude(panned[k]), magnitude(tilted[k]))
    (pan <= pan_step)
      & (tilt <= tilt_step)
      & (pan + tilt + cleared[k] < clearances[k] + clearances[k])
  })

  broken = simple & ~allowed
  lit = reachable(lamp, offsets, lamp.height - route.height) & bitmask_x32(k => clearances[k] > 0)
  usable = lit & ~(broken & (broken >> 1))
  steady = usable & (usable <<% 1) & simple & allowed & bitmask_x32(k => crossed[k] == 0)
  Sighting { aims, clearances, usable, eventful: (usable | (usable <<% 1)) & ~steady }
}
