// Follows one route with one lamp, in all of its turns at once.
import ./aiming { aim_along }
import ./angles { Aim, each_lane }
import ./darkness { Beam, Darkness, is_clear_between }
import ./poses { anchor_of, anchored, each_turn, follow, is_in_reach }
import ./poses { is_off_the_stops, is_one_step }
import ./show { Lamp, Route }
import ./sighting { Sighting, sight }
import ./survey { Doubt, Stretches, each_doubt }

// A run doesn't store a pose for each tick. It stores an anchor, and a mark wherever that changes.
pub data Mark { tick: i32, anchor: i32 }

// A run that has lasted up to the latest tick.
pub data Growing { start: Mark, marks: List<Mark> = [], anchor: Int }

type Tracker {
  lamp: read Lamp,
  darkness: read Darkness,
  route: read Route,
  growing: List<Growing> = [],
  leaves_by: Int = 0,  // The latest result of `departure`.
  leaves_toward: i32 = 0,
}

// Returns the first waypoint after this tick that isn't straight below the lamp, by its tick and
// its bearing. If there's none, any bearing will do.
fn departure(lamp: Lamp, route: Route, tick: Int) -> (Int, i32) {
  later = route.waypoints[route.waypoints.partition_point(waypoint => waypoint.tick <= tick)..]
  next = later.first_where(waypoint => waypoint.at != lamp.at) else return (Int.max_value(), 0)
  (next.tick, aim_along(lamp, route, next.tick).bearing)
}

// Starts a run in each turn that has none.
fn Tracker.start_runs(edit self, tick: Int, aim: Aim) {
  // A run that starts straight below the lamp should already face the way that the walker will go.
  if aim.tilt == 0 and tick >= @leaves_by {
    (@leaves_by, @leaves_toward) = departure(@lamp, @route, tick)
  }

  each_turn(
    @lamp,
    if aim.tilt == 0 { Aim { bearing: @leaves_toward, tilt: 0 } } else { aim },
    pose => {
      anchor = anchor_of(@lamp, pose)
      if not @growing.any(run => run.anchor == anchor) {
        @growing.push(Growing { start: Mark { tick: i32(tick), anchor: i32(anchor) }, anchor })
      }
    },
  )
}

// Takes the runs on to a lane's tick, from the one before.
inline fn Tracker.extend_runs(
  edit self,
  sighting: Sighting,
  lane: Int,
  tick: Int,
  finish: fn(Growing, Int),
) {
  for index in reverse 0..@growing.size {
    if ((sighting.usable >> lane) & 1) != 0 {
      edit run = @growing[index]
      from = anchored(@lamp, run.anchor, sighting.aims.at(lane - 1))
      pose = follow(@lamp, from, sighting.aims.at(lane))
      goes_on = is_off_the_stops(@lamp, pose)
        and is_one_step(@lamp, from, pose)
        and is_clear_between(
          Beam { pose: from, clearance: sighting.clearances[lane - 1] },
          Beam { pose, clearance: sighting.clearances[lane] },
        )
      if goes_on {
        anchor = anchor_of(@lamp, pose)
        if anchor != run.anchor {
          run.marks.push(Mark { tick: i32(tick), anchor: i32(anchor) })
        }

        run.anchor = anchor
        continue
      }
    }

    finish(@growing.swap_remove(index), tick - 1)
  }
}

// Takes the runs through a doubt. They have already got to its first tick.
inline fn Tracker.settle(edit self, doubt: Doubt, finish: fn(Growing, Int)) {
  sighting = sight(@lamp, @darkness, @route, doubt.leg, doubt.span.first, doubt.suspects)
  each_lane(u64(sighting.eventful) & ((u64(2) << doubt.span.length()) - 2), lane => {
    tick = doubt.span.first + lane
    @extend_runs(sighting, lane, tick, finish)
    if ((sighting.usable >> lane) & 1) != 0 { @start_runs(tick, sighting.aims.at(lane)) }
  })
}

// Visits each run as it ends, with its last tick. One that has only a single tick may be left out.
pub inline fn each_run(
  lamp: Lamp,
  darkness: Darkness,
  route: Route,
  legs: [Stretches],
  finish: fn(Growing, Int),
) {
  var tracker = Tracker { lamp, darkness, route }
  start = route.waypoints[0]
  if is_in_reach(lamp, start.at, route.height) {
    aim = aim_along(lamp, route, start.tick)
    if darkness.clearance(anchored(lamp, 0, aim)).angle > 0 { tracker.start_runs(start.tick, aim) }
  }

  each_doubt(lamp, darkness, route, legs, doubt => tracker.settle(doubt, finish))
  for run in reverse tracker.growing { finish(run, route.span().last) }
}
