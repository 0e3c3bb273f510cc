// Finds the runs of a route: the stretches for which one lamp, in one of its turns, could follow it
// with an open shutter. A run ends at an end stop, a protected area, the edge of the lamp's reach,
// or a move that's too fast. The planner then only has to choose among runs.
import parallel
import ./angles { Aim, Offset, aim_batch, batch_size }
import ./darkness { Beam, Darkness, Lookout, is_clear_between }
import ./poses { Pose, aim_at, distance_squared, each_turn, follow }
import ./poses { is_in_reach, is_off_the_stops, is_one_step }
import ./show { Lamp, Route, Show, Span }

// A run doesn't store a pose for each tick. It stores a mark whenever following from the last mark
// would give the wrong turn, which is about once in a quarter turn of pan.
data Mark { tick: Int, pose: Pose }

pub type Run {
  pub lamp: Size,
  pub route: Size,
  pub span: Span,
  pub throw: Int,  // A typical distance from the lamp to the performer.
  marks: List<Mark>,
}

pub fn Run.pose(self, show: Show, tick: Int) -> Pose {
  require @span.has(tick)

  (lamp, route) = (show.lamps[@lamp], show.routes[@route])
  mark = @marks[@marks.partition_point(mark => mark.tick <= tick) - 1]
  follow(lamp, mark.pose, aim_at(lamp, route.position(tick), route.height))
}

// Anything shorter than half a second would only be a flash.
pub fn shortest_run(show: Show) -> Int { show.rate.ceil_div(2) }

// A run that has lasted up to the latest tick.
data Growing { pose: Pose, marks: List<Mark> }

// Follows one route with one lamp, in all of its turns at once.
type Tracker {
  lamp: Lamp,
  lookout: Lookout,
  shortest: Int,
  tick: Int,           // The latest that was added.
  clearance: Int = 0,  // The beam's, at that tick. It's the same in every turn.
  growing: List<Growing> = [],
  finished: List<(Span, List<Mark>)> = [],
}

fn Tracker.finish(edit self, index: Size) {
  run = @growing.swap_remove(index)
  span = Span { first: run.marks[0].tick, last: @tick }
  if span.length() >= @shortest { @finished.push((span, run.marks)) }
}

fn Tracker.add(edit self, tick: Int, aim: Aim) {
  clearance = @lookout.clearance(follow(@lamp, Pose { pan: 0, tilt: 0 }, aim))
  for index in reverse 0..@growing.size {
    from = Beam { pose: @growing[index].pose, clearance: @clearance }
    pose = follow(@lamp, from.pose, aim)
    goes_on = tick == @tick + 1
      and is_off_the_stops(@lamp, pose)
      and is_one_step(@lamp, from.pose, pose)
      and is_clear_between(from, Beam { pose, clearance })
    if not goes_on {
      @finish(index)
      continue
    }

    edit run = @growing[index]
    run.pose = pose
    if follow(@lamp, run.marks[run.marks.size - 1].pose, aim) != pose {
      run.marks.push(Mark { tick, pose })
    }
  }

  @tick = tick
  @clearance = clearance
  if clearance <= 0 { return }
  each_turn(@lamp, aim, pose => {
    if not @growing.any(run => run.pose == pose) {
      @growing.push(Growing { pose, marks: [Mark { tick, pose }] })
    }
  })
}

// Visits each tick at which the route is in the lamp's reach, with its direction then.
inline fn each_aim(lamp: Lamp, route: Route, visit: fn(Int, Aim)) {
  down = i32(lamp.height - route.height)
  var east: [Offset; batch_size] = [0; batch_size], north: [Offset; batch_size] = [0; batch_size]
  var ticks = [0; batch_size], count = 0
  last = route.span().last
  route.walk((tick, at) => {
    if is_in_reach(lamp, at, route.height) {
      ticks[count] = tick
      east[count] = i32(at.x - lamp.at.x)
      north[count] = i32(at.y - lamp.at.y)
      count += 1
    }

    if count == batch_size or tick == last {
      aims = aim_batch(east, north, down)
      for k in 0..count { visit(ticks[k], aims[k]) }
      count = 0
    }
  })
}

// Returns the first waypoint after this tick that isn't straight below the lamp, by its tick and
// its bearing. If there's none, any bearing will do.
fn departure(lamp: Lamp, route: Route, tick: Int) -> (Int, i32) {
  later = route.waypoints[route.waypoints.partition_point(waypoint => waypoint.tick <= tick)..]
  next = later.first_where(waypoint => waypoint.at != lamp.at) else return (Int.max_value(), 0)
  (next.tick, aim_at(lamp, next.at, route.height).bearing)
}

fn typical_throw(lamp: Lamp, route: Route, span: Span) -> Int {
  ticks = [span.first, (span.first + span.last) / 2, span.last]
  ticks.sum(tick => distance_squared(lamp, route.position(tick), route.height).isqrt()) / 3
}

fn runs_of(show: Show, darkness: Darkness, lamp_index: Size, route_index: Size) -> List<Run> {
  (lamp, route) = (show.lamps[lamp_index], show.routes[route_index])
  var tracker = Tracker {
    lamp,
    lookout: Lookout(darkness),
    shortest: shortest_run(show),
    tick: route.span().first,
  }

  // A run that starts straight below the lamp should already face the way that the walker will go.
  var leaves_by = 0, leaves_toward = i32(0)
  each_aim(lamp, route, (tick, aim) => {
    if aim.tilt == 0 and tick >= leaves_by {
      (leaves_by, leaves_toward) = departure(lamp, route, tick)
    }

    tracker.add(tick, if aim.tilt == 0 { Aim { bearing: leaves_toward, tilt: 0 } } else { aim })
  })

  for index in reverse 0..tracker.growing.size { tracker.finish(index) }
  tracker.finished.map(((span, marks)) => {
    Run {
      lamp: lamp_index,
      route: route_index,
      span,
      throw: typical_throw(lamp, route, span),
      marks,
    }
  })
}

// Returns the runs of each route. `darkness` has an item for each lamp.
pub fn find_runs(show: Show, darkness: [Darkness]) -> List<List<Run>> {
  parallel.filled_by(show.routes.size, route => {
    by_lamp =
      parallel.filled_by(show.lamps.size, lamp => runs_of(show, darkness[lamp], lamp, route))
    by_lamp.flat_map(runs => runs)
  })
}
