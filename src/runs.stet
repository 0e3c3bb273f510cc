// Finds the runs of a route: the stretches for which one lamp, in one of its turns, could follow it
// with an open shutter. A run ends at an end stop, a protected area, the edge of the lamp's reach,
// or a move that's too fast. The planner then only has to choose among runs.
import parallel
import ./darkness { Darkness }
import ./poses { Pose, aim_at, anchored, distance_squared }
import ./show { Lamp, Route, Show, Span }
import ./survey { Stretches, legs_of }
import ./tracker { Mark, each_run }

pub type Run {
  pub lamp: Size,
  pub route: Size,
  pub span: Span,
  pub throw: Int,  // A typical distance from the lamp to the performer.
  pub readonly marks: List<Mark>,
}

pub fn Run.pose(self, show: Show, tick: Int) -> Pose {
  require @span.has(tick)

  (lamp, route) = (show.lamps[@lamp], show.routes[@route])
  mark = @marks[@marks.partition_point(mark => mark.tick <= tick) - 1]
  anchored(lamp, mark.anchor, aim_at(lamp, route.position(tick), route.height))
}

// Anything shorter than half a second would only be a flash.
pub fn shortest_run(show: Show) -> Int { show.rate.ceil_div(2) }

fn typical_throw(lamp: Lamp, route: Route, span: Span) -> Int {
  ticks = [span.first, (span.first + span.last) / 2, span.last]
  ticks.sum(tick => distance_squared(lamp, route.position(tick), route.height).isqrt()) / 3
}

fn runs_of(
  show: Show,
  darkness: Darkness,
  legs: [Stretches],
  lamp_index: Size,
  route_index: Size,
) -> List<Run> {
  (lamp, route) = (show.lamps[lamp_index], show.routes[route_index])
  var found = List<Run>()
  each_run(lamp, darkness, route, legs, (run, last) => {
    span = Span { first: run.start.tick, last }
    if span.length() < shortest_run(show) { return }
    throw = typical_throw(lamp, route, span)
    found.push(Run {
      lamp: lamp_index,
      route: route_index,
      span,
      throw,
      marks: [run.start] + run.marks,
    })
  })

  found
}

// Returns the runs of each route. `darkness` has an item for each lamp.
pub fn find_runs(show: Show, darkness: [Darkness]) -> List<List<Run>> {
  parallel.filled_by(show.routes.size, route => {
    legs = legs_of(show.routes[route])
    by_lamp =
      parallel.filled_by(show.lamps.size, lamp => runs_of(show, darkness[lamp], legs, lamp, route))
    by_lamp.flat_map(runs => runs)
  })
}
