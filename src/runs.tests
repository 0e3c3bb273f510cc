import ./aiming { aim_along }
import ./darkness { darkness_by_lamp, is_clear_between }
import ./drawn_shows { borderline_show, odd_show, random_show, underneath_show }
import ./helpers { laps, no_flip, ordinary, show_of }
import ./plain_runs { plain_runs_of, spelled_out }
import ./poses { each_turn, follow, is_in_reach, is_off_the_stops, is_one_step }
import ./show { Lamp, Route }

fn spans_of(text: Str) -> List<(Int, Int)> {
  show = show_of(text)
  find_runs(show, darkness_by_lamp(show))[0].all
    .map(run => (Int(run.first), Int(run.last)))
    .sorted()
}

test "a run ends a degree short of the end stop, and another turn overlaps it" {
  // The walker is at a bearing of 270 degrees at tick 375, and of 90 at tick 125.
  expect spans_of("lamp A at 0,0 {no_flip}\nroute R height 0\n{laps(1)}") == [(0, 372), (128, 500)]
}

test "a run breaks at a protected area" {
  expect spans_of("""
    lamp A at 0,0 {no_flip}
    dark D height 0 corners 19,-1 21,-1 21,1 19,1
    route R height 0
    0:00:00 20,-10
    0:00:10 20,10
    """)
    == [(0, 98), (152, 250)]
}

test "a run breaks where the pan can't keep up, but not straight below a lamp that can flip" {
  expect spans_of("lamp A at 0,0 {no_flip}\nroute R height 0\n0:00:00 0.1,-5\n0:00:10 0.1,5")
    == [(0, 119), (131, 250)]
  expect spans_of("lamp A at 0,0 {ordinary}\nroute R height 0\n0:00:00 -5,0\n0:00:10 5,0")
    == [(0, 250), (0, 250), (0, 250)]
}

test "a walker who waits straight below a lamp and then leaves is followed without a break" {
  route = "route R height 0\n0:00:00 0,0\n0:00:02 0,0\n0:00:04 0,0\n0:00:10 3,-5"
  expect spans_of("lamp A at 0,0 {ordinary}\n{route}") == [(0, 250), (0, 250), (0, 250)]
}

// Starts from every turn at every tick, and follows it one aim at a time for as long as it can.
fn plain_runs(show: Show, lamp: Lamp, route: Route) -> List<List<(Int, Pose)>> {
  darkness = Darkness(lamp, show.areas)
  var found = List<List<(Int, Pose)>>(), seen = Set<(Int, Pose)>()
  for start in route.span().first..=route.span().last {
    if not is_in_reach(lamp, route.position(start), route.height) { continue }
    var aim = aim_along(lamp, route, start)
    if aim.tilt == 0 {
      next =
        route.waypoints.first_where(waypoint => waypoint.tick > start and waypoint.at != lamp.at)
      aim.bearing = next.map(waypoint => aim_along(lamp, route, waypoint.tick).bearing) else 0
    }

    each_turn(lamp, aim, first => {
      if seen.has((start, first)) { return }
      var steps: List<(Int, Pose)> = [(start, first)], pose = first
      for tick in start + 1..=route.span().last {
        next = follow(lamp, pose, aim_along(lamp, route, tick))
        if not is_in_reach(lamp, route.position(tick), route.height) { break }
        if not is_off_the_stops(lamp, next) or not is_one_step(lamp, pose, next) { break }
        if not is_clear_between(darkness.beam(pose), darkness.beam(next)) { break }
        pose = next
        steps.push((tick, pose))
      }

      seen.extend(steps)
      if 2 * (steps.size - 1) >= show.rate { found.push(steps) }
    })
  }

  found
}

test "the runs and their poses match a plain version's" (seed: u64) {
  show = random_show(seed)
  runs = spelled_out(show, find_runs(show, darkness_by_lamp(show))[0]).filter(run => run.lamp == 0)
  found = runs.map(run => {
    List.filled_by(run.span.length() + 1, i => (run.span.first + i, run.pose(run.span.first + i)))
  })

  expected = plain_runs(show, show.lamps[0], show.routes[0])
  expect found.size == expected.size and expected.all(steps => found.has(steps))
}

test "skipping the uneventful ticks changes no run, nor their order" (seed: u64) {
  var show = odd_show(seed)
  show.routes.truncate(1)
  expect spelled_out(show, find_runs(show, darkness_by_lamp(show))[0]) == plain_runs_of(show, 0)
}

test "at the edge of a lamp's reach and right below it, its runs are those of every tick" (
  seed: u64,
) {
  show = each(borderline_show(seed), underneath_show(seed))
  for route, runs in find_runs(show, darkness_by_lamp(show)) {
    expect spelled_out(show, runs) == plain_runs_of(show, route)
  }
}
