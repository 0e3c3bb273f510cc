// Finds the runs by looking at every tick. The fast version has to give the same, in the same
// order.
import ./aiming { aim_along }
import ./angles { Aim }
import ./darkness { Darkness, is_clear_between }
import ./poses {
  Pose, distance_squared, each_turn, follow, is_in_reach, is_off_the_stops, is_one_step,
}
import ./runs { Runs }
import ./show { Lamp, Route, Show, Span }

data Track { span: Span, poses: List<Pose> }

fn aim_ahead(lamp: Lamp, route: Route, tick: Int) -> Aim {
  aim = aim_along(lamp, route, tick)
  if aim.tilt != 0 { return aim }
  next = route.waypoints.first_where(waypoint => waypoint.tick > tick and waypoint.at != lamp.at)
  Aim {
    bearing: next.map(waypoint => aim_along(lamp, route, waypoint.tick).bearing) else 0,
    tilt: 0,
  }
}

fn runs_by_tick(lamp: Lamp, darkness: Darkness, route: Route, shortest: Int) -> List<Track> {
  var growing = List<Track>(), finished = List<Track>()
  for tick in route.span().first..=route.span().last {
    aim = aim_ahead(lamp, route, tick)
    is_usable = is_in_reach(lamp, route.position(tick), route.height)
      and darkness.beam(follow(lamp, Pose { pan: 0, tilt: 0 }, aim)).clearance > 0
    for index in reverse 0..growing.size {
      from = growing[index].poses[growing[index].span.length()]
      pose = follow(lamp, from, aim)
      if is_usable
          and is_off_the_stops(lamp, pose)
          and is_one_step(lamp, from, pose)
          and is_clear_between(darkness.beam(from), darkness.beam(pose)) {
        growing[index].poses.push(pose)
        growing[index].span.last = tick
      } else {
        finished.push(growing.swap_remove(index))
      }
    }

    if not is_usable { continue }
    each_turn(lamp, aim, pose => {
      if not growing.any(run => run.poses.last() == pose) {
        growing.push(Track { span: Span { first: tick, last: tick }, poses: [pose] })
      }
    })
  }

  (finished + growing.reversed()).filter(run => run.span.length() >= shortest)
}

pub data Run { lamp: Size, route: Size, span: Span, throw: Int, poses: List<Pose> }

pub fn Run.pose(self, tick: Int) -> Pose { @poses[tick - @span.first] }

pub fn plain_runs_of(show: Show, route_index: Size) -> List<Run> {
  route = show.routes[route_index]
  var runs = List<Run>()
  for index, lamp in show.lamps {
    for track in runs_by_tick(lamp, Darkness(lamp, show.areas), route, show.rate.ceil_div(2)) {
      span = track.span
      ticks = [span.first, (span.first + span.last) / 2, span.last]
      throws = ticks.sum(tick => distance_squared(lamp, route.position(tick), route.height).isqrt())
      runs.push(Run {
        lamp: index,
        route: route_index,
        span,
        throw: throws / 3,
        poses: track.poses,
      })
    }
  }

  runs
}

// The fast version's runs, with every pose written out.
pub fn spelled_out(show: Show, runs: Runs) -> List<Run> {
  List.filled_by(runs.all.size, index => {
    run = runs.all[index]
    poses =
      List.filled_by(run.span().length() + 1, i => runs.pose(show, index, run.span().first + i))
    Run { lamp: run.lamp, route: runs.route, span: run.span(), throw: run.throw, poses }
  })
}
