// Finds the runs by looking at every tick. The fast version has to give the same, in the same
// order.
import ./angles { Aim }
import ./darkness { Darkness, is_clear_between }
import ./poses { Pose, aim_at, each_turn, follow, is_in_reach, is_off_the_stops, is_one_step }
import ./show { Lamp, Route, Span }

pub data PlainRun { span: Span, poses: List<Pose> }

fn aim_ahead(lamp: Lamp, route: Route, tick: Int) -> Aim {
  aim = aim_at(lamp, route.position(tick), route.height)
  if aim.tilt != 0 { return aim }
  next = route.waypoints.first_where(waypoint => waypoint.tick > tick and waypoint.at != lamp.at)
  Aim {
    bearing: next.map(waypoint => aim_at(lamp, waypoint.at, route.height).bearing) else 0,
    tilt: 0,
  }
}

pub fn runs_by_tick(lamp: Lamp, darkness: Darkness, route: Route, shortest: Int) -> List<PlainRun> {
  var growing = List<PlainRun>(), finished = List<PlainRun>()
  for tick in route.span().first..=route.span().last {
    aim = aim_ahead(lamp, route, tick)
    is_usable = is_in_reach(lamp, route.position(tick), route.height)
      and darkness.beam(follow(lamp, Pose { pan: 0, tilt: 0 }, aim)).clearance > 0
    for index in reverse 0..growing.size {
      from = growing[index].poses[growing[index].span.length()]
      pose = follow(lamp, from, aim)
      if is_usable
          and is_off_the_stops(lamp, pose)
          and is_one_step(lamp, from, pose)
          and is_clear_between(darkness.beam(from), darkness.beam(pose)) {
        growing[index].poses.push(pose)
        growing[index].span.last = tick
      } else {
        finished.push(growing.swap_remove(index))
      }
    }

    if not is_usable { continue }
    each_turn(lamp, aim, pose => {
      if not growing.any(run => run.poses.last() == pose) {
        growing.push(PlainRun { span: Span { first: tick, last: tick }, poses: [pose] })
      }
    })
  }

  (finished + growing.reversed()).filter(run => run.span.length() >= shortest)
}
