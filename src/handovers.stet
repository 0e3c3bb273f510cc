// Lengthens the booked stints into handovers, and is the last word on the planner's two rules.
import ./diary { End, Stint }
import ./poses { longest_travel, shutter_frames }
import ./runs { Runs }
import ./show { Lamp, Show, Span }
import ./timing { latest_end }

// Whether a lamp can stand still to close its shutter, turn, and stand still to open it again.
pub spec fn has_time(lamp: Lamp, from: End, to: End) -> Bool {
  frames = Int(to.tick) - Int(from.tick) - 2
  (Int(to.pan) - Int(from.pan)).abs() <= frames * lamp.pan.step
    and (Int(to.tilt) - Int(from.tilt)).abs() <= frames * lamp.tilt.step
}

pub spec fn has_time_for_all(lamp: Lamp, stints: [Stint]) -> Bool {
  every i in 1..stints.size { has_time(lamp, stints[i - 1].last, stints[i].first) }
}

spec fn has_start(by_lamp: [List<Stint>], route: Int, tick: Int) -> Bool {
  any stints in by_lamp {
    any stint in stints { stint.route == route and stint.first.tick == tick }
  }
}

// Whether another lamp has come on for the stint's route, at least half a second before its end.
spec fn is_relieved(show: Show, by_lamp: [List<Stint>], stint: Stint) -> Bool {
  any tick in Int(stint.first.tick) + 1..=Int(stint.last.tick) {
    has_start(by_lamp, stint.route, tick) and 2 * (stint.last.tick - tick) >= show.rate
  }
}

// Whether a lamp can't follow for another frame, or would then be late for its next stint.
spec fn has_to_stop(show: Show, runs: [Runs], lamp: Lamp, stints: [Stint], index: Int) -> Bool {
  require 0 <= index < stints.size

  stint = stints[index]
  runs.get(stint.route)?.all.get(stint.run)?.last == stint.last.tick
    or (stints.get(index + 1) is some(next)
      and one_frame_on(show, runs, stint) is some(end)
      and not has_time(lamp, end, next.first))
}

// Whether each lamp has time to get from one stint to the next, and stays on while it can.
pub spec fn keeps_the_rules(show: Show, runs: [Runs], by_lamp: [List<Stint>]) -> Bool {
  by_lamp.size == show.lamps.size and every lamp, stints in by_lamp {
    has_time_for_all(show.lamps[lamp], stints) and every index, stint in stints {
      is_relieved(show, by_lamp, stint) or has_to_stop(show, runs, show.lamps[lamp], stints, index)
    }
  }
}

fn is_in_time(lamp: Lamp, from: End, to: End) -> Bool {
  claim result == has_time(lamp, from, to)

  frames = Int(to.tick) - Int(from.tick) - shutter_frames
  (to.pose().pan - from.pose().pan).abs() <= frames * lamp.pan.step
    and (to.pose().tilt - from.pose().tilt).abs() <= frames * lamp.tilt.step
}

// Where a stint would end if it were a frame longer, unless its run ends with it.
fn one_frame_on(show: Show, runs: [Runs], stint: Stint) -> End? {
  tick = stint.span().last + 1
  if tick > runs[stint.route].all[stint.run].span().last { return none }
  End(tick, runs[stint.route].pose(show, stint.run, tick))
}

// For each route, the first ticks of its stints, in order.
fn starts_by_route(show: Show, by_lamp: [List<Stint>]) -> List<List<Int>> {
  claim are_starts(result, by_lamp)

  var starts = List.filled(show.routes.size, List<Int>())
  for stints in by_lamp {
    for stint in stints { starts[stint.route].push(stint.span().first) }
  }

  for edit ticks in starts { ticks.sort() }
  starts
}

spec fn are_starts(starts: [List<Int>], by_lamp: [List<Stint>]) -> Bool {
  every route, ticks in starts {
    every tick in ticks { has_start(by_lamp, route, tick) }
  }
}

spec fn start_alike(stints: [Stint], others: [Stint]) -> Bool {
  stints.size == others.size
    and every i, stint in stints { stint == Stint { ..others[i], last: stint.last } }
}

spec fn outlasts_a_start(show: Show, starts: [List<Int>], stint: Stint) -> Bool {
  stint.route < starts.size and any tick in starts[stint.route] {
    tick > stint.first.tick and 2 * (stint.last.tick - tick) >= show.rate
  }
}

spec fn has_lingered(
  show: Show,
  runs: [Runs],
  starts: [List<Int>],
  lamp: Lamp,
  stints: [Stint],
  count: Int,
) -> Bool {
  every i, stint in stints {
    if i < count {
      (i + 1 == stints.size or has_time(lamp, stint.last, stints[i + 1].first))
        and (outlasts_a_start(show, starts, stint) or has_to_stop(show, runs, lamp, stints, i))
    }
  }
}

// Keeps a lamp on until half a second after the next is on, as far as its run and its next booking
// allow, so that a handover is a blend and not a cut. The timings that it and the search go by are
// mostly estimates, so it checks each with the exact poses.
fn linger(show: Show, runs: [Runs], starts: [List<Int>], lamp: Lamp, edit stints: [Stint]) {
  claim start_alike(stints, old stints)
    and has_lingered(show, runs, starts, lamp, stints, stints.size)

  for index in 0..stints.size {
    invariant start_alike(stints, old stints)
      and has_lingered(show, runs, starts, lamp, stints, index)

    (route, run, span) = (stints[index].route, stints[index].run, stints[index].span())
    var wanted = runs[route].all[run].span().last
    if starts[route].get(starts[route].partition_point(tick => tick <= span.first)) is some(next) {
      wanted = min(wanted, next + show.rate.ceil_div(2))
    }

    booked = stints.get(index + 1)?.first
    last = if booked is some(start) {
      latest_end(
        show,
        runs[route],
        run,
        Span { first: span.last, last: wanted },
        start.tick,
        start.pose(),
        longest_travel(lamp),
      )
    } else {
      wanted
    }

    if last != span.last {
      stints[index].last = End(last, runs[route].pose(show, run, last))
    }

    start = booked else continue
    if not is_in_time(lamp, stints[index].last, start) {
      panic("a lamp has time to get to its next stint")
    }

    if last != wanted {
      later = one_frame_on(show, runs, stints[index]) else panic("a stint is part of its run")
      if is_in_time(lamp, later, start) { panic("a lamp stays on for as long as it can") }
      prove has_to_stop(show, runs, lamp, stints, index)
    }
  }
}

pub fn blend(show: Show, runs: [Runs], edit by_lamp: List<List<Stint>>) {
  require by_lamp.size == show.lamps.size
  claim keeps_the_rules(show, runs, by_lamp)

  starts = starts_by_route(show, by_lamp)
  by_lamp.parallel_each((lamp, edit stints) => {
    invariant every i in 0..lamp {
      has_lingered(show, runs, starts, show.lamps[i], by_lamp[i], by_lamp[i].size)
    }

    linger(show, runs, starts, show.lamps[lamp], edit stints)
  })

  prove are_starts(starts, by_lamp)
}
