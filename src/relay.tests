import ./darkness { darkness_by_lamp }
import ./drawn_shows { procession, random_show }
import ./effort { usual_limit }
import ./helpers { laps, no_flip, ordinary, show_of }
import ./plain_runs { Run, spelled_out }
import ./poses { travel }
import ./runs { find_runs }
import ./show { Waypoint }

fn relay_of(show: Show) -> Relay {
  relays = RelayPlanner { show, runs: find_runs(show, darkness_by_lamp(show)), limit: usual_limit }
  relays.plan(0, Diary(show))
}

test "a lamp starts in the turn that lasts the whole route" {
  // The walker goes from a bearing of 180 to one of 450, so the lamp must start at -180.
  relay = relay_of(show_of("""
    lamp A at 0,0 {no_flip}
    route R height 0
    0:00:00 -10,0
    0:00:05 0,-10
    0:00:10 10,0
    0:00:15 0,10
    """))
  expect relay.unlit == 0
  expect relay.stints.map(stint => (stint.first.pose().pan, stint.last.pose().pan))
    == [(-18_000, 9000)]
}

test "a lone lamp goes dark to unwind" {
  show = show_of("lamp A at 0,0 {no_flip}\nroute R height 0\n{laps(1)}")
  relay = relay_of(show)
  [before, after] = relay.stints else panic("expected two stints")
  expect relay.unlit == after.span().first - before.span().last
  expect relay.unlit == travel(show.lamps[0], before.last.pose(), after.first.pose())
}

test "two lamps cover for each other, lap after lap" {
  relay = relay_of(
    show_of("lamp A at 0,0 {no_flip}\nlamp B at 1,1 {no_flip}\nroute R height 0\n{laps(20)}")
  )

  // Both lamps have their end stops to the south, which the walker passes 20 times.
  expect relay.unlit == 0 and relay.stints.size == 21
}

test "a lamp unwinds early, while a lamp with a short reach can cover for it" {
  // B only reaches the north-west of the lap, and A's end stop is due south.
  relay = relay_of(show_of("""
    lamp A at 0,0 {no_flip}
    lamp B at -9,9 {ordinary} reach 12
    route R height 0
    {laps(1)}
    """))
  expect relay.unlit == 0 and relay.stints.map(stint => stint.lamp) == [0, 1, 0]
}

test "of two lamps that would do, the nearer is used" {
  relay = relay_of(show_of("""
    lamp Far at 0,30 {ordinary}
    lamp Near at 0,5 {ordinary}
    route R height 0
    0:00:00 -5,0
    0:00:10 5,0
    """))
  expect relay.stints.map(stint => stint.lamp) == [1]
}

// Tries every handover at every tick, for two lamps. Returns the fewest stints that leave no gap.
fn fewest_stints(show: Show, runs: [Run]) -> Int? {
  route = show.routes[0].span()

  // Each state is a run, the tick that it was joined, and the run that was left then.
  var states = List<(Size, Int, Size?)>(), seen = Set<(Size, Int, Size?)>()
  for index, run in runs {
    if run.span.first == route.first { states.push((index, route.first, none)) }
  }

  poses = runs.map(run => run.poses)
  var count = 1
  while not states.is_empty() {
    var next = List<(Size, Int, Size?)>()
    for (index, joined, left) in states {
      if runs[index].span.last == route.last { return count }
      for other, run in runs {
        if run.lamp == runs[index].lamp { continue }
        for tick in max(joined + 1, run.span.first)..=min(
          runs[index].span.last,
          run.span.last - 1,
        ) {
          if seen.has((other, tick, index)) { continue }
          if left is some(before) {
            from = poses[before][joined - runs[before].span.first]
            to = poses[other][tick - run.span.first]
            if travel(show.lamps[run.lamp], from, to) > tick - joined { continue }
          }

          seen.add((other, tick, index))
          next.push((other, tick, index))
        }
      }
    }

    states = next
    count += 1
  }

  none
}

test "two lamps leave no gap if that's possible, and hand over as seldom as possible" (seed: u64) {
  var show = random_show(seed)
  show.lamps.truncate(2)
  show.routes.truncate(1)
  relay = relay_of(show)
  expected = fewest_stints(show, spelled_out(show, find_runs(show, darkness_by_lamp(show))[0]))
  expect (if relay.unlit == 0 { relay.stints.size } else { none }) == expected
}

test "a relay's stints are in order, leave time to travel, and add up" (seed: u64) {
  show = random_show(seed)
  relay = relay_of(show)
  expect relay.unlit + relay.stints.sum(stint => stint.span().length())
    == show.routes[0].span().length()
  for index, stint in relay.stints {
    expect stint.span().length() > 0
    for earlier in relay.stints[..index] {
      needed = if earlier.lamp == stint.lamp {
        travel(show.lamps[stint.lamp], earlier.last.pose(), stint.first.pose())
      } else {
        0
      }

      expect earlier.span().last + needed <= stint.span().first
    }
  }
}

test "a search in sections finds the same way as a whole one" (seed: u64, repeats: u8) {
  var show = procession(seed)
  var route = show.routes[show.routes.size - 1]
  (lap, length) = (copy route.waypoints[1..], route.span().length())
  for count in 1..=Int(repeats) % 8 {
    for waypoint in lap {
      route.waypoints.push(Waypoint { ..waypoint, tick: waypoint.tick + count * length })
    }
  }

  show.routes = [route]
  (runs, diary, span) = (find_runs(show, darkness_by_lamp(show))[0], Diary(show), route.span())
  openings = diary.openings(show, runs, span)
  if openings.is_empty() { return }
  after = Outlook(openings, span).after
  problem = Problem {
    show,
    runs,
    diary,
    span,
    openings,
    after,
    budget: no_budget,
    effort: :thorough(no_budget, 0),
  }

  expect solve_in_sections(problem) == solve(problem)
}
