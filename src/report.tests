import ./aiming { aim_along }
import ./darkness { darkness_by_lamp }
import ./drawn_shows { odd_show, random_show, underneath_show }
import ./helpers { laps, no_flip, ordinary, performed, show_of }

// The summary and the cues.
fn texts(show: Show) -> (Text, Text) {
  darkness = darkness_by_lamp(show)
  performance = performed(show)
  (summary(show, darkness, performance), cues_csv(show, performance.cues))
}

test "a gap is given with its times, its place and its cause" {
  (report, cues) = texts(show_of("lamp A at 0,0 {no_flip}\nroute R height 0\n{laps(1)}"))
  expect report == """
    1 lamp and 1 route, from 0:00:00.000 to 0:00:20.000
    R: 2 cues, unlit for 3.400 s
      unlit 0:00:14.880 to 0:00:18.280 (3.400 s), around 3.1,-6.9
        A: repositioning, or not free for long enough

    """
  expect cues == "on,off,lamp,route\n0:00:00.000,0:00:14.880,A,R\n0:00:18.280,0:00:20.000,A,R\n"
}

test "each lamp's obstacle is named" {
  show = show_of("""
    lamp Far at 90,0 {ordinary} reach 20
    lamp Farther at 99,0 {ordinary} reach 20
    lamp Stiff at 0,9 height 8 facing 90 pan -20..20 speed 90 tilt 0..90 speed 60 beam 6
    lamp Slow at 0,-9 height 8 facing 90 pan -30..30 speed 1 tilt 0..90 speed 60 beam 6
    lamp Blocked at -20,0 {ordinary} reach 25
    lamp Busy at 20,0 {ordinary}
    dark Homes height 9 corners -12,-5 -10,-5 -10,5 -12,5
    route First height 0
    0:00:00 40,0
    0:00:02 40,0
    route Second height 0
    0:00:00 -1,0
    0:00:02 1,0
    """)
  expect texts(show).0 == """
    6 lamps and 2 routes, from 0:00:00.000 to 0:00:02.000
    First: 1 cue, lit throughout
    Second: 0 cues, unlit for 2.000 s
      unlit 0:00:00.000 to 0:00:02.000 (2.000 s), around 0.0,0.0
        Far, Farther: out of reach
        Stiff: outside the turning range
        Slow: too fast to follow
        Blocked: would light Homes
        Busy: lighting First

    """
}

test "every gap of any show is printed" (seed: u64) {
  show = random_show(seed)
  darkness = darkness_by_lamp(show)
  performance = performed(show)
  printed = summary(show, darkness, performance)
    .lines()
    .filter(line => line.starts_with("  unlit"))
    .map(line => "{line.cut('(').0}")
  expect printed == performance.gaps
    .flat_map(gaps => gaps)
    .map(gap => "  unlit {time_text(gap.first, show.rate)} to {time_text(gap.last, show.rate)} ")
}

// Returns what would stop the lamp even if it had nothing else to do.
fn plain_obstacle(lamp: Lamp, darkness: Darkness, route: Route, tick: Int) -> Obstacle? {
  (here, next) = (route.position(tick), route.position(tick + 1))
  if not [here, next].all(at => is_in_reach(lamp, at, route.height)) { return :out_of_reach }

  // All turns in range make the same move, so any will do.
  var move: (Pose, Pose)? = none
  var aim = aim_along(lamp, route, tick)
  if aim.tilt == 0 { aim.bearing = aim_along(lamp, route, tick + 1).bearing }
  each_turn(lamp, aim, from => {
    to = follow(lamp, from, aim_along(lamp, route, tick + 1))
    if is_off_the_stops(lamp, to) { move = (from, to) }
  })

  (from, to) = move else return :out_of_range
  if not is_one_step(lamp, from, to) { return :too_fast }
  if is_clear_between(darkness.beam(from), darkness.beam(to)) { return none }
  (one, other) = (darkness.clearance(from), darkness.clearance(to))
  nearer = if one.angle <= other.angle { one } else { other }
  :protected(nearer.area else panic("a beam that isn't clear has an area near it"))
}

test "the obstacles are those that a plain version finds" (seed: u64) {
  show = each(odd_show(seed), underneath_show(seed))
  (darkness, route) = (darkness_by_lamp(show), show.routes[0])
  for tick in route.span().first..route.span().last by 5 {
    expect fixed_obstacles(show, darkness, route, tick) == List.filled_by(
      show.lamps.size,
      lamp => plain_obstacle(show.lamps[lamp], darkness[lamp], route, tick),
    )
  }
}

test "a busy lamp with a narrow pan isn't out of range of a performer who's straight below it" {
  (report, _) = texts(show_of("""
    lamp A at 0,0 height 8 facing 0 pan -60..60 speed 90 tilt -110..110 speed 60 beam 6
    route First height 0
    0:00:00 5,0
    0:00:02 5,0
    route Singer height 0
    0:00:00 0,0
    0:00:02 0,0
    """))
  expect report.ends_with("    A: lighting First\n")
}

test "a walker who sets off from straight below a lamp isn't too fast for it" {
  show = show_of("lamp A at 0,0 {ordinary}\nroute R height 0\n0:00:00 0,0\n0:00:05 5,0")
  expect fixed_obstacles(show, darkness_by_lamp(show), show.routes[0], 0) == [none]
}
