import ./aiming { aim_along }
import ./darkness { darkness_by_lamp, is_clear_between }
import ./drawn_shows { Kind, any_show, odd_show, procession, random_show }
import ./helpers { no_steps, ordinary, planned, show_of }
import ./plain_plan as plain
import ./poses { follow, is_in_reach, is_off_the_stops, is_one_step, travel }

// For each lamp, the route and the first and last ticks of each stint.
fn bookings(text: Str) -> List<List<(Size, Int, Int)>> {
  show = show_of(text)
  planned(show).by_lamp
    .map(stints => stints.map(stint => (Size(stint.route), stint.span().first, stint.span().last)))
}

test "the old lamp stays on for half a second after the new one is on" {
  // East comes into reach at x = -2, which is tick 100.
  expect bookings("""
    lamp West at -8,0 {ordinary} reach 14
    lamp East at 4,0 {ordinary} reach 10
    route R height 0
    0:00:00 -10,0
    0:00:10 10,0
    """)
    == [[(0, 0, 113)], [(0, 100, 250)]]
}

test "the first route has first call on a lamp, which is then free for the second" {
  expect bookings("""
    lamp A at 0,0 {ordinary}
    route First height 0
    0:00:04 10,0
    0:00:06 10,0
    route Second height 0
    0:00:00 10,0
    0:00:10 10,0
    """)
    == [[(1, 0, 98), (0, 100, 150), (1, 152, 250)]]
}

test "an earlier route moves to another lamp if a later one has no choice" {
  expect bookings("""
    lamp Near at 0,0 {ordinary}
    lamp Far at 30,0 {ordinary} reach 30
    route First height 0
    0:00:00 5,0
    0:00:10 5,0
    route Second height 0
    0:00:00 -5,0
    0:00:10 -5,0
    """)
    == [[(1, 0, 250)], [(0, 0, 250)]]
}

// With the second, the harder searches are simple, and with the last they all are.
const limits = [usual_limit, StepLimit { at_first: 166, per_opening: 0, in_all: 0 }, no_steps]

test "a lamp always has time to get from one stint to the next" (seed: u64) {
  show = any_show(each(Kind.all), seed)
  for lamp, stints in planned(show, each(limits)).by_lamp {
    for i in 1..stints.size {
      needed = travel(show.lamps[lamp], stints[i - 1].last.pose(), stints[i].first.pose())
      expect stints[i - 1].span().last + needed <= stints[i].span().first
    }
  }
}

// Whether a route is lit from each of its ticks until the next.
fn lit_ticks(show: Show, by_lamp: [List<Stint>], route: Size) -> List<Bool> {
  span = show.routes[route].span()
  var is_lit = List.filled(span.length(), false)
  for stint in by_lamp.flat_map(stints => stints) {
    if stint.route != route { continue }
    is_lit[stint.span().first - span.first..stint.span().last - span.first].fill(true)
  }

  is_lit
}

fn unlit_frames(show: Show, route: Size, limit: StepLimit = usual_limit) -> Int {
  lit_ticks(show, planned(show, limit).by_lamp, route).count(is_lit => not is_lit)
}

test "no route is lit less for the routes below it" (seed: u64) {
  set_time_limit(120s)
  (show, limit) = (each(random_show(seed), procession(seed)), each(limits))
  by_lamp = planned(show, limit).by_lamp
  for route in 0..show.routes.size - 1 {
    expect lit_ticks(show, by_lamp, route).count(is_lit => not is_lit)
      <= unlit_frames(Show { ..show, routes: copy show.routes[..route + 1] }, route, limit)
  }
}

// Whether a lamp has time to light this stretch of a run, as well as all its stints.
fn is_free_for(show: Show, runs: Runs, run: Size, span: Span, stints: [Stint]) -> Bool {
  lamp = show.lamps[runs.all[run].lamp]
  (first, last) = (runs.pose(show, run, span.first), runs.pose(show, run, span.last))
  stints.all(stint => {
    stint.span().last + travel(lamp, stint.last.pose(), first) <= span.first
      or span.last + travel(lamp, last, stint.first.pose()) <= stint.span().first
  })
}

test "nobody is left dark while a lamp is free to follow them for half a second" (seed: u64) {
  show = any_show(each(Kind.all), seed)
  (darkness, half) = (darkness_by_lamp(show), show.rate.ceil_div(2))
  by_lamp = plan(show, darkness, each(limits)).by_lamp
  for route, runs in find_runs(show, darkness) {
    (is_lit, start) = (lit_ticks(show, by_lamp, route), show.routes[route].span().first)
    for index, run in runs.all {
      for first in run.span().first..=run.span().last - half {
        expect is_lit[first - start..first - start + half].has(true)
          or not is_free_for(
            show,
            runs,
            index,
            Span { first, last: first + half },
            by_lamp[run.lamp],
          )
      }
    }
  }
}

test "a lamp goes out before the next is on only if it can't stay another frame" (seed: u64) {
  show = any_show(each(Kind.all), seed)
  darkness = darkness_by_lamp(show)
  diary = plan(show, darkness, each(limits))
  everything = diary.by_lamp.flat_map(stints => stints)
  for index, stints in diary.by_lamp {
    lamp = show.lamps[index]
    for position, stint in stints {
      (route, end) = (show.routes[stint.route], stint.span().last)
      is_relieved = everything.any(
        other => other.route == stint.route and other.span().first <= end < other.span().last
      )
      if is_relieved or end == route.span().last { continue }

      at = route.position(end + 1)
      pose = follow(lamp, stint.last.pose(), aim_along(lamp, route, end + 1))
      could_follow = is_in_reach(lamp, at, route.height)
        and is_off_the_stops(lamp, pose)
        and is_one_step(lamp, stint.last.pose(), pose)
        and is_clear_between(darkness[index].beam(stint.last.pose()), darkness[index].beam(pose))
      is_needed = stints.get(position + 1) is some(next)
        and end + 1 + travel(lamp, pose, next.first.pose()) > next.span().first
      expect not could_follow or is_needed
    }
  }
}

fn expect_plain_plan(show: Show, limit: StepLimit = usual_limit) {
  expected = plain.plain_plan(show)
  for lamp, stints in planned(show, limit).by_lamp {
    expect expected[lamp] == stints.map(stint => {
      (first, last) = (stint.first.pose(), stint.last.pose())
      plain.Stint {
        lamp: stint.lamp,
        route: stint.route,
        run: stint.run,
        span: stint.span(),
        first,
        last,
      }
    })
  }
}

const square: [u8] = embed "../examples/square.show"

test "the example has the plain planner's plan" { expect_plain_plan(show_of(square.utf8_lossy())) }

test "an odd show has the plain planner's plan, if no search runs out of steps" (seed: u64) {
  set_time_limit(120s)  // With no limit on searching, a rare show takes 20 s.
  expect_plain_plan(odd_show(seed), StepLimit { at_first: 1 << 60, per_opening: 0, in_all: 0 })
}

test "a procession has the plain planner's plan" (seed: u64) { expect_plain_plan(procession(seed)) }

test "a show of walks under the lamps has the plain planner's plan" (seed: u64) {
  expect_plain_plan(any_show(:underneath, seed))
}

test "a lamp with a narrow pan lights a performer who stands straight below it" {
  expect bookings("""
    lamp A at 0,0 height 8 facing 90 pan -60..60 speed 90 tilt -110..110 speed 60 beam 6
    route Singer height 1.5
    0:00:00 0,0
    0:00:10 0,0
    """)
    == [[(0, 0, 250)]]
}

test "a route keeps the light that was freed for it, when another is listed below" {
  show = show_of("""
    rate 50
    lamp West at -19,-3 height 13 facing 180 pan -60..60 speed 20 tilt -135..135 speed 20 beam 6 reach 40
    lamp East at 16,-1 height 14 facing 180 pan -60..60 speed 20 tilt -135..135 speed 20 beam 6 reach 40
    route First height 1.5
    0:00:37 8.34,4.08
    0:01:16 -0.1,11.37
    route Second height 3
    0:00:50 28.2,-13.3
    0:01:23.5 24.61,-11.29
    route Third height 1.5
    0:01:17.5 24.71,-1.6
    0:01:45 31.45,-5.98
    """)
  expect unlit_frames(show, 0) == 0 and unlit_frames(show, 1) == 0
}

test "a free lamp bridges the gap between two others" {
  // No lamp reaches the first 55 frames, and B can't have the next 21 as well as the end.
  slow = "pan -180..180 speed 10 tilt 0..100 speed 90 beam 3 reach 25"
  show = show_of("""
    rate 30
    lamp A at -8,3 height 12 facing 135 {slow}
    lamp B at -23,-6 height 10 facing 90 {slow}
    lamp C at -30,-16 height 10 facing 270 {slow}
    route R height 1.5
    0:00:45.395 -4.54,-23.02
    0:00:47.973 -4.34,-19.31
    0:00:53.919 -11.28,-14.39
    0:01:11.653 -34.84,-22.77
    """)
  expect unlit_frames(show, 0) == 76
}
