import ./darkness { darkness_by_lamp }
import ./helpers { head, random_show, show_of }
import ./poses { travel }

// For each lamp, the route and the first and last ticks of each stint.
fn bookings(text: Str) -> List<List<(Size, Int, Int)>> {
  show = show_of(text)
  plan(show, darkness_by_lamp(show)).by_lamp
    .map(stints => stints.map(stint => (stint.route, stint.span.first, stint.span.last)))
}

test "the old lamp stays on for half a second after the new one is on" {
  // East comes into reach at x = -2, which is tick 100.
  expect bookings("""
    lamp West at -8,0 {head} reach 14
    lamp East at 4,0 {head} reach 10
    route R height 0
    0:00:00 -10,0
    0:00:10 10,0
    """)
    == [[(0, 0, 113)], [(0, 100, 250)]]
}

test "the first route has first call on a lamp, which is then free for the second" {
  expect bookings("""
    lamp A at 0,0 {head}
    route First height 0
    0:00:04 10,0
    0:00:06 10,0
    route Second height 0
    0:00:00 10,0
    0:00:10 10,0
    """)
    == [[(1, 0, 98), (0, 100, 150), (1, 152, 250)]]
}

test "an earlier route moves to another lamp if a later one has no choice" {
  expect bookings("""
    lamp Near at 0,0 {head}
    lamp Far at 30,0 {head} reach 30
    route First height 0
    0:00:00 5,0
    0:00:10 5,0
    route Second height 0
    0:00:00 -5,0
    0:00:10 -5,0
    """)
    == [[(1, 0, 250)], [(0, 0, 250)]]
}

test "a lamp always has time to get from one stint to the next" (seed: u64) {
  show = random_show(seed)
  for lamp, stints in plan(show, darkness_by_lamp(show)).by_lamp {
    for i in 1..stints.size {
      needed = travel(show.lamps[lamp], stints[i - 1].last, stints[i].first)
      expect stints[i - 1].span.last + needed <= stints[i].span.first
    }
  }
}

fn lit_frames(show: Show, route: Size) -> Int {
  stints = plan(show, darkness_by_lamp(show)).by_lamp.flat_map(booked => booked)
  span = show.routes[route].span()
  List.filled_by(span.length(), i => span.first + i).count(tick => {
    stints.any(stint => stint.route == route and stint.span.first <= tick < stint.span.last)
  })
}

test "the first route is lit no less for the routes below it" (seed: u64) {
  show = random_show(seed)
  expect lit_frames(show, 0) >= lit_frames(Show { ..show, routes: [show.routes[0]] }, 0)
}
