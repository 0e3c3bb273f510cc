// Shares the lamps among the routes. They're planned in the show's order, so an earlier route never
// loses light to a later one, though it may be moved to other lamps to make room.
import ./darkness { Darkness }
import ./diary { Diary, Stint, latest_end, stint_of }
import ./relay { Relay, plan_relay }
import ./runs { Run, find_runs }
import ./show { Show, Span }

type Planner { show: read Show, runs: List<List<Run>>, diary: Diary, relays: List<Relay> = [] }

fn Planner.relay_for(self, route: Size) -> Relay { plan_relay(@show, route, @runs[route], @diary) }

fn overlap(one: Span, other: Span) -> Bool { one.first < other.last and other.first < one.last }

// Lets a route choose before an earlier one, if that lights it more and the earlier one no less.
fn Planner.try_going_first(edit self, route: Size, earlier: Size) {
  @diary.cancel(@relays[route].stints)
  @diary.cancel(@relays[earlier].stints)
  wanted = @relay_for(route)
  if wanted.unlit < @relays[route].unlit {
    @diary.book(wanted.stints)
    moved = @relay_for(earlier)
    @diary.cancel(wanted.stints)
    if moved.unlit <= @relays[earlier].unlit {
      @relays[route] = wanted
      @relays[earlier] = moved
    }
  }

  @diary.book(@relays[earlier].stints)
  @diary.book(@relays[route].stints)
}

fn Planner.add_route(edit self, route: Size) {
  @relays.push(@relay_for(route))
  @diary.book(@relays[route].stints)
  if @relays[route].unlit == 0 { return }

  // No room that's made can do better than having every lamp free.
  unavoidable = plan_relay(@show, route, @runs[route], Diary(@show)).unlit
  for earlier in reverse 0..route {
    if @relays[route].unlit <= unavoidable { return }
    if overlap(@show.routes[earlier].span(), @show.routes[route].span()) {
      @try_going_first(route, earlier)
    }
  }
}

// Keeps each lamp on until half a second after the next is on, as far as its run and its next
// booking allow, so that a handover is a blend and not a cut.
fn Planner.linger(edit self, route: Size) {
  stints = copy @relays[route].stints
  for index, stint in stints {
    run = @runs[route][stint.run]
    var last = run.span.last
    if stints.get(index + 1) is some(next) {
      last = min(last, next.span.first + @show.rate.ceil_div(2))
    }

    if @diary.next_after(stint) is some(booked) {
      last = latest_end(@show, run, Span { first: stint.span.last, last }, booked)
    }

    longer = stint_of(@show, @runs[route], stint.run, Span { ..stint.span, last })
    @diary.cancel([stint])
    @diary.book([longer])
  }
}

// `darkness` has an item for each lamp.
pub fn plan(show: Show, darkness: [Darkness]) -> Diary {
  var planner = Planner { show, runs: find_runs(show, darkness), diary: Diary(show) }
  for route in 0..show.routes.size { planner.add_route(route) }
  for route in 0..show.routes.size { planner.linger(route) }
  planner.diary
}
