// Shares the lamps among the routes. They're planned in the show's order, so an earlier route never
// loses light to a later one, though it may be moved to other lamps to make room.
import ./darkness { Darkness }
import ./diary { Diary, Stint, stint_of }
import ./poses { anchor_of }
import ./relay { Relay, plan_relay, plan_relay_within }
import ./runs { Runs, find_runs }
import ./show { Show, Span }
import ./timing { latest_end }
import ./tracker { Mark }

type Planner { show: read Show, runs: List<Runs>, diary: Diary, relays: List<Relay> = [] }

// The stints of a route that touch some span, which start at `position` in its relay, and the span
// widened to hold them.
data Part { route: Size, position: Size, span: Span, relay: Relay }

fn Planner.part(self, route: Size, around: Span) -> Part {
  all = @relays[route].stints
  position = all.partition_point(stint => stint.span.last <= around.first)
  stints = all[position..all.partition_point(stint => stint.span.first < around.last)]
  span = Span {
    first: min(around.first, stints.first()?.span.first else around.first),
    last: max(around.last, stints.last()?.span.last else around.last),
  }

  unlit = span.length() - stints.sum(stint => stint.span.length())
  Part { route, position, span, relay: Relay { stints: copy stints, unlit } }
}

fn Planner.replan(self, part: Part, most_unlit: Int) -> Relay? {
  plan_relay_within(@show, @runs[part.route], part.span, @diary, most_unlit)
}

fn Planner.replace_part(edit self, part: Part, new: Relay) {
  edit relay = @relays[part.route]
  after = relay.stints[part.position + part.relay.stints.size..]
  relay.stints = relay.stints[..part.position] + new.stints + after
  relay.unlit += new.unlit - part.relay.unlit
  @diary.book(new.stints)
}

// Lets a route choose before an earlier one for the time that they share, if that lights it more
// and the earlier one no less.
fn Planner.try_going_first(edit self, route: Size, earlier: Size) {
  shared = @show.routes[route].span().shared_with(@show.routes[earlier].span())
  if shared.length() <= 0 { return }
  (ours, theirs) = (@part(route, shared), @part(earlier, shared))
  if ours.relay.unlit == 0 { return }

  @diary.cancel(ours.relay.stints)
  @diary.cancel(theirs.relay.stints)
  if @replan(ours, ours.relay.unlit - 1) is some(wanted) {
    @diary.book(wanted.stints)
    attempt = @replan(theirs, theirs.relay.unlit)
    @diary.cancel(wanted.stints)
    if attempt is some(moved) {
      @replace_part(ours, wanted)
      @replace_part(theirs, moved)
      return
    }
  }

  @diary.book(ours.relay.stints)
  @diary.book(theirs.relay.stints)
}

fn Planner.add_route(edit self, route: Size) {
  span = @show.routes[route].span()
  @relays.push(plan_relay(@show, @runs[route], span, @diary))
  @diary.book(@relays[route].stints)
  if @relays[route].unlit == 0 { return }

  // No room that's made can do better than having every lamp free.
  unavoidable = plan_relay(@show, @runs[route], span, Diary(@show)).unlit
  for earlier in reverse 0..route {
    if @relays[route].unlit > unavoidable { @try_going_first(route, earlier) }
  }
}

// Keeps each lamp on until half a second after the next is on, as far as its run and its next
// booking allow, so that a handover is a blend and not a cut.
fn Planner.linger(edit self, route: Size) {
  stints = copy @relays[route].stints
  for index, stint in stints {
    var last = @runs[route].all[stint.run].span().last
    if stints.get(index + 1) is some(next) {
      last = min(last, next.span.first + @show.rate.ceil_div(2))
    }

    if @diary.next_after(stint) is some(booked) {
      within = Span { first: stint.span.last, last }
      last = latest_end(@show, @runs[route], stint.run, within, booked.span.first, booked.first)
    }

    longer = stint_of(@show, @runs[route], stint.run, Span { ..stint.span, last })
    @diary.cancel([stint])
    @diary.book([longer])
  }
}

// Each lamp's stints, in order of time. With its marks, they give its pose at any tick.
pub data Schedule { by_lamp: List<List<Stint>>, marks: List<List<Mark>> }

fn Planner.marks(self, stints: [Stint]) -> List<Mark> {
  var marks = List<Mark>()
  for stint in stints {
    marks.push(Mark {
      tick: i32(stint.span.first),
      anchor: i32(anchor_of(@show.lamps[stint.lamp], stint.first)),
    })

    for mark in @runs[stint.route].marks_of(stint.run) {
      if stint.span.has(mark.tick) { marks.push(mark) }
    }
  }

  marks
}

// `darkness` has an item for each lamp.
pub fn plan(show: Show, darkness: [Darkness]) -> Schedule {
  var planner = Planner { show, runs: find_runs(show, darkness), diary: Diary(show) }
  for route in 0..show.routes.size { planner.add_route(route) }
  for route in 0..show.routes.size { planner.linger(route) }
  Schedule {
    marks: planner.diary.by_lamp.map(stints => planner.marks(stints)),
    by_lamp: planner.diary.by_lamp,
  }
}
