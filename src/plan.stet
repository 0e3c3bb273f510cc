// Shares the lamps among the routes. They're planned in the show's order, so an earlier route never
// loses light to a later one, though it may be moved to other lamps to make room.
import parallel
import ./darkness { Darkness }
import ./diary { Diary, Stint }
import ./effort { StepLimit, usual_limit }
import ./handovers { blend, keeps_the_rules }
import ./mending { mend_gaps }
import ./poses { anchor_of }
import ./relay { RelayPlanner }
import ./room { Newcomer, Rival }
import ./runs { Runs, find_runs }
import ./show { Show, Span }
import ./tracker { Mark }

type Planner {
  relays: RelayPlanner,
  spans: List<Span>,
  diary: Diary,
  unavoidable: Map<Size, Int> = Map(),
}

const routes_ahead = 16

// The ticks that a route is unlit even with every lamp free. If one route needs to know, those that
// follow it mostly do too, so theirs are found at the same time.
fn Planner.unavoidable_gaps(edit self, route: Size) -> Int {
  if @unavoidable.get(route) is some(ticks) { return ticks }
  (relays, free) = (@relays, Diary(@relays.show))
  found = parallel.map(
    relays.runs[route..].first_items(routes_ahead),
    runs => relays.plan(runs.route, free).unlit,
  )
  for ahead, ticks in found { @unavoidable[route + ahead] = ticks }
  found[0]
}

fn Planner.add_route(edit self, route: Size) {
  relay = @relays.plan(route, @diary)
  @diary.book(relay.stints)
  if relay.unlit == 0 { return }

  var rivals = List<Rival>()
  for earlier, span in reverse @spans[..route] {
    shared = span.shared_with(@spans[route])
    if shared.length() > 0 { rivals.push(Rival { route: earlier, shared }) }
  }

  // No room that's made can do better than having every lamp free.
  shortfall = if rivals.is_empty() { 0 } else { relay.unlit - @unavoidable_gaps(route) }
  swapped = Newcomer { relays: @relays, route }.make_room(edit @diary, rivals, shortfall)
  mend_gaps(@relays, @spans[..route + 1], edit @diary, swapped)
}

// Each lamp's stints, in order of time. With its marks, they give its pose at any tick.
pub data Schedule {
  by_lamp: List<List<Stint>>,
  marks: List<List<Mark>>,
  runs: ProofOnly<List<Runs>>,
}

fn marks_of(show: Show, runs: [Runs], stints: [Stint]) -> List<Mark> {
  var marks = List<Mark>()
  for stint in stints {
    anchor = anchor_of(show.lamps[stint.lamp], stint.first.pose())
    marks.push(Mark { tick: i32(stint.span().first), anchor: i32(anchor) })
    later = runs[stint.route].marks_of(stint.run)
    from = later.partition_point(mark => mark.tick <= stint.span().first)
    marks.extend(later[from..later.partition_point(mark => mark.tick <= stint.span().last)])
  }

  marks
}

const routes_at_once = 64

// `darkness` has an item for each lamp. `limit` is for each thorough search.
pub fn plan(show: Show, darkness: [Darkness], limit: StepLimit = usual_limit) -> Schedule {
  claim keeps_the_rules(show, result.runs, result.by_lamp)

  spans = show.routes.map(route => route.span())
  var planner = Planner {
    relays: RelayPlanner { show, runs: find_runs(show, darkness, 0, routes_at_once), limit },
    spans,
    diary: Diary(show),
  }

  // Planning leaves cores idle, so they find the runs of the routes that come next.
  for first in 0..show.routes.size by routes_at_once {
    end = planner.relays.runs.size
    (_, next) = parallel.both_complete(
      () => {
        for route in first..end { planner.add_route(route) }
      },
      () => find_runs(show, darkness, end, routes_at_once),
    )

    planner.relays.runs.append(next)
  }

  Planner { relays, diary, .. } = take planner
  runs = take relays.runs
  var by_lamp = diary.by_lamp
  blend(show, runs, edit by_lamp)
  Schedule {
    marks: parallel.map(by_lamp, stints => marks_of(show, runs, stints)),
    by_lamp,
    runs: proof_only(runs),
  }
}
