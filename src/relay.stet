// Plans one route around a diary's bookings.
//
// A long route is searched in a few sections at once. Each starts early, and has mostly forgotten
// how it began by the time that it's needed. It's only used if its state then is exactly that of
// the search before it, which otherwise carries on.
//
// If a thorough search runs out of steps, the route is searched simply, as src/effort.stet says.
import parallel
import ./diary { Diary, Opening, Stint, stints_of }
import ./effort { StepLimit, openings_for_simple_search }
import ./outlook { Outlook, unlit_tick }
import ./runs { Runs }
import ./search { Checkpoint, Problem, Search }
import ./show { Show, Span }

// Returns the openings of the best way, last first, unless that's over the budget.
fn solve(problem: Problem) -> List<Opening>? {
  var search = Search(problem)
  search.run_until(problem.span.last)
  if not search.is_within_budget() { return none }
  var way = search.best_way()
  search.trace_back(edit way, 0)
  way.openings
}

// Gives what `solve` would. The best way is mostly near the `least` rank, and a budget that's near
// that leaves far fewer links to try, so it starts with one and widens it.
fn solve_in_stages(problem: Problem, least: Int) -> List<Opening>? {
  var extra = unlit_tick
  while least + extra < problem.budget {
    if solve(Problem { ..problem, budget: least + extra }) is some(used) { return used }
    extra *= 4
  }

  solve(problem)
}

// A search that has been run through a span.
type Section { span: Span, search: Search, entry: Checkpoint, exit: Checkpoint }

const sections = 4

// A section doesn't know what the way has cost before it, so it can't keep to a budget.
const no_budget = 1 << 62

fn Section.new(problem: Problem, index: Size) -> Section {
  size = problem.openings.size / sections
  from = max(index * size - size / 4, 0)
  span = Span {
    first: problem.openings[index * size].span().first,
    last: if index + 1 < sections {
      problem.openings[(index + 1) * size].span().first
    } else {
      problem.span.last
    },
  }

  var search = Search(Problem {
    ..problem,
    openings: problem.openings[from..],
    after: problem.after[from..],
    budget: no_budget,
    effort: problem.effort.shared_among(sections),
  })

  search.run_until(span.first)
  entry = search.checkpoint(span.first)
  search.run_until(span.last)
  Section { span, entry, exit: search.checkpoint(span.last), search }
}

// Gives what `solve` would with no budget.
fn solve_in_sections(problem: Problem) -> List<Opening> {
  var joined = List<Section>()
  for section in take parallel.filled_by(sections, index => Section(problem, index)) {
    if edit joined.last() is some(before) and before.exit.state != section.entry.state {
      before.search.run_until(section.span.last)
      before.exit = before.search.checkpoint(section.span.last)
    } else {
      joined.push(section)
    }
  }

  last =
    joined.find_last_where(section => section.search.best_way().link >= section.entry.links) else 0
  var way = joined[last].search.best_way()
  for index in reverse 1..=last {
    entry = joined[index].entry
    joined[index].search.trace_back(edit way, entry.links)
    shared = entry.positions.find(way.link)
      else panic("a link that's still to be extended is in the state")
    way.link = joined[index - 1].exit.positions[shared]
  }

  joined[0].search.trace_back(edit way, 0)
  way.openings
}

// A route's stints in order. Each starts as the one before it ends, or later.
pub data Relay { stints: List<Stint>, unlit: Int }

// A section can't forget how it began until the lamps have had a few rests.
fn is_worth_cutting(problem: Problem) -> Bool {
  problem.openings.size >= 1000 and problem.span.length() > 64 * problem.diary.longest_rest()
}

// Returns the openings of the best way that it finds, last first. `outlook` is for the same
// openings.
fn solve_quickly(problem: Problem, outlook: Outlook) -> List<Opening>? {
  // The outlook can often be met, and a search for just that has few links to try. Such a way never
  // waits while an opening starts, so it doesn't miss the others as fillers.
  (useful, narrow) = outlook.narrowed(problem.openings, problem.span)
  solve(Problem { ..problem, openings: useful, after: narrow.after, budget: narrow.whole })
    else (if is_worth_cutting(problem) {
      solve_in_sections(problem)
    } else {
      try solve_in_stages(problem, outlook.whole)
    })
}

fn solve_simply(problem: Problem) -> List<Opening>? {
  openings = openings_for_simple_search(problem.show, problem.runs, problem.openings)
  outlook = Outlook(openings, problem.span)
  solve_quickly(
    Problem { ..problem, openings, after: outlook.after, effort: :simple },
    outlook,
  ) catch _ {
    panic("a simple search always finishes")
  }
}

// All that's needed to plan a route, apart from the diary. `runs` has an item for each route whose
// runs have been found.
pub data RelayPlanner { show: read Show, runs: List<Runs>, limit: StepLimit }

// Plans a span of a route, unless that leaves more than `most_unlit` ticks unlit.
pub fn RelayPlanner.plan_within(
  self,
  route: Size,
  span: Span,
  diary: Diary,
  most_unlit: Int,
) -> Relay? {
  (show, runs) = (@show, @runs[route])
  openings = diary.openings(show, runs, span)
  outlook = Outlook(openings, span)
  budget = (most_unlit + 1) * unlit_tick - 1
  if outlook.whole > budget { return none }

  effort = @limit.effort(openings.size)
  problem = Problem { show, runs, diary, span, openings, after: outlook.after, budget, effort }
  var used = try (solve_quickly(problem, outlook) catch _ { solve_simply(problem) })
  used.reverse()
  unlit = span.length() - used.sum(opening => opening.span().length())
  if unlit > most_unlit { none } else { Relay { stints: stints_of(show, runs, used), unlit } }
}

// Plans the whole of a route.
pub fn RelayPlanner.plan(self, route: Size, diary: Diary) -> Relay {
  span = @show.routes[route].span()
  @plan_within(route, span, diary, span.length()) else panic("a route can be left unlit")
}
