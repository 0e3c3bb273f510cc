// Runs the walkers, motors and shutters together, and records what happened. All that the program
// writes comes from this record, and not from the plan.
//
// The pages of frames are run side by side, each from the state that the plan expects. A page is
// run again if the one before it really ended in another state.
import parallel
import ./darkness { Darkness }
import ./frames { Header, History }
import ./gaps { gaps }
import ./operator { Operator, State, expected_state }
import ./pages { Packed, Page, Writer }
import ./plan { Schedule }
import ./show { Show, Span }

// The frames in which a lamp's shutter was open on a route.
pub data Spell { lamp: Size, route: Size, span: Span }

pub data Performance {
  frames: List<u8>,        // The control frames file.
  spells: List<Spell>,     // In order of their starts.
  gaps: List<List<Span>>,  // For each route.
}

// A page that has been run. The lists have an item for each lamp.
data Take {
  entry: List<State>,
  exit: List<State>,
  switches: List<List<(Int, Size?)>>,
  codes: Packed,
}

fn run_page(
  show: Show,
  darkness: [Darkness],
  schedule: Schedule,
  span: Span,
  states: [State],
) -> Take {
  var page = Page(states.map(state => state.history), span.length() + 1)
  var entry = List<State>(), exit = List<State>(), switches = List<List<(Int, Size?)>>()
  for lamp, state in states {
    var operator = Operator(show, darkness, lamp, state, span)
    entry.push(operator.state(page))
    operator.run(show, schedule.by_lamp[lamp], edit page)
    exit.push(operator.state(page))
    switches.push(operator.switches)
  }

  Take { entry, exit, switches, codes: page.pack() }
}

fn spells_of(switches: [List<(Int, Size?)>]) -> List<Spell> {
  var spells = List<Spell>()
  for lamp, switched in switches {
    for index, (first, subject) in switched {
      route = subject else continue
      spells.push(Spell { lamp, route, span: Span { first, last: switched[index + 1].0 - 1 } })
    }
  }

  spells.sort_by_int(spell => spell.span.first)
  spells
}

fn gaps_by_route(show: Show, spells: [Spell]) -> List<List<Span>> {
  var lit = List.filled(show.routes.size, List<Span>())
  for spell in spells {
    if spell.span.length() > 0 { lit[spell.route].push(spell.span) }
  }

  List.filled_by(show.routes.size, route => gaps(show.routes[route].span(), lit[route]))
}

// `darkness` has an item for each lamp. A page has about `page_size` settings.
pub fn perform(
  show: Show,
  darkness: [Darkness],
  schedule: Schedule,
  page_size: Int = 100_000,
) -> Performance {
  // The show begins and ends with a frame in which every shutter is closed.
  (first, last) = (show.span().first - 1, show.span().last + 1)
  length = page_size.ceil_div(show.lamps.size)
  spans = List.filled_by((last - first) / length + 1, page => {
    Span { first: first + page * length, last: min(first + (page + 1) * length - 1, last) }
  })

  var takes = parallel.map(spans, span => {
    expected =
      List.filled_by(show.lamps.size, lamp => expected_state(show, schedule, lamp, span.first))
    run_page(show, darkness, schedule, span, expected)
  })

  var writer =
    Writer(Header { rate: show.rate, first, last, lamps: show.lamps.map(lamp => lamp.name) })
  var frames = List<u8>(), switches = List.filled(show.lamps.size, List<(Int, Size?)>())
  var states = takes[0].entry.map(state => State { ..state, history: History() })
  for page, edit run in takes {
    if run.entry != states {
      run = run_page(show, darkness, schedule, spans[page], states)
    }

    writer.add(run.codes, bytes => frames.extend(bytes))
    for lamp, switched in run.switches { switches[lamp].extend(switched) }
    states = run.exit
  }

  writer.finish(bytes => frames.extend(bytes))
  spells = spells_of(switches)
  Performance { frames, gaps: gaps_by_route(show, spells), spells }
}
