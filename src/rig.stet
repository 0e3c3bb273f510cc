// Runs the walkers, motors and shutters together, and records what happened. All that the program
// writes comes from this record, and not from the plan.
//
// The pages of frames are run side by side, each from the state that the plan expects. A page is
// run again if the one before it really ended in another state.
import parallel
import ./darkness { Darkness }
import ./frames { Header, History }
import ./gaps { gaps }
import ./operator { Operator, Sample, State, Trace, expected_state }
import ./pages { Packed, Page, Writer }
import ./plan { Schedule }
import ./show { Show, Span }

// The frames in which a lamp's shutter was open on a route.
pub data Spell { lamp: Size, route: Size, span: Span }

pub data Performance {
  samples: List<List<Sample>>,  // For each lamp, at each watched tick and change of its shutter.
  spells: List<Spell>,          // In order of their starts.
  gaps: List<List<Span>>,       // For each route.
}

// A page that has been run. The lists have an item for each lamp.
data Take { span: Span, entry: List<State>, exit: List<State>, traces: List<Trace>, codes: Packed }

pub data Rig {
  show: read Show,
  darkness: [Darkness],  // For each lamp.
  schedule: read Schedule,
  watched: [Int],            // The ticks to keep samples of, in order.
  page_size: Int = 100_000,  // In settings.
}

fn Rig.run_page(self, span: Span, states: [State]) -> Take {
  watched = @watched[@watched.partition_point(tick => tick < span.first)..]
  var page = Page(states.map(state => state.history), span.length() + 1)
  var entry = List<State>(), exit = List<State>(), traces = List<Trace>()
  for lamp, state in states {
    var operator = Operator(@show, @darkness, lamp, state, span, watched)
    entry.push(operator.state(page))
    operator.run(@show, @schedule.by_lamp[lamp], edit page)
    exit.push(operator.state(page))
    traces.push(operator.trace)
  }

  Take { span, entry, exit, traces, codes: page.pack() }
}

fn Rig.expected_states(self, tick: Int) -> List<State> {
  List.filled_by(@show.lamps.size, lamp => expected_state(@show, @schedule, lamp, tick))
}

// Joins the pages in order.
type Recorder { writer: Writer, states: List<State>, traces: List<Trace> }

fn Recorder.add<E>(edit self, rig: Rig, take takes: List<Take>, write: nonblocking fn([u8]) fails E)
    fails E {
  for edit page in takes {
    if page.entry != @states { page = rig.run_page(page.span, @states) }
    @writer.add(page.codes, write)
    @states = page.exit
    for lamp, trace in page.traces {
      @traces[lamp].samples.extend(trace.samples)
      @traces[lamp].subjects.extend(trace.subjects)
    }
  }
}

fn spells_of(traces: [Trace]) -> List<Spell> {
  var spells = List<Spell>()
  spells.reserve(traces.sum(trace => trace.subjects.size))
  for lamp, trace in traces {
    var opened: Int? = none, count = 0
    for sample in trace.samples {
      if sample.is_open {
        opened = opened else sample.tick
      } else if opened.take() is some(first) {
        spells.push(Spell {
          lamp,
          route: trace.subjects[count],
          span: Span { first, last: sample.tick - 1 },
        })

        count += 1
      }
    }
  }

  spells.sort_by_int(spell => spell.span.first)
  spells
}

fn gaps_by_route(show: Show, spells: [Spell]) -> List<List<Span>> {
  var lit = List.filled(show.routes.size, List<Span>())
  for spell in spells {
    if spell.span.length() > 0 { lit[spell.route].push(spell.span) }
  }

  List.filled_by(show.routes.size, route => gaps(show.routes[route].span(), lit[route]))
}

const pages_at_once = 16

// Passes the control frames file to `write`, a piece at a time.
pub fn Rig.perform<E>(self, write: nonblocking fn([u8]) fails E) -> Performance fails E {
  // The show begins and ends with a frame in which every shutter is closed.
  (first, last) = (@show.span().first - 1, @show.span().last + 1)
  length = @page_size.ceil_div(@show.lamps.size)
  spans = List.filled_by((last - first) / length + 1, page => {
    Span { first: first + page * length, last: min(first + (page + 1) * length - 1, last) }
  })

  var recorder = Recorder {
    writer: Writer(Header {
      rate: @show.rate,
      first,
      last,
      lamps: @show.lamps.map(lamp => lamp.name),
    }),
    states: @expected_states(first).map(state => State { ..state, history: History() }),
    traces: List.filled(@show.lamps.size, Trace { stances: proof_only([]) }),
  }

  // Each group of pages is written while the next is run.
  var ready = List<Take>()
  for group in spans.chunks(pages_at_once) {
    (_, ready) = parallel.both_complete(
      () => recorder.add(self, replace(edit ready, []), write),
      () => parallel.map(group, span => @run_page(span, @expected_states(span.first))),
    )
  }

  recorder.add(self, ready, write)
  Recorder { writer, traces, .. } = take recorder
  writer.finish(write)
  spells = spells_of(traces)
  var samples = List<List<Sample>>()
  for trace in take traces { samples.push(trace.samples) }
  Performance { samples, gaps: gaps_by_route(@show, spells), spells }
}
