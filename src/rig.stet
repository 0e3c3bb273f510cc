// Runs the walkers, motors and shutters together, and records what happened. All that the program
// writes comes from this record, and not from the plan.
//
// The pages of frames are run side by side, each from the state that the plan expects. A page is
// run again if the one before it really ended in another state.
part proofs/rig

import parallel
import ./coding { are_tracks_for, code_at, code_in, codes_of, file_of, history_before, track_of }
import ./darkness { Darkness }
import ./frames { Header, History, Setting }
import ./head { Stance, is_safe, is_safe_run }
import ./operator { Operator, Sample, State, Trace, expected_state, is_joined, is_track_of }
import ./pages { Packed, Page, Writer }
import ./plan { Schedule }
import ./poses { Pose }
import ./show { Lamp, Show, Span }
import ./cues { Cue, Switch, are_gaps_of, are_cues_of, are_switches_of }
import ./cues { gaps_by_route, cues_of, switches_join }

pub data Performance {
  samples: List<List<Sample>>,  // For each lamp, at each watched tick and change of its shutter.
  cues: List<Cue>,              // In order of their starts.
  gaps: List<List<Span>>,       // For each route.
  // For each lamp, where it starts from and then what it did in each frame.
  stances: ProofOnly<List<List<Stance>>>,
  tracks: ProofOnly<List<List<Setting>>>,  // The same, as they were coded.
  file: ProofOnly<List<u8>>,               // All that was passed to `write`.
}

// A page that has been run. The lists have an item for each lamp.
data Take {
  span: Span,
  entry: List<State>,
  exit: List<State>,
  traces: List<Trace>,
  codes: Packed,
  tracks: ProofOnly<List<List<Setting>>>,
}

pub const usual_page_size = 100_000

pub data Rig {
  show: read Show,
  darkness: [Darkness],  // For each lamp.
  schedule: read Schedule,
  watched: [Int],                    // The ticks to keep samples of, in order.
  page_size: Int = usual_page_size,  // In settings.
}

pub fn Rig.header(self) -> Header {
  Span { first, last } = @show.frames()
  Header { rate: @show.rate, first, last, lamps: @show.lamps.map(lamp => lamp.name) }
}

fn Rig.run_page(self, span: Span, states: [State]) -> Take {
  require states.size == @show.lamps.size, @darkness.size == @show.lamps.size, span.length() >= 0
  claim result.span == span and @has_run(result)
  claim every lamp, state in states {
    if can_start(@show.lamps[lamp], @darkness[lamp], state) { result.entry[lamp] == state }
  }

  watched = @watched[@watched.partition_point(tick => tick < span.first)..]
  var page = Page(states.map(state => state.history), span.length() + 1)
  var entry = List<State>(), exit = List<State>(), traces = List<Trace>()
  for lamp, state in states {
    invariant entry.size == lamp and exit.size == lamp and traces.size == lamp
    invariant page.frames == span.length() + 1 and page.tracks.size == states.size
    invariant every i in lamp..states.size {
      page.tracks[i].size == 2 and page.lamps[i] == states[i].history
    }

    invariant every i in 0..lamp {
      is_record(@show.lamps[i], @darkness[i], span, entry[i], exit[i], traces[i], page.tracks[i])
        and if can_start(@show.lamps[i], @darkness[i], states[i]) { entry[i] == states[i] }
    }

    var operator = Operator(@show, @darkness, lamp, state, span, watched)
    entry.push(operator.state(page))
    operator.run(@show, @schedule.by_lamp[lamp], edit page)
    exit.push(operator.state(page))
    traces.push(operator.trace)
  }

  Take { span, entry, exit, traces, tracks: proof_only(page.tracks), codes: page.pack() }
}

fn Rig.expected_states(self, tick: Int) -> List<State> {
  claim result.size == @show.lamps.size

  List.filled_by(@show.lamps.size, lamp => expected_state(@show, @schedule, lamp, tick))
}

// Joins the pages in order. The lists have an item for each lamp.
type Recorder {
  writer: Writer,
  span: Span,  // The frames so far.
  states: List<State>,
  traces: List<Trace>,
  tracks: ProofOnly<List<List<Setting>>>,
}

// Every lamp starts closed, at the pose that the plan expects.
fn Recorder.new(rig: Rig, header: Header) -> Recorder {
  require rig.darkness.size == rig.show.lamps.size
  claim result.writer.header == header
  claim result.has_recorded(rig)
    and result.span == Span { first: header.first, last: header.first - 1 }

  states = rig.expected_states(header.first)
    .map(state => State { pose: state.pose, subject: none, history: History() })
  Recorder {
    writer: Writer(header),
    span: Span { first: header.first, last: header.first - 1 },
    traces: states.map(state => Trace(state.stance())),
    tracks: proof_only(states.map(state => track_of(state.history))),
    states,
  }
}

fn Recorder.add<E>(edit self, rig: Rig, take page: Take, write: nonblocking fn([u8]) fails E)
    fails E {
  proved require @has_recorded(rig), rig.has_run(page), page.span.first == @span.last + 1
  claim if succeeds { @writer.header == old @writer.header }
  claim if succeeds {
    @has_recorded(rig) and @span == Span { ..old @span, last: (old page).span.last }
  }

  if page.entry != @states { page = rig.run_page(page.span, @states) }

  // Each lamp starts the page as it ended the one before.
  prove page.entry == @states

  @writer.add(page.codes, write)
  for lamp, edit trace in @traces {
    invariant every i in 0..lamp { is_joined(@traces[i], (old @traces)[i], page.traces[i]) }
    invariant every i in lamp..@traces.size { identical(@traces[i], (old @traces)[i]) }

    trace.append(page.traces[lamp])
  }

  proof codes_join(@tracks, @span.length() + 1, page.tracks, page.span.length() + 1)
  @tracks = proof_only(joined_tracks(@tracks, page.tracks))
  @states = copy page.exit
  @span.last = page.span.last
  prove every i in 0..@traces.size {
    is_record(
      rig.show.lamps[i],
      rig.darkness[i],
      @span,
      start_of(@traces[i]),
      @states[i],
      @traces[i],
      @tracks[i],
    )
  } by {
    records_join(
      rig.show.lamps[i],
      rig.darkness[i],
      old @span,
      page.span,
      start_of((old @traces)[i]),
      page.entry[i],
      @states[i],
      (old @traces)[i],
      page.traces[i],
      @traces[i],
      (old @tracks)[i],
      page.tracks[i],
    )
  }
}

fn Recorder.add_all<E>(
  edit self,
  rig: Rig,
  take pages: List<Take>,
  write: nonblocking fn([u8]) fails E,
) fails E {
  proved require @has_recorded(rig), rig.has_run_in_turn(pages, @span.last)
  claim if succeeds { @writer.header == old @writer.header }
  claim if succeeds {
    @has_recorded(rig) and @span == Span { ..old @span, last: end_of(old pages, old @span.last) }
  }

  for done, page in take pages {
    invariant @writer.header == old @writer.header
    invariant @has_recorded(rig)
      and @span == Span { ..old @span, last: end_of((old pages)[..done], old @span.last) }

    @add(rig, page, write)
  }
}

const pages_at_once = 16

// Runs the next few pages after the tick `done`, side by side.
fn Rig.run_ahead(self, done: Int, last: Int) -> List<Take> {
  require done < last, @page_size > 0
  claim @has_run_in_turn(result, done) and done < end_of(result, done) <= last

  length = @page_size.ceil_div(@show.lamps.size)
  var spans = List<Span>(), first = done + 1
  while first <= last and spans.size < pages_at_once {
    invariant first == (spans.last()?.last else done) + 1 and first <= last + 1
    invariant every i, span in spans {
      done < span.first <= span.last and span.first == (spans.get(i - 1)?.last else done) + 1
    }

    spans.push(Span { first, last: min(first + length - 1, last) })
    first = min(first + length, last + 1)
  }

  parallel.map(spans, span => @run_page(span, @expected_states(span.first)))
}

// Passes the control frames file to `write`, a piece at a time.
pub fn Rig.perform<E>(self, write: nonblocking fn([u8]) fails E) -> Performance fails E {
  // Every lamp keeps every rule in every frame, and those are the frames that are coded.
  claim if succeeds {
    result.stances.size == @show.lamps.size
      and result.tracks.size == @show.lamps.size
      and @darkness.size == @show.lamps.size
      and every lamp, stances in result.stances {
        stances.size == @show.span().length() + 4
          and stances[0].subject is none
          and is_safe_run(@show.lamps[lamp], @darkness[lamp], stances)
          and is_track_of(result.tracks[lamp], stances)
      }
  }

  // The file is the one that the format gives for those frames.
  claim if succeeds {
    are_tracks_for(@header(), result.tracks) and result.file == file_of(@header(), result.tracks)
  }

  // The cues are just when the lamps were lit, and the gaps are just when a route wasn't.
  claim if succeeds {
    are_cues_of(result.cues, result.stances, @show.span().first - 1)
      and are_gaps_of(result.gaps, @show.routes, result.stances, @show.span().first - 1)
  }

  header = @header()
  (first, last) = (header.first, header.last)
  var recorder = Recorder(self, header)

  // Each group of pages is written while the next is run.
  var ready = List<Take>(), done = first - 1
  while done < last {
    invariant recorder.has_recorded(self) and recorder.span.first == first and done <= last
    invariant @has_run_in_turn(ready, recorder.span.last)
      and done == end_of(ready, recorder.span.last)

    (_, ready) = parallel.both_complete(
      () => recorder.add_all(self, replace(edit ready, []), write),
      () => @run_ahead(done, last),
    )
    done = ready[ready.size - 1].span.last
  }

  recorder.add_all(self, ready, write)
  Recorder { writer, traces, tracks, .. } = take recorder
  file = writer.finish(write)
  spec stances = traces.map(trace => trace.stances)
  var samples = List<List<Sample>>(), switches = List<List<Switch>>()
  for lamp, trace in take traces {
    invariant switches.size == lamp
      and every i in 0..lamp { are_switches_of(switches[i], stances[i], first) }

    samples.push(take trace.samples)
    switches.push(take trace.switches)
  }

  cues = cues_of(switches, proof_only(stances), first)
  gaps = gaps_by_route(@show.routes, cues, proof_only(stances), first)
  Performance { samples, cues, gaps, stances: proof_only(stances), tracks, file }
}
