// What's true of a page that has been run, and of all the pages so far.
part of rig

// Whether a head takes up this state as it is.
spec fn can_start(lamp: Lamp, darkness: Darkness, state: State) -> Bool {
  state.subject is none or is_safe(lamp, darkness, state.stance())
}

// Whether a lamp went safely through a span from one state to another, and its track says the same.
spec fn is_record(
  lamp: Lamp,
  darkness: Darkness,
  span: Span,
  entry: State,
  exit: State,
  trace: Trace,
  track: [Setting],
) -> Bool {
  span.length() >= -1
    and trace.stances.size == span.length() + 2
    and trace.stances[0] == entry.stance()
    and trace.stances[span.length() + 1] == exit.stance()
    and can_start(lamp, darkness, exit)
    and is_safe_run(lamp, darkness, trace.stances)
    and is_track_of(track, trace.stances)
    and are_switches_of(trace.switches, trace.stances, span.first)
    and history_before(track, 0) == entry.history
    and history_before(track, track.size - 2) == exit.history
}

spec fn Rig.has_run(self, page: Take) -> Bool {
  count = @show.lamps.size
  page.span.length() >= 0
    and @darkness.size == count
    and page.entry.size == count
    and page.exit.size == count
    and page.traces.size == count
    and page.tracks.size == count
    and page.codes.codes == codes_of(page.tracks, page.span.length() + 1)
    and every i in 0..count {
      is_record(
        @show.lamps[i],
        @darkness[i],
        page.span,
        page.entry[i],
        page.exit[i],
        page.traces[i],
        page.tracks[i],
      )
    }
}

// The last tick of some pages that follow the tick `done`.
spec fn end_of(pages: [Take], done: Int) -> Int { pages.last()?.span.last else done }

spec fn Rig.has_run_in_turn(self, pages: [Take], done: Int) -> Bool {
  every i, page in pages {
    @has_run(page) and page.span.first == end_of(pages[..i], done) + 1
  }
}

// The closed state that a show starts from.
spec fn start_of(trace: Trace) -> State {
  State {
    pose: trace.stances.first()?.pose else Pose { pan: 0, tilt: 0 },
    subject: none,
    history: History(),
  }
}

spec fn Recorder.has_recorded(self, rig: Rig) -> Bool {
  count = rig.show.lamps.size
  rig.darkness.size == count
    and @states.size == count
    and @traces.size == count
    and @tracks.size == count
    and @span.length() >= -1
    and @writer.is_up_to_date()
    and @writer.codes == codes_of(@tracks, @span.length() + 1)
    and every i in 0..count {
      is_record(
        rig.show.lamps[i],
        rig.darkness[i],
        @span,
        start_of(@traces[i]),
        @states[i],
        @traces[i],
        @tracks[i],
      )
    }
}

spec fn joined_tracks(first: [List<Setting>], second: [List<Setting>]) -> [List<Setting>] {
  opaque

  require first.size == second.size, every track in second { track.size >= 2 }
  claim result.size == first.size
    and every i in 0..first.size { result[i] == first[i] + second[i][2..] }

  range_list(0, first.size).map(i => first[i] + second[i][2..])
}

proof fn records_join(
  lamp: Lamp,
  darkness: Darkness,
  done: Span,
  span: Span,
  entry: State,
  middle: State,
  exit: State,
  first: Trace,
  second: Trace,
  whole: Trace,
  track: [Setting],
  more: [Setting],
) {
  require is_record(lamp, darkness, done, entry, middle, first, track)
  require is_record(lamp, darkness, span, middle, exit, second, more)
  require span.first == done.last + 1, is_joined(whole, first, second)
  claim is_record(
    lamp,
    darkness,
    Span { ..done, last: span.last },
    entry,
    exit,
    whole,
    track + more[2..],
  )

  prove every i in first.stances.size - 1..whole.stances.size {
    whole.stances[i] == second.stances[i - first.stances.size + 1]
  }

  switches_join(first.switches, first.stances, done.first, second.switches, second.stances)
  prove is_track_of(track + more[2..], whole.stances)
}

proof fn codes_join(first: [List<Setting>], done: Int, second: [List<Setting>], more: Int) {
  require first.size == second.size, done >= 0, more >= 0
  require every track in first { track.size == done + 2 }
  require every track in second { track.size == more + 2 }
  require every i in 0..first.size {
    history_before(first[i], done) == history_before(second[i], 0)
  }

  claim codes_of(joined_tracks(first, second), done + more)
    == codes_of(first, done) + codes_of(second, more)

  (whole, count) = (joined_tracks(first, second), first.size)
  if count > 0 {
    prove every at in 0..done * count { code_at(whole, at) == code_at(first, at) }
  }
}
