// What each lamp has been booked for, and what it still has time to do.
import ./poses { Pose, longest_travel, travel }
import ./runs { Run, shortest_run }
import ./show { Show, Span }

// A part of a run for which its lamp is lit. `run` is a position in the route's runs.
pub data Stint { lamp: Size, route: Size, run: Size, span: Span, first: Pose, last: Pose }

pub fn stint_of(show: Show, runs: [Run], index: Size, span: Span) -> Stint {
  run = runs[index]
  (first, last) = (run.pose(show, span.first), run.pose(show, span.last))
  Stint { lamp: run.lamp, route: run.route, run: index, span, first, last }
}

// Returns the first number in low..high that passes, or high. None after it may fail.
inline fn first_passing(low: Int, high: Int, passes: fn(Int) -> Bool) -> Int {
  var from = low, to = high
  while from < to {
    middle = from + (to - from) / 2
    if passes(middle) { to = middle } else { from = middle + 1 }
  }

  from
}

// Along a run the pose moves by at most a step in each frame. So a lamp that can join a run at one
// tick can join it at any later one, and likewise for leaving it earlier. That allows a search by
// halves, and means that any part of an opening is free too.

// Returns the first tick of `within` at which a lamp can be lit on the run, if it was last lit at
// this tick and pose. It's past the end of `within` if there's none.
pub fn earliest_start(show: Show, run: Run, within: Span, left_at: Int, left: Pose) -> Int {
  lamp = show.lamps[run.lamp]
  surely = max(within.first, left_at + longest_travel(lamp))
  first_passing(max(within.first, left_at), min(surely, within.last + 1), tick => {
    tick - left_at >= travel(lamp, left, run.pose(show, tick))
  })
}

// Returns the last tick of `within` at which a lamp can leave the run and be in time for `next`.
// It's before the start of `within` if there's none.
pub fn latest_end(show: Show, run: Run, within: Span, next: Stint) -> Int {
  lamp = show.lamps[run.lamp]
  surely = min(within.last, next.span.first - longest_travel(lamp))
  too_late = first_passing(
    max(within.first, surely + 1),
    min(within.last, next.span.first) + 1,
    tick => {
      next.span.first - tick < travel(lamp, run.pose(show, tick), next.first)
    },
  )

  min(too_late - 1, within.last)
}

// A part of a run that its lamp is free for, with time to get there and to get away.
pub data Opening { run: Size, span: Span }

// Each lamp's stints, in order of time.
pub type Diary { pub readonly by_lamp: List<List<Stint>> }

pub fn Diary.new(show: Show) -> Diary { Diary { by_lamp: show.lamps.map(_ => List<Stint>()) } }

// The position of the lamp's first stint that starts after this tick.
fn Diary.after(self, lamp: Size, tick: Int) -> Size {
  @by_lamp[lamp].partition_point(stint => stint.span.first <= tick)
}

pub fn Diary.next_after(self, stint: Stint) -> Stint? {
  @by_lamp[stint.lamp].get(@after(stint.lamp, stint.span.first))
}

pub fn Diary.book(edit self, stints: [Stint]) {
  for stint in stints {
    @by_lamp[stint.lamp].insert(@after(stint.lamp, stint.span.first), stint)
  }
}

pub fn Diary.cancel(edit self, stints: [Stint]) {
  for stint in stints {
    booked = @by_lamp[stint.lamp].remove(@after(stint.lamp, stint.span.first) - 1)
    if booked != stint { panic("only a stint that was booked is canceled") }
  }
}

// Returns the openings in a span, in order of their starts.
pub fn Diary.openings(self, show: Show, runs: [Run], within: Span) -> List<Opening> {
  var found = List<Opening>()
  for index, run in runs {
    wanted = run.span.shared_with(within)
    if wanted.length() <= 0 { continue }
    stints = @by_lamp[run.lamp]

    // Try the free time before each of these stints.
    for next in @after(run.lamp, wanted.first)..=@after(run.lamp, wanted.last) {
      var span = wanted
      if stints.get(next - 1) is some(before) {
        span.first = earliest_start(show, run, span, before.span.last, before.last)
      }

      if stints.get(next) is some(after) { span.last = latest_end(show, run, span, after) }
      if span.length() >= shortest_run(show) { found.push(Opening { run: index, span }) }
    }
  }

  found.sort_by_int(opening => opening.span.first)
  found
}
