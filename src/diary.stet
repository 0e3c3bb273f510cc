// What each lamp has been booked for, and what it still has time to do.
import parallel
import ./aiming { Pair, Spot, aim_pairs }
import ./poses { Pose, anchored, longest_travel, shutter_frames, travel }
import ./runs { Runs, shortest_run }
import ./show { Lamp, Show, Span }
import ./timing { Move, time_moves }

// Where a lamp is as a stint starts or ends. Stints are copied often, so their fields are narrow.
pub data End { tick: i32, pan: i32, tilt: i32 }

pub fn End.new(tick: Int, pose: Pose) -> End {
  End { tick: i32(tick), pan: i32(pose.pan), tilt: i32(pose.tilt) }
}

pub fn End.pose(self) -> Pose { Pose { pan: @pan, tilt: @tilt } }

// A stretch of a run for which its lamp is lit. `run` is a position in the route's runs.
pub data Stint { lamp: u32, route: u32, run: u32, first: End, last: End }

pub fn Stint.span(self) -> Span { Span { first: @first.tick, last: @last.tick } }

// A stretch of a run that its lamp is free for, with time to get there and to get away.
pub data Opening { run: u32, first: i32, last: i32 }

pub fn Opening.new(run: Size, span: Span) -> Opening {
  Opening { run: u32(run), first: i32(span.first), last: i32(span.last) }
}

pub fn Opening.span(self) -> Span { Span { first: @first, last: @last } }

// Makes a stint of the whole of each opening.
pub simd fn stints_of(show: Show, runs: Runs, openings: [Opening]) -> List<Stint> {
  route = show.routes[runs.route]
  var stints = List<Stint>()
  stints.reserve(openings.size)
  aim_pairs(
    show.lamps,
    route,
    openings,
    opening => Pair {
      lamp: runs.all[opening.run].lamp,
      from: Spot(route, runs.legs.find(route, opening.first), opening.first),
      to: Spot(route, runs.legs.find(route, opening.last), opening.last),
    },
    (opening, from, to) => {
      (run, span, lamp) = (opening.run, opening.span(), runs.all[opening.run].lamp)
      first = anchored(show.lamps[lamp], runs.anchor(run, span.first), from)
      last = anchored(show.lamps[lamp], runs.anchor(run, span.last), to)
      stints.push(Stint {
        lamp,
        route: u32(runs.route),
        run: u32(run),
        first: End(span.first, first),
        last: End(span.last, last),
      })
    },
  )

  stints
}

// Each lamp's stints, in order of time.
pub type Diary {
  pub readonly by_lamp: List<List<Stint>>,
  pub readonly rests: List<Int>,  // For each lamp, the dark frames after which it can be anywhere.
}

pub fn Diary.new(show: Show) -> Diary {
  Diary { by_lamp: show.lamps.map(_ => List<Stint>()), rests: show.lamps.map(longest_travel) }
}

pub fn Diary.longest_rest(self) -> Int { @rests.max() else panic("a show has a lamp") }

// The lamp's stints that have time in common with the span.
pub fn Diary.during(self, lamp: Size, span: Span) -> [Stint] {
  stints = @by_lamp[lamp]
  stints[
    stints.partition_point(stint => stint.span().last <= span.first)..@after(lamp, span.last - 1)
  ]
}

// The stints of a route that touch some span, and the span widened to hold them.
pub data Passage { route: Size, span: Span, stints: List<Stint> = [] }

fn Passage.add(edit self, stint: Stint) {
  @span = @span.joined_with(stint.span())
  @stints.push(stint)
}

pub fn Passage.has(self, stint: Stint) -> Bool {
  stint.route == @route and stint.span().shared_with(@span).length() > 0
}

pub fn Passage.unlit(self) -> Int { @span.length() - @stints.sum(stint => stint.span().length()) }

// Returns the passage of each of the routes. Gathering them together saves looking twice.
pub inline fn Diary.passages<n>(self, routes: [Size; n], around: Span) -> [Passage; n] {
  var passages = [Passage { route: 0, span: around }; n]
  for index, route in routes { passages[index].route = route }
  for lamp in 0..@by_lamp.size {
    for stint in @during(lamp, around) {
      for edit passage in passages {
        if stint.route == passage.route { passage.add(stint) }
      }
    }
  }

  passages
}

// Copies the stints that could affect the openings in a span, and that pass a test.
pub inline fn Diary.excerpt(self, span: Span, keep: fn(Stint) -> Bool) -> Diary {
  by_lamp = List.filled_by(@by_lamp.size, lamp => {
    var stints =
      copy @during(lamp, Span { first: span.first - @rests[lamp], last: span.last + @rests[lamp] })
    stints.retain(keep)
    stints
  })

  Diary { by_lamp, rests: @rests }
}

// The position of the lamp's first stint that starts after this tick.
fn Diary.after(self, lamp: Size, tick: Int) -> Size {
  @by_lamp[lamp].partition_point(stint => stint.span().first <= tick)
}

pub fn Diary.book(edit self, stints: [Stint]) {
  for stint in stints {
    @by_lamp[stint.lamp].insert(@after(stint.lamp, stint.span().first), stint)
  }
}

pub fn Diary.cancel(edit self, stints: [Stint]) {
  for stint in stints {
    booked = @by_lamp[stint.lamp].remove(@after(stint.lamp, stint.span().first) - 1)
    if booked != stint { panic("only a stint that was booked is canceled") }
  }
}

// Whether a lamp could light anything between two stints. That would stop it twice more for its
// shutter, and its motors are no faster while it's lit.
inline fn has_room(lamp: Lamp, before: Stint, after: Stint) -> Bool {
  frames = after.span().first - before.span().last - 2 * shutter_frames
  ((after.first.pose().pan - before.last.pose().pan).abs() <= frames * lamp.pan.step)
    & ((after.first.pose().tilt - before.last.pose().tilt).abs() <= frames * lamp.tilt.step)
}

// The time that a lamp may have free before its stint at position `next`.
data Break { next: Size, span: Span }

inline fn Diary.find_breaks(self, show: Show, lamp: Size, within: Span, edit breaks: List<Break>) {
  stints = @by_lamp[lamp]
  breaks.clear()
  for next in @after(lamp, within.first)..=stints.size {
    var span = within
    if next > 0 {
      span.first = max(span.first, stints[next - 1].span().last + shutter_frames)
    }

    if span.first >= within.last { return }
    if next < stints.size {
      span.last = min(span.last, stints[next].span().first - shutter_frames)
    }

    is_full =
      0 < next < stints.size and not has_room(show.lamps[lamp], stints[next - 1], stints[next])
    if (span.length() >= shortest_run(show)) & (not is_full) { breaks.push(Break { next, span }) }
  }
}

// Visits each stretch of a run that's in a break of its lamp, with the position of the stint after
// it.
inline fn Diary.each_candidate(
  self,
  show: Show,
  runs: Runs,
  lamp: Size,
  breaks: [Break],
  visit: fn(Opening, Size),
) {
  shelf = runs.by_lamp[lamp]
  (first, last) = (breaks[0].span.first, breaks[breaks.size - 1].span.last)
  over = runs.all[shelf.start..shelf.end].partition_point(run => run.last <= first)
  var begun = 0
  for run in Int(shelf.start) + over..shelf.end {
    whole = runs.all[run].span()
    if whole.last - Int(shelf.longest) >= last { break }
    while breaks.get(begun) is some(free) and free.span.first < whole.last { begun += 1 }
    for free in reverse breaks[..begun] {
      if free.span.last <= whole.first { break }
      span = whole.shared_with(free.span)
      if span.length() >= shortest_run(show) { visit(Opening(run, span), free.next) }
    }
  }
}

// A quick lower bound on the unlit ticks of any relay. It cuts the span into fewer than 64 cells,
// and counts those that no opening could touch.
pub fn Diary.surely_unlit(self, show: Show, runs: Runs, within: Span) -> Int {
  shift = u64(within.length() / 63).bit_width()
  var untouched = (u64(1) << (within.length() >> shift)) - 1, breaks = List<Break>()
  for lamp in 0..show.lamps.size {
    @find_breaks(show, lamp, within, edit breaks)
    if breaks.is_empty() { continue }
    @each_candidate(show, runs, lamp, breaks, (opening, _) => {
      (first, last) = (
        (opening.span().first - within.first) >> shift,
        (opening.span().last - within.first) >> shift,
      )
      untouched &= ~((u64(2) << last) - (u64(1) << first))
    })
  }

  untouched.count_ones() << shift
}

// Returns the openings of the lamps in `from..to`, in order of their runs.
fn Diary.openings_of(
  self,
  show: Show,
  runs: Runs,
  within: Span,
  from: Size,
  to: Size,
) -> List<Opening> {
  // Each move shortens the opening whose position is its owner.
  var found = List<Opening>(), moves = List<Move>(), owners = List<Size>(), breaks = List<Break>()
  found.reserve(128)
  moves.reserve(128)
  owners.reserve(128)
  for lamp in from..to {
    @find_breaks(show, lamp, within, edit breaks)
    if breaks.is_empty() { continue }
    (stints, rest) = (@by_lamp[lamp][..], @rests[lamp])
    @each_candidate(show, runs, lamp, breaks, (opening, next) => {
      (run, span) = (opening.run, opening.span())
      if stints.get(next - 1) is some(before) and before.span().last + rest > span.first {
        moves.push(Move.joining(run, span, before.span().last, before.last.pose(), rest))
        owners.push(found.size)
      }

      if stints.get(next) is some(after) and span.last + rest > after.span().first {
        moves.push(Move.leaving(run, span, after.span().first, after.first.pose(), rest))
        owners.push(found.size)
      }

      found.push(opening)
    })
  }

  time_moves(show, runs, edit moves)
  for index, move in moves {
    edit opening = found[owners[index]]
    tick = i32(move.tick_on_run())
    if move.is_joining() { opening.first = tick } else { opening.last = tick }
  }

  found.retain(opening => opening.span().length() >= shortest_run(show))
  found
}

// A span with fewer runs than this isn't worth sharing among the cores.
const many_runs = 1000

// Returns the openings in a span, in order of their starts and then of their runs.
pub fn Diary.openings(self, show: Show, runs: Runs, within: Span) -> List<Opening> {
  is_long = runs.all.size * within.length() > many_runs * show.routes[runs.route].span().length()
  var found = if is_long {
    parallel
      .filled_by(show.lamps.size, lamp => @openings_of(show, runs, within, lamp, lamp + 1))
      .flatten()
  } else {
    @openings_of(show, runs, within, 0, show.lamps.size)
  }

  found.sort_by_int(opening => opening.span().first)
  found
}
