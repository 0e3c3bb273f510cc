// Finds the runs of a route: the stretches for which one lamp, in one of its turns, could follow it
// with an open shutter. A run ends at an end stop, a protected area, the edge of the lamp's reach,
// or a move that's too fast. The planner then only has to choose among runs.
import parallel
import ./aiming { aim_on }
import ./darkness { Darkness }
import ./poses { Pose, anchored, distance_squared }
import ./show { LegIndex, Point, Show, Span }
import ./survey { Stretches, legs_of }
import ./tracker { Mark, each_run }

// An evening has over a hundred thousand of these, so the fields are narrow.
pub data Run {
  lamp: u32,
  first: i32,
  last: i32,
  throw: i32,      // A typical distance from the lamp to the performer.
  anchor: i32,     // Until its first mark.
  marks_end: u32,  // Its marks follow those of the run before, up to this position.
}

pub fn Run.span(self) -> Span { Span { first: @first, last: @last } }

// The positions of one lamp's runs, and the length of the longest.
pub data Shelf { start: u32, end: u32, longest: i32 }

// A route's runs, in order of their lamps and then of their ends.
pub type Runs {
  pub readonly route: Size,
  pub readonly legs: LegIndex,
  pub readonly all: List<Run> = [],
  pub readonly by_lamp: List<Shelf> = [],
  marks: List<Mark> = [],
}

pub inline fn Runs.marks_of(self, index: Size) -> [Mark] {
  @marks[(@all.get(index - 1)?.marks_end else 0)..@all[index].marks_end]
}

pub inline fn Runs.anchor(self, index: Size, tick: Int) -> Int {
  require @all[index].span().has(tick)

  marks = @marks_of(index)
  marks.get(marks.partition_point(mark => mark.tick <= tick) - 1)?.anchor else @all[index].anchor
}

fn Runs.position(self, show: Show, tick: Int) -> Point {
  route = show.routes[@route]
  route.position_on(@legs.find(route, tick), tick)
}

pub fn Runs.pose(self, show: Show, index: Size, tick: Int) -> Pose {
  (lamp, route) = (show.lamps[@all[index].lamp], show.routes[@route])
  anchored(lamp, @anchor(index, tick), aim_on(lamp, route, @legs.find(route, tick), tick))
}

// Anything shorter than half a second would only be a flash.
pub fn shortest_run(show: Show) -> Int { show.rate.ceil_div(2) }

fn Runs.typical_throw(self, show: Show, lamp: Size, span: Span) -> Int {
  height = show.routes[@route].height
  ticks = [span.first, (span.first + span.last) / 2, span.last]
  ticks.sum(tick => distance_squared(show.lamps[lamp], @position(show, tick), height).isqrt()) / 3
}

fn Runs.find(
  self,
  show: Show,
  darkness: Darkness,
  legs: [Stretches],
  lamp: Size,
) -> (List<Run>, List<Mark>) {
  var found = List<Run>(), marks = List<Mark>()
  each_run(show.lamps[lamp], darkness, show.routes[@route], legs, (run, last) => {
    span = Span { first: run.start.tick, last }
    if span.length() < shortest_run(show) { return }

    // A lamp's turns mostly start and end together.
    throw = if found.last() is some(twin) and twin.span() == span {
      twin.throw
    } else {
      i32(@typical_throw(show, lamp, span))
    }

    marks.extend(run.marks)
    found.push(Run {
      lamp: u32(lamp),
      first: run.start.tick,
      last: i32(last),
      throw,
      anchor: run.start.anchor,
      marks_end: u32(marks.size),
    })
  })

  (found, marks)
}

fn Runs.add_lamp(edit self, runs: [Run], marks: [Mark]) {
  var longest = i32(0)
  for run in runs {
    longest = max(longest, run.last - run.first)
    @all.push(Run { ..run, marks_end: run.marks_end + u32(@marks.size) })
  }

  @marks.extend(marks)
  @by_lamp.push(Shelf { start: u32(@all.size - runs.size), end: u32(@all.size), longest })
}

// Returns the runs of up to `count` routes, from `first` on. `darkness` has an item for each lamp.
pub fn find_runs(
  show: Show,
  darkness: [Darkness],
  first: Size = 0,
  count: Int = Int.max_value(),
) -> List<Runs> {
  parallel.filled_by(min(count, show.routes.size - first), index => {
    route = first + index
    var runs = Runs { route, legs: LegIndex(show.routes[route]) }
    legs = legs_of(show.routes[route])
    by_lamp =
      parallel.filled_by(show.lamps.size, lamp => runs.find(show, darkness[lamp], legs, lamp))
    runs.all.reserve_exact(by_lamp.sum(found => found.0.size))
    runs.marks.reserve_exact(by_lamp.sum(found => found.1.size))
    runs.by_lamp.reserve_exact(by_lamp.size)
    for (found, marks) in by_lamp { runs.add_lamp(found, marks) }
    runs
  })
}
