// What a committee asks for: its lamps, the areas to leave dark, and the routes to follow.
// Lengths are in millimetres and angles in hundredths of a degree. x runs east and y north.
import ./angles { Offset, batch_size, degree, full_turn, max_offset }
import ./clock { Rate }
import ./patches { Patches }

// Any two points are within `angles.max_offset` of each other along each axis.
pub type Coordinate = Int where -1_000_000 <= it <= 1_000_000
pub type Height = Int where 0 <= it <= 200_000
pub type Angle = Int where -2 * full_turn <= it <= 2 * full_turn

// Hundredths of a degree, in a second for a Speed and in a frame for a Step.
pub type Speed = Int where degree <= it <= 1000 * degree
pub type Step = Int where 1 <= it <= 1000 * degree

pub data Point { x: Coordinate, y: Coordinate }

// One motor, with its end stops and the most that it turns in a frame.
pub data Axis { low: Angle, high: Angle, step: Step } where low < high

pub data Lamp {
  name: Text,
  at: Point,
  height: Height,
  facing: Angle,  // The bearing at which its pan is 0.
  pan: Axis,
  tilt: Axis,
  beam: Angle,  // The full width of its cone.
  reach: Int?,  // The farthest that it usefully throws.
}

// All that's within the convex hull of the corners, from the ground up to the height.
pub data Area { name: Text, height: Height, corners: List<Point> }

fn turns_left(a: Point, b: Point, c: Point) -> Bool {
  (b.x - a.x) * (c.y - a.y) > (b.y - a.y) * (c.x - a.x)
}

// One side of the hull of some points that are in order, from the first to just before the last.
fn side_of_hull(points: [Point]) -> List<Point> {
  var side = List<Point>()
  for point in points {
    while side.last_items(2) is [a, b] and not turns_left(a, b, point) { _ = side.pop() }
    side.push(point)
  }

  _ = side.pop()
  side
}

// The corners of its convex hull, anticlockwise.
pub fn Area.outline(self) -> List<Point> {
  eastward = @corners.sorted_by(corner => (corner.x, corner.y))
  side_of_hull(eastward) + side_of_hull(eastward.reversed())
}

pub data Waypoint { tick: Int, at: Point }

// A performer or a float, which is aimed at `height` above the ground. The waypoints' ticks rise.
pub data Route { name: Text, height: Height, waypoints: List<Waypoint> } where waypoints.size >= 2

pub data Show {
  rate: Rate,
  lamps: List<Lamp>,
  areas: List<Area>,
  routes: List<Route>,
  patches: Patches = Patches(),
}

// The ticks from `first` to `last`, both included, and all the time between them.
pub data Span { first: Int, last: Int }

pub fn Span.length(self) -> Int { @last - @first }

pub fn Span.has(self, tick: Int) -> Bool { @first <= tick <= @last }

// Its length isn't positive if the two have no time in common.
pub fn Span.shared_with(self, other: Span) -> Span {
  Span { first: max(@first, other.first), last: min(@last, other.last) }
}

// The shortest span that holds both.
pub fn Span.joined_with(self, other: Span) -> Span {
  Span { first: min(@first, other.first), last: max(@last, other.last) }
}

pub fn step_for(speed: Speed, rate: Rate) -> Step {
  // A second of full steps never beats the motor's speed, and a larger step would.
  claim result * rate <= speed < (result + 1) * rate

  speed / rate
}

pub fn Route.span(self) -> Span {
  Span { first: @waypoints[0].tick, last: @waypoints[@waypoints.size - 1].tick }
}

// Walkers go in a straight line, at a steady pace, from each waypoint to the next.
pub fn Route.position_on(self, leg: Size, tick: Int) -> Point {
  (from, to) = (@waypoints[leg], @waypoints[leg + 1])
  (done, whole) = (tick - from.tick, to.tick - from.tick)
  Point {
    x: from.at.x + (to.at.x - from.at.x) * done / whole,
    y: from.at.y + (to.at.y - from.at.y) * done / whole,
  }
}

// The first leg that has the tick. A leg has the position of the waypoint that it starts from.
pub fn Route.leg_at(self, tick: Int) -> Size {
  require @span().has(tick)

  max(@waypoints.partition_point(waypoint => waypoint.tick < tick), 1) - 1
}

pub fn Route.position(self, tick: Int) -> Point { @position_on(@leg_at(tick), tick) }

// A route's leg at every 2^shift ticks, which mostly saves a search.
pub type LegIndex { first: Int, shift: Int, legs: List<u32> }

pub fn LegIndex.new(route: Route) -> LegIndex {
  span = route.span()
  shift = u64(span.length() / route.waypoints.size / 2).bit_width()
  legs =
    List.filled_by((span.length() >> shift) + 1, i => u32(route.leg_at(span.first + (i << shift))))
  LegIndex { first: span.first, shift, legs }
}

pub inline fn LegIndex.find(self, route: Route, tick: Int) -> Size {
  near = Int(@legs[(tick - @first) >> @shift])
  leg = near + Int(route.waypoints[near + 1].tick < tick)
  if tick <= route.waypoints[leg + 1].tick { leg } else { route.leg_at(tick) }
}

// Where a walker is from a lamp, at each tick of a batch.
pub data Offsets { east: [Offset; batch_size], north: [Offset; batch_size] }

// Gives the same places as `position`. Lanes after the route's end mean nothing. `leg` is the
// position of any waypoint but the last that isn't after the tick `first`.
pub inline fn Route.offsets(self, origin: Point, leg: Size, first: Int) -> Offsets {
  var east: [Offset; batch_size] = [0; batch_size], north: [Offset; batch_size] = [0; batch_size]
  for next in leg + 1..@waypoints.size {
    (from, to) = (@waypoints[next - 1], @waypoints[next])
    (done, whole) = (first - from.tick, to.tick - from.tick)
    pace_out(edit east, from.at.x - origin.x, to.at.x - from.at.x, done, whole)
    pace_out(edit north, from.at.y - origin.y, to.at.y - from.at.y, done, whole)
    if to.tick >= first + batch_size - 1 { break }
  }

  Offsets { east, north }
}

// Sets the lanes that have begun a leg to `start + length * done / whole`. Half a unit is added to
// the dividend, which keeps the quotient 2^-26 from a whole number, and its error is under 2^-29.
inline fn pace_out(
  edit offsets: [Offset; batch_size],
  start: Int,
  length: Int,
  done: Int,
  whole: Int,
) {
  inverse = 1.0 / F64(whole)
  (pace, nudge) = (F64(length) * inverse, F64(length.sign()) * 0.5 * inverse)
  var placed: [Offset; batch_size] = [0; batch_size]
  for k in 0..batch_size {
    walked = (F64(done) + F64(k)).mul_add(pace, nudge).trunc()
    placed[k] = i32((F64(start) + walked).to_int_clamped(-max_offset, max_offset))
  }

  first_lane = i32(-done)
  for k in 0..batch_size {
    offsets[k] = if i32(k) >= first_lane { placed[k] } else { offsets[k] }
  }
}

// From the first waypoint of any route to the last.
pub fn Show.span(self) -> Span {
  var whole = @routes[0].span()
  for route in @routes { whole = whole.joined_with(route.span()) }
  whole
}

// The show begins and ends with a frame in which every shutter is closed.
pub fn Show.frames(self) -> Span {
  span = @span()
  Span { first: span.first - 1, last: span.last + 1 }
}
