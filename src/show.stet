// What a committee asks for: its lamps, the areas to leave dark, and the routes to follow.
// Lengths are in millimetres and angles in hundredths of a degree. x runs east and y north.
import ./angles { degree, full_turn }
import ./clock { Rate }

// Any two points are within `angles.max_offset` of each other along each axis.
pub type Coordinate = Int where -1_000_000 <= it <= 1_000_000
pub type Height = Int where 0 <= it <= 200_000
pub type Angle = Int where -2 * full_turn <= it <= 2 * full_turn

// Hundredths of a degree, in a second for a Speed and in a frame for a Step.
pub type Speed = Int where degree <= it <= 1000 * degree
pub type Step = Int where 1 <= it <= 1000 * degree

pub data Point { x: Coordinate, y: Coordinate }

// One motor, with its end stops and the most that it turns in a frame.
pub data Axis { low: Angle, high: Angle, step: Step } where low < high

pub data Lamp {
  name: Text,
  at: Point,
  height: Height,
  facing: Angle,  // The bearing at which its pan is 0.
  pan: Axis,
  tilt: Axis,
  beam: Angle,  // The full width of its cone.
  reach: Int?,  // The farthest that it usefully throws.
}

// All that's within the convex hull of the corners, from the ground up to the height.
pub data Area { name: Text, height: Height, corners: List<Point> }

pub data Waypoint { tick: Int, at: Point }

// A performer or a float, which is aimed at `height` above the ground. The waypoints' ticks rise.
pub data Route { name: Text, height: Height, waypoints: List<Waypoint> } where waypoints.size >= 2

pub data Show { rate: Rate, lamps: List<Lamp>, areas: List<Area>, routes: List<Route> }

// The ticks from `first` to `last`, both included, and all the time between them.
pub data Span { first: Int, last: Int }

pub fn Span.length(self) -> Int { @last - @first }

pub fn Span.has(self, tick: Int) -> Bool { @first <= tick <= @last }

// Its length isn't positive if the two have no time in common.
pub fn Span.shared_with(self, other: Span) -> Span {
  Span { first: max(@first, other.first), last: min(@last, other.last) }
}

pub fn step_for(speed: Speed, rate: Rate) -> Step {
  // A second of full steps never beats the motor's speed, and a larger step would.
  claim result * rate <= speed < (result + 1) * rate

  speed / rate
}

pub fn Route.span(self) -> Span {
  Span { first: @waypoints[0].tick, last: @waypoints[@waypoints.size - 1].tick }
}

// Walkers go in a straight line, at a steady pace, from each waypoint to the next.
fn between(from: Waypoint, to: Waypoint, tick: Int) -> Point {
  (done, whole) = (tick - from.tick, to.tick - from.tick)
  Point {
    x: from.at.x + (to.at.x - from.at.x) * done / whole,
    y: from.at.y + (to.at.y - from.at.y) * done / whole,
  }
}

pub fn Route.position(self, tick: Int) -> Point {
  require @span().has(tick)

  next = max(@waypoints.partition_point(waypoint => waypoint.tick < tick), 1)
  between(@waypoints[next - 1], @waypoints[next], tick)
}

// Visits each tick of the route in order, with the position then.
pub inline fn Route.walk(self, visit: fn(Int, Point)) {
  visit(@waypoints[0].tick, @waypoints[0].at)
  for next in 1..@waypoints.size {
    (from, to) = (@waypoints[next - 1], @waypoints[next])
    for tick in from.tick + 1..=to.tick { visit(tick, between(from, to, tick)) }
  }
}

// From the first waypoint of any route to the last.
pub fn Show.span(self) -> Span {
  var whole = @routes[0].span()
  for route in @routes {
    span = route.span()
    whole = Span { first: min(whole.first, span.first), last: max(whole.last, span.last) }
  }

  whole
}

test "a walker keeps a steady pace on each leg" {
  route = Route {
    name: "Ann",
    height: 0,
    waypoints: [
      Waypoint { tick: 10, at: Point { x: 0, y: 0 } },
      Waypoint { tick: 14, at: Point { x: 400, y: -800 } },
      Waypoint { tick: 16, at: Point { x: 400, y: 0 } },
    ],
  }

  expect route.span() == Span { first: 10, last: 16 }
  expect route.position(10) == Point { x: 0, y: 0 }
  expect route.position(11) == Point { x: 100, y: -200 }
  expect route.position(14) == Point { x: 400, y: -800 }
  expect route.position(15) == Point { x: 400, y: -400 }
  expect route.position(16) == Point { x: 400, y: 0 }

  var walked = List<(Int, Point)>()
  route.walk((tick, at) => walked.push((tick, at)))
  expect walked == List.filled_by(7, i => (10 + i, route.position(10 + i)))
}
