// Shows that are drawn from a seed, for the tests that hold for any show.
import random
import ./clock { time_text }
import ./helpers { no_flip, ordinary, show_of }
import ./show { Area, Point, Route, Show, Waypoint }

fn pick(edit rng: random.Rng, choices: [Str]) -> Text { choices[rng.below(choices.size)] }

// Points are on a coarse grid, so that routes often pass straight below a lamp, or stand still.
fn random_point(edit rng: random.Rng) -> Text { "{rng.below(7) * 4 - 12},{rng.below(7) * 4 - 12}" }

// A small and crowded show, with awkward lamps, that lasts under a minute.
pub fn random_show(seed: u64) -> Show {
  var rng = random.new(seed)
  var text = "rate {pick(edit rng, ["1", "4", "10"])}\n"
  for lamp in 0..1 + rng.below(4) {
    text += "lamp L{lamp} at {random_point(edit rng)} height {2 + rng.below(9)} facing {rng.below(24) * 15}"
    text += " pan {pick(edit rng, ["-270..270", "0..360", "-60..100"])} speed {15 + rng.below(150)}"
    text += " tilt {pick(edit rng, ["-110..110", "0..90", "-40..135"])} speed {15 + rng.below(90)}"
    text += " beam {1 + rng.below(12)} {pick(edit rng, ["", "reach 16"])}\n"
  }

  for area in 0..rng.below(3) {
    (x, y) = (rng.below(30) - 15, rng.below(30) - 15)
    text += "dark D{area} height {rng.below(3) * 2} corners {x},{y} {x + 3},{y} {x + 1},{y + 1 + rng.below(3)}\n"
  }

  for route in 0..1 + rng.below(3) {
    text += "route R{route} height {rng.below(3)}\n"
    var second = rng.below(10), at = random_point(edit rng)
    for _ in 0..2 + rng.below(5) {
      text += "{time_text(second, 1)} {at}\n"
      second += 1 + rng.below(8)
      if rng.below(6) > 0 { at = random_point(edit rng) }
    }
  }

  show_of(text)
}

fn any_point(edit rng: random.Rng, size: Int, grid: Int) -> Point {
  Point {
    x: (rng.below(2 * grid + 1) - grid) * size / grid,
    y: (rng.below(2 * grid + 1) - grid) * size / grid,
  }
}

// A show for comparing the fast code with the plain. Its square may be tiny or huge, its lamps have
// extreme limits, and it may have more areas or legs than a vector has lanes.
pub fn odd_show(seed: u64) -> Show {
  var rng = random.new(seed)
  var text =
    "rate {pick(edit rng, ["1", "10", "44"])}\nroute R height 0\n0:00:00 0,0\n0:00:01 0,0\n"
  for lamp in 0..1 + rng.below(5) {
    text += "lamp L{lamp} at 0,0 height {pick(edit rng, ["1", "2", "8", "10", "12"])} facing {rng.below(48) * 15 - 360}"
    text += " pan {pick(edit rng, ["-270..270", "-720..720", "0..360", "-91..91"])} speed {pick(edit rng, ["10", "120", "1000"])}"
    text += " tilt {pick(edit rng, ["-125..125", "-180..180", "-1..70", "20..95"])} speed {pick(edit rng, ["9", "90", "1000"])}"
    text += " beam {pick(edit rng, ["0.01", "3", "6", "40"])} {pick(edit rng, ["", "reach 16", "reach 45"])}\n"
  }

  var show = Show { ..show_of(text), routes: [] }
  (size, grid) = ([30, 3000, 20_000, 40_000, 900_000][rng.below(5)], [2, 1000, 1000][rng.below(3)])
  for edit lamp in show.lamps { lamp.at = any_point(edit rng, size, grid) }
  for area in 0..[0, 1, 4, 18][rng.below(4)] {
    at = any_point(edit rng, size, 1000)
    corners: List<Point> = [
      at,
      Point { ..at, x: at.x + size / 10 },
      Point { ..at, y: at.y + size / 10 },
    ]
    show.areas.push(Area { name: "D{area}", height: rng.below(3) * 2000, corners })
  }

  for route in 0..1 + rng.below(6) {
    var waypoints = List<Waypoint>(), tick = rng.below(300), at = any_point(edit rng, size, grid)
    count = [2, 3, 6, 20][rng.below(4)]
    for _ in 0..count {
      waypoints.push(Waypoint { tick, at })
      tick += 1 + rng.below(1500 / count)
      if rng.below(6) > 0 { at = any_point(edit rng, size, grid) }
    }

    show.routes.push(Route { name: "R{route}", height: rng.below(3) * 1000, waypoints })
  }

  show
}

// A point within `size` metres of another, to the millimetre.
fn fine_point(edit rng: random.Rng, x: Int, y: Int, size: Int) -> Text {
  east = Metres.units((x - size) * 1000 + rng.below(2000 * size))
  "{east},{Metres.units((y - size) * 1000 + rng.below(2000 * size))}"
}

type Metres = Decimal(3)

// A show file with any rate, up to 12 lamps and 8 routes, and up to 20 areas of many shapes, which
// may be higher than the lamps. A corner is often where a lamp is, so that the lamp is on its wall.
pub fn wide_show(seed: u64) -> Show {
  var rng = random.new(seed), places = List<Text>()
  rate = [1 + rng.below(100), 25, 100][rng.below(3)]
  var text = "rate {rate}\n"
  for lamp in 0..1 + rng.below(12) {
    places.push(fine_point(edit rng, 0, 0, 20))
    text += "lamp L{lamp} at {places[lamp]} height {pick(edit rng, ["0", "3", "8", "9.5", "25"])} facing {rng.below(721) - 360}"
    text += " pan {pick(edit rng, ["-270..270", "-720..720", "0..360", "-100..100"])} speed {pick(edit rng, ["7", "90", "333", "1000"])}"
    text += " tilt {pick(edit rng, ["-125..125", "-180..180", "0..100"])} speed {pick(edit rng, ["7", "60", "1000"])}"
    text += " beam {pick(edit rng, ["0.01", "0.5", "2", "7", "25", "179.99"])} {pick(edit rng, ["", "reach 25"])}\n"
  }

  for area in 0..[1, 3, 6, 20][rng.below(4)] {
    (x, y, size) = (rng.below(61) - 30, rng.below(61) - 30, [1, 2, 8][rng.below(3)])
    text += "dark D{area} height {pick(edit rng, ["0", "1", "3", "8", "30"])} corners {x},{y} {x + size},{y} {x},{y}.1"
    for _ in 0..rng.below(5) { text += " {fine_point(edit rng, x, y, size)}" }
    text += if rng.below(8) == 0 { " {places[rng.below(places.size)]}\n" } else { "\n" }
  }

  start = [0, 20, 47][rng.below(3)] * 3600 * rate
  for route in 0..1 + rng.below(8) {
    text += "route R{route} height {pick(edit rng, ["0", "1.5", "8", "12"])}\n"
    var tick = start + rng.below(200)
    (x, y) = (rng.below(41) - 20, rng.below(41) - 20)
    for _ in 0..2 + rng.below(4) {
      text += "{time_text(tick, rate)} {fine_point(edit rng, x, y, [1, 6, 20][rng.below(3)])}\n"
      tick += 1 + rng.below(150)
    }
  }

  show_of(text)
}

// Floats cross a square one after another, and then performers roam it, with too few lamps for all.
pub fn procession(seed: u64) -> Show {
  var rng = random.new(seed)
  var text = "rate 2\ndark Homes height 9 corners -9,16 9,16 0,20\n"
  for lamp in 0..3 + rng.below(4) {
    text += "lamp L{lamp} at {random_point(edit rng)} {pick(edit rng, [ordinary, no_flip])} reach 17\n"
  }

  floats = 4 + rng.below(20)
  for route in 0..floats + 2 {
    (start, legs) = if route < floats { (route * 20, 4) } else { (0, 2 * floats) }
    text += "route R{route} height 1\n"
    for leg in 0..=legs {
      text += "{time_text(start + 10 * leg, 1)} {random_point(edit rng)}\n"
    }
  }

  show_of(text)
}

// Each lamp hangs over a waypoint, and its reach ends within a millimetre of that or another one.
pub fn borderline_show(seed: u64) -> Show {
  var show = random_show(seed), rng = random.new(~seed)
  for edit lamp in show.lamps {
    route = show.routes[rng.below(show.routes.size)]
    lamp.at = route.waypoints[rng.below(min(route.waypoints.size, 3))].at
    edge = [lamp.at, route.waypoints[rng.below(route.waypoints.size)].at][rng.below(2)]
    (east, north, down) = (edge.x - lamp.at.x, edge.y - lamp.at.y, lamp.height - route.height)
    lamp.reach = max((east * east + north * north + down * down).isqrt() + rng.below(3) - 1, 1)
  }

  show
}

// A walk in a straight line through a spot, at 0.02 to 1.5 m/s. Either it has a few waypoints that
// are exactly on the line, or just two, which are rounded to a millimetre.
pub fn straight_walk(edit rng: random.Rng, through: Point, rate: Int) -> List<Waypoint> {
  (angle, pace) = (rng.float() * 6.283, [20, 300, 450, 600, 1500][rng.below(5)])
  is_exact = rng.below(2) == 0
  var (east, north) = (angle.cos(), angle.sin())
  var steps: List<Int> = [-1 - rng.below(4 * pace), 1 + rng.below(4 * pace)]
  if is_exact {
    size = F64([2, 9, 40][rng.below(3)])
    (east, north) = ((east * size).round(), (north * size).round())
    steps = steps.map(step => step.sign() + step / Int(size.to_int_clamped(1, 40)))
    for _ in 0..rng.below(4) { steps.push_unique(rng.below(9) - 4) }
    steps.sort()
  }

  var waypoints = List<Waypoint>(), tick = rng.below(20)
  for index, step in steps {
    length = F64(step - (steps.get(index - 1) else step)) * (east * east + north * north).sqrt()
    tick += 1 + length.to_int_clamped(0, 1_000_000) * rate / pace
    (x, y) = ((east * F64(step)).round(), (north * F64(step)).round())
    at = Point {
      x: through.x + x.to_int_clamped(-50_000, 50_000),
      y: through.y + y.to_int_clamped(-50_000, 50_000),
    }

    waypoints.push(Waypoint { tick, at })
  }

  waypoints
}

// Each route passes straight under one of the lamps.
pub fn underneath_show(seed: u64) -> Show {
  var show = Show { ..random_show(seed), rate: 25 }, rng = random.new(~seed)
  for edit route in show.routes {
    route.waypoints = straight_walk(edit rng, show.lamps[rng.below(show.lamps.size)].at, show.rate)
  }

  for edit lamp in show.lamps { lamp.pan.step = [1, 40, lamp.pan.step][rng.below(3)] }
  show
}

pub type Kind = small | odd | wide | procession | borderline | underneath

pub fn any_show(kind: Kind, seed: u64) -> Show {
  match kind {
    :small => random_show(seed)
    :odd => odd_show(seed)
    :wide => wide_show(seed)
    :procession => procession(seed)
    :borderline => borderline_show(seed)
    :underneath => underneath_show(seed)
  }
}
