test "a walker keeps a steady pace on each leg" {
  route = Route {
    name: "Ann",
    height: 0,
    waypoints: [
      Waypoint { tick: 10, at: Point { x: 0, y: 0 } },
      Waypoint { tick: 14, at: Point { x: 400, y: -800 } },
      Waypoint { tick: 16, at: Point { x: 400, y: 0 } },
    ],
  }

  expect route.span() == Span { first: 10, last: 16 }
  expect route.position(10) == Point { x: 0, y: 0 }
  expect route.position(11) == Point { x: 100, y: -200 }
  expect route.position(14) == Point { x: 400, y: -800 }
  expect route.position(15) == Point { x: 400, y: -400 }
  expect route.position(16) == Point { x: 400, y: 0 }

  offsets = route.offsets(Point { x: 0, y: 0 }, 0, 10)
  for k in 0..=6 {
    expect Point { x: offsets.east[k], y: offsets.north[k] } == route.position(10 + k)
  }
}

type Ticks = Int where 1 <= it <= 48 * 3600 * 100

test "a batch has the same places, on any leg" (from: Point, to: Point, whole: Ticks, tick: Ticks) {
  waypoints: List<Waypoint> = [Waypoint { tick: 0, at: from }, Waypoint { tick: whole, at: to }]
  (route, first) = (Route { name: "Ann", height: 0, waypoints }, tick % whole)
  offsets = route.offsets(Point { x: 0, y: 0 }, 0, first)
  for k in 0..min(batch_size, whole - first + 1) {
    expect Point { x: offsets.east[k], y: offsets.north[k] } == route.position(first + k)
  }
}
