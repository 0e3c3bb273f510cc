import ./drawn_shows { Kind, any_show, random_show }
import ./helpers { lamp_of, ordinary, performed, show_of }

fn drawn(show: Show, moments: [Int]) -> Text {
  var bytes = List<u8>()
  storyboard(show, performed(show), moments, piece => bytes.extend(piece))
  bytes.utf8_lossy()
}

const two_walks = """
  lamp A at 0,0 {ordinary} reach 15
  route Near height 0
  0:00:00 5,0
  0:00:03 5,5
  route Far height 0
  0:01:00 30,0
  0:01:09 30,5
  """

test "the default moments skip the time when nobody is walking" {
  moments = default_moments(show_of(two_walks))
  expect moments.size == 12 and moments[..4] == [12, 37, 62, 1512]
}

test "a still has the open beams, and names who is unlit" {
  lit = drawn(show_of(two_walks), [25])
  expect lit.contains(">0:00:01.000<") and lit.contains(">Near<") and not lit.contains("Far")
  expect lit.count("<polygon") == 2

  unlit = drawn(show_of(two_walks), [1600])
  expect unlit.contains(">Far (unlit)<") and unlit.count("<polygon") == 0
}

test "a pool of light is where the beam meets the ground" {
  // A pixel is 100 mm. From 8 m up, tilts of 42 and 48 degrees land 7.2 m and 8.9 m away.
  view = View { west: 0.0, north: 10_000.0, scale: 0.01, height: 300.0 }
  lamp = Lamp { ..lamp_of("at 0,0 {ordinary}"), facing: 9000 }
  pool = pool_of_light(view, lamp, Setting { pan: 0, tilt: 4500, is_open: true })
  var svg = Svg()
  svg.points([pool[0], pool[12]])
  expect svg.bytes.utf8() == "34.0,45.2 34.0,62.0"
}

test "any show can be drawn" (seed: u64) {
  show = random_show(seed)
  moments = default_moments(show)
  svg = drawn(show, moments)
  expect svg.count("<g ") == moments.size and not svg.contains("NaN") and not svg.contains("inf")
  expect svg.count("<svg ") == moments.size + 1 and svg.count("</svg>") == moments.size + 1
}

// The points of each polygon that has this style.
fn polygons(svg: Str, style: Str) -> List<List<Pixel>> {
  svg.lines().filter(line => line.starts_with("<polygon") and line.contains(style)).map(line => {
    line.split('\'').list()[1].split(' ').list().map(point => {
      [x, y] =
        point.split(',').list().filter_map(n => n.to_float()) else panic("{point} isn't a point")
      Pixel { x, y }
    })
  })
}

// Whether a point is in a polygon, or within the rounding of its edge.
fn covers(polygon: [Pixel], at: Pixel) -> Bool {
  var is_inside = false
  for index, to in polygon {
    from = polygon[(index + 1) % polygon.size]
    (across, down) = (to.x - from.x, to.y - from.y)
    along = (at.x - from.x) * across + (at.y - from.y) * down
    part = (along / max(across * across + down * down, 1e-9)).clamp(0.0, 1.0)
    if (from.x + part * across - at.x).hypot(from.y + part * down - at.y) < 0.3 { return true }
    if (from.y > at.y) != (to.y > at.y) and at.x < from.x + (at.y - from.y) * across / down {
      is_inside = not is_inside
    }
  }

  is_inside
}

const area_style = "#47202b"

test "an area is drawn whole, with its dent filled in and its corners in any order" {
  corners = each("10,10 20,10 10,20 20,20", "10,10 20,10 20,11 11,11 11,20 10,20")
  show = show_of("{two_walks}\ndark Homes height 3 corners {corners}")
  expect covers(polygons(drawn(show, [25]), area_style)[0], View(show)
    .at(Point { x: 12_000, y: 15_000 }))
}

test "an area is drawn as all that's between its corners" (first: [Point; 3], more: List<Point>) {
  var show = show_of(two_walks)
  corners = first[..] + more.first_items(6)
  show.areas.push(Area { name: "Any", height: 0, corners })
  (view, drawing) = (View(show), polygons(drawn(show, [25]), area_style)[0])
  expect drawing.all(pixel => corners.any(corner => covers([pixel], view.at(corner))))
  for a in corners {
    for b in corners {
      for c in corners {
        expect covers(drawing, view.at(Point {
          x: (a.x + b.x + c.x) / 3,
          y: (a.y + b.y + c.y) / 3,
        }))
      }
    }
  }
}

// Whether the still for this tick has a beam on the route's walker.
fn is_drawn_lit(show: Show, route: Size, tick: Int) -> Bool {
  walker = View(show).at(show.routes[route].position(tick))
  polygons(drawn(show, [tick]), "fill-opacity").any(light => covers(light, walker))
}

test "a beam that goes on out of the picture is drawn through its walker" {
  show = show_of("""
    lamp A at 0,0 height 4 facing 0 pan -90..90 speed 90 tilt 0..110 speed 60 beam 6
    route Float height 3
    0:00:00 10,5
    0:00:20 30,5
    """)
  expect is_drawn_lit(show, 0, 0)
}

test "a beam from high above a small stage is drawn as far as its walker" {
  show = show_of(
    "lamp A at 0,0 {ordinary.replace("height 8", "height 20")}\nroute R height 0\n0:00:00 9,0\n0:00:05 9,5"
  )
  expect is_drawn_lit(show, 0, 0)
}

test "in any show, a walker who is lit is drawn in a beam" (seed: u64, choice: u16) {
  show = any_show(each(Kind.all), seed)
  cues = performed(show).cues
  if cues.is_empty() { return }
  cue = cues[Int(choice) % cues.size]
  expect is_drawn_lit(show, cue.route, cue.span.first + Int(choice) % cue.span.length())
}
