// Draws the square from above at chosen moments. The beams come from the frames that were run.
import markup
import ./clock { time_text }
import ./drawing { Pixel, alarm, document, faint, ink, label, lamp_color, number, panel, points }
import ./drawing { polyline, rectangle }
import ./frames { Setting }
import ./rig { Performance, Spell }
import ./show { Area, Lamp, Point, Show, Span }

const columns = 3
const still_width = 480.0
const gutter = 8.0
const border = 34.0  // Room around the map for the labels.

// Twelve moments, spread evenly over the time that anyone is walking.
pub fn default_moments(show: Show) -> List<Int> {
  var busy = List<Span>(), until = show.span().first
  for span in show.routes.map(route => route.span()).sorted_by(span => span.first) {
    if span.last > until {
      busy.push(Span { first: max(span.first, until), last: span.last })
    }

    until = max(until, span.last)
  }

  total = busy.sum(span => span.length())
  var moments = List<Int>(), passed = 0
  for span in busy {
    for twelfth in 0..12 {
      offset = total * (2 * twelfth + 1) / 24 - passed
      if 0 <= offset < span.length() { moments.push_unique(span.first + offset) }
    }

    passed += span.length()
  }

  moments
}

// Maps millimetres in the square to pixels in a still.
data View { west: F64, north: F64, scale: F64, height: F64 }

fn View.new(show: Show) -> View {
  places = show.lamps.map(lamp => lamp.at)
    + show.areas.flat_map(area => area.corners)
    + show.routes.flat_map(route => route.waypoints.map(waypoint => waypoint.at))
  var west = places[0].x, east = places[0].x, south = places[0].y, north = places[0].y
  for at in places {
    (west, east) = (min(west, at.x), max(east, at.x))
    (south, north) = (min(south, at.y), max(north, at.y))
  }

  // Even a tiny show gets 10 m of ground, and a tall one is centered.
  across = F64(max(max(east - west, north - south), 10_000))
  scale = (still_width - 2.0 * border) / across
  View {
    west: (F64(west + east) - across) / 2.0,
    north: F64(north),
    scale,
    height: F64(north - south) * scale + 2.0 * border,
  }
}

// A beam that leaves the picture is cut off at its edge.
fn View.place(self, x: F64, y: F64) -> Pixel {
  Pixel {
    x: (border + (x - @west) * @scale).clamp(0.0, still_width),
    y: (border + (@north - y) * @scale).clamp(0.0, @height),
  }
}

fn View.at(self, point: Point) -> Pixel { @place(F64(point.x), F64(point.y)) }

fn radians(angle: Int) -> F64 { (F64(angle) / 100.0).to_radians() }

// Where the rim of a beam meets the ground. A ray that never does is drawn a long way out.
fn pool_of_light(view: View, lamp: Lamp, setting: Setting) -> List<Pixel> {
  (bearing, tilt) = (radians(setting.pan + lamp.facing), radians(setting.tilt))
  spread = radians(lamp.beam) / 2.0
  farthest = still_width / view.scale
  List.filled_by(24, i => {
    around = F64(i * 15).to_radians()
    (raised, sideways) = (spread.sin() * around.cos(), spread.sin() * around.sin())
    outward = spread.cos() * tilt.sin() + raised * tilt.cos()
    down = spread.cos() * tilt.cos() - raised * tilt.sin()
    length = if down > 0.0 { min(F64(lamp.height) / down, farthest) } else { farthest }
    view.place(
      F64(lamp.at.x) + length * (outward * bearing.cos() - sideways * bearing.sin()),
      F64(lamp.at.y) + length * (outward * bearing.sin() + sideways * bearing.cos()),
    )
  })
}

fn beam(view: View, lamp: Lamp, setting: Setting, color: Str) -> Html {
  pool = pool_of_light(view, lamp, setting)
  shaft = [view.at(lamp.at), pool[6], pool[18]]
  """
    <polygon points='{points(shaft)}' fill='{color}' fill-opacity='0.22'/>
    <polygon points='{points(pool)}' fill='{color}' fill-opacity='0.6'/>

    """
}

fn dark_area(view: View, area: Area) -> Html {
  corners = area.corners.map(corner => view.at(corner))
  count = F64(corners.size)
  middle = Pixel { x: corners.sum(at => at.x) / count, y: corners.sum(at => at.y) / count + 4.0 }
  "<polygon points='{points(corners)}' fill='#47202b' stroke='#8a3545'/>\n{label(middle, area.name, "#d98a96")}"
}

fn marker(at: Pixel, fill: Str, color: Str, name: Str, label_offset: F64) -> Html {
  caption = label(Pixel { ..at, y: at.y + label_offset }, name, color)
  "<circle cx='{number(at.x)}' cy='{number(at.y)}' r='3.5' fill='{fill}' stroke='{color}'/>\n{caption}"
}

fn still(show: Show, view: View, spells: [Spell], tick: Int, frame: [Setting]) -> List<Html> {
  var parts: List<Html> = [rectangle(Pixel { x: 0.0, y: 0.0 }, still_width, view.height, panel)]
  for area in show.areas { parts.push(dark_area(view, area)) }
  for route in show.routes {
    if route.span().has(tick) {
      parts.push(polyline(route.waypoints.map(waypoint => view.at(waypoint.at)), faint, 1.0))
    }
  }

  for index, lamp in show.lamps {
    (setting, color) = (frame[index], lamp_color(index))
    if setting.is_open { parts.push(beam(view, lamp, setting, color)) }
    parts.push(
      marker(view.at(lamp.at), if setting.is_open { color } else { panel }, color, lamp.name, -7.0)
    )
  }

  for index, route in show.routes {
    if not route.span().has(tick) { continue }
    is_unlit = not spells.any(spell => spell.route == index and spell.span.has(tick))
    color = if is_unlit { alarm } else { "#ffffff" }
    name = if is_unlit { "{route.name} (unlit)" } else { route.name }
    parts.push(marker(view.at(route.position(tick)), color, color, name, 16.0))
  }

  parts.push(label(Pixel { x: 8.0, y: 16.0 }, time_text(tick, show.rate), ink, "start"))
  parts
}

// Draws a still for each of the moments, in order of time. They must have been watched.
pub fn storyboard(show: Show, performance: Performance, moments: [Int]) -> Text {
  view = View(show)
  var stills = List<Html>()
  for tick in Set.of(moments.sorted()) {
    frame = performance.samples.map(
      samples => samples[samples.partition_point(sample => sample.tick < tick)].setting()
    )
    x = gutter + F64(stills.size % columns) * (still_width + gutter)
    y = gutter + F64(stills.size / columns) * (view.height + gutter)
    parts = still(show, view, performance.spells, tick, frame)
    stills.push("<g transform='translate({number(x)},{number(y)})'>\n{parts}</g>\n")
  }

  width = gutter + F64(min(stills.size, columns)) * (still_width + gutter)
  document(width, gutter + F64(stills.size.ceil_div(columns)) * (view.height + gutter), stills)
}
