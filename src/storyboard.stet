// Draws the square from above at chosen moments. The beams come from the frames that were run.
import ./clock { time_text }
import ./drawing { Pixel, Svg, alarm, faint, ink, lamp_color, panel }
import ./frames { Setting }
import ./rig { Performance }
import ./show { Area, Lamp, Point, Route, Show, Span }

const columns = 3
const still_width = 480.0
const gutter = 8.0
const border = 34.0  // Room around the map for the labels.

// Twelve moments, spread evenly over the time that anyone is walking.
pub fn default_moments(show: Show) -> List<Int> {
  var busy = List<Span>(), until = show.span().first
  for span in show.routes.map(route => route.span()).sorted_by(span => span.first) {
    if span.last > until {
      busy.push(Span { first: max(span.first, until), last: span.last })
    }

    until = max(until, span.last)
  }

  total = busy.sum(span => span.length())
  var moments = List<Int>(), passed = 0
  for span in busy {
    for twelfth in 0..12 {
      offset = total * (2 * twelfth + 1) / 24 - passed
      if 0 <= offset < span.length() { moments.push_unique(span.first + offset) }
    }

    passed += span.length()
  }

  moments
}

// Maps millimetres in the square to pixels in a still.
data View { west: F64, north: F64, scale: F64, height: F64 }

inline fn each_place(show: Show, visit: fn(Point)) {
  for lamp in show.lamps { visit(lamp.at) }
  for area in show.areas {
    for corner in area.corners { visit(corner) }
  }

  for route in show.routes {
    for waypoint in route.waypoints { visit(waypoint.at) }
  }
}

fn View.new(show: Show) -> View {
  var low = show.lamps[0].at, high = show.lamps[0].at
  each_place(show, at => {
    low = Point { x: min(low.x, at.x), y: min(low.y, at.y) }
    high = Point { x: max(high.x, at.x), y: max(high.y, at.y) }
  })

  (west, east, south, north) = (low.x, high.x, low.y, high.y)

  // Even a tiny show gets 10 m of ground, and a tall one is centered.
  across = F64(max(max(east - west, north - south), 10_000))
  scale = (still_width - 2.0 * border) / across
  View {
    west: (F64(west + east) - across) / 2.0,
    north: F64(north),
    scale,
    height: F64(north - south) * scale + 2.0 * border,
  }
}

fn View.place(self, x: F64, y: F64) -> Pixel {
  Pixel { x: border + (x - @west) * @scale, y: border + (@north - y) * @scale }
}

fn View.at(self, point: Point) -> Pixel { @place(F64(point.x), F64(point.y)) }

fn radians(angle: Int) -> F64 { (F64(angle) / 100.0).to_radians() }

// Where the rim of a beam meets the ground. A ray that never does is drawn to well outside the
// still.
fn pool_of_light(view: View, lamp: Lamp, setting: Setting) -> List<Pixel> {
  (bearing, tilt) = (radians(setting.pan + lamp.facing), radians(setting.tilt))
  spread = radians(lamp.beam) / 2.0
  farthest = 4.0 * still_width / view.scale
  List.filled_by(24, i => {
    around = F64(i * 15).to_radians()
    (raised, sideways) = (spread.sin() * around.cos(), spread.sin() * around.sin())
    outward = spread.cos() * tilt.sin() + raised * tilt.cos()
    down = spread.cos() * tilt.cos() - raised * tilt.sin()
    longest = farthest / max(outward.hypot(sideways), 1e-9)
    length = if down > 0.0 { min(F64(lamp.height) / down, longest) } else { longest }
    view.place(
      F64(lamp.at.x) + length * (outward * bearing.cos() - sideways * bearing.sin()),
      F64(lamp.at.y) + length * (outward * bearing.sin() + sideways * bearing.cos()),
    )
  })
}

fn draw_polygon(edit svg: Svg, corners: [Pixel], style: Str) {
  svg.add("<polygon points='")
  svg.points(corners)
  svg.add("' {style}/>\n")
}

fn draw_beam(edit svg: Svg, view: View, lamp: Lamp, setting: Setting, color: Str) {
  pool = pool_of_light(view, lamp, setting)
  draw_polygon(
    edit svg,
    [view.at(lamp.at), pool[6], pool[18]],
    "fill='{color}' fill-opacity='0.22'",
  )
  draw_polygon(edit svg, pool, "fill='{color}' fill-opacity='0.6'")
}

fn draw_area(edit svg: Svg, view: View, area: Area) {
  corners = area.outline().map(corner => view.at(corner))
  count = F64(corners.size)
  middle = Pixel { x: corners.sum(at => at.x) / count, y: corners.sum(at => at.y) / count + 4.0 }
  draw_polygon(edit svg, corners, "fill='#47202b' stroke='#8a3545'")
  svg.label(middle, area.name, "#d98a96")
}

fn draw_marker(edit svg: Svg, at: Pixel, fill: Str, color: Str, name: Str, label_offset: F64) {
  svg.add("<circle")
  svg.attribute("cx", at.x)
  svg.attribute("cy", at.y)
  svg.add(" r='3.5' fill='{fill}' stroke='{color}'/>\n")
  svg.label(Pixel { ..at, y: at.y + label_offset }, name, color)
}

fn path_of(view: View, route: Route) -> List<u8> {
  var path = Svg()
  path.polyline(route.waypoints.map(waypoint => view.at(waypoint.at)), faint, "1")
  path.bytes
}

// `paths` keeps the line that's drawn for each route, since a long one is in every still.
fn draw_still(
  edit svg: Svg,
  show: Show,
  view: View,
  performance: Performance,
  tick: Int,
  edit paths: Map<Size, List<u8>>,
) {
  svg.rectangle(Pixel { x: 0.0, y: 0.0 }, still_width, view.height, panel)
  for area in show.areas { draw_area(edit svg, view, area) }
  for index, route in show.routes {
    if route.span().has(tick) {
      svg.add(paths.get_or_insert_by(index, () => path_of(view, route)))
    }
  }

  for index, lamp in show.lamps {
    (samples, color) = (performance.samples[index][..], lamp_color(index))
    setting = samples[samples.partition_point(sample => sample.tick < tick)].setting()
    if setting.is_open { draw_beam(edit svg, view, lamp, setting, color) }
    draw_marker(
      edit svg,
      view.at(lamp.at),
      if setting.is_open { color } else { panel },
      color,
      lamp.name,
      -7.0,
    )
  }

  lit = performance.cues.filter(cue => cue.span.has(tick))
  for index, route in show.routes {
    if not route.span().has(tick) { continue }
    is_unlit = not lit.any(cue => cue.route == index)
    color = if is_unlit { alarm } else { "#ffffff" }
    name = if is_unlit { "{route.name} (unlit)" } else { route.name }
    draw_marker(edit svg, view.at(route.position(tick)), color, color, name, 16.0)
  }

  svg.label(Pixel { x: 8.0, y: 16.0 }, time_text(tick, show.rate), ink, "start")
}

// Draws a still for each of the moments, in order of time. They must have been watched.
pub fn storyboard<E>(show: Show, performance: Performance, moments: [Int], write: fn([u8]) fails E)
    fails E {
  (view, ticks) = (View(show), Set.of(moments.sorted()).keys())
  width = gutter + F64(min(ticks.size, columns)) * (still_width + gutter)
  var svg = Svg.document(width, gutter + F64(ticks.size.ceil_div(columns)) * (view.height + gutter))
  var paths = Map<Size, List<u8>>()
  for index, tick in ticks {
    x = gutter + F64(index % columns) * (still_width + gutter)
    y = gutter + F64(index / columns) * (view.height + gutter)
    svg.add("<g transform='translate(")
    svg.point(Pixel { x, y })
    svg.add(")'>\n")

    // An inner svg cuts off any beam that leaves the still.
    svg.add("<svg")
    svg.attribute("width", still_width)
    svg.attribute("height", view.height)
    svg.add(">\n")
    draw_still(edit svg, show, view, performance, tick, edit paths)
    svg.add("</svg></g>\n")
    svg.spill(write)
  }

  svg.finish(write)
}
