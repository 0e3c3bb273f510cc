// Draws the show against time: which lamp lights each route, and each lamp's pan between its stops.
import ./clock { time_text }
import ./drawing { Pixel, Svg, alarm, faint, ink, lamp_color, panel }
import ./operator { Sample }
import ./rig { Performance }
import ./show { Axis, Lamp, Show, Span }

const left = 130.0
const chart_width = 1200.0
const right_margin = 50.0
const top = 50.0
const route_row = 22.0
const lamp_row = 64.0
const gutter = 6.0

fn x_at(whole: Span, tick: Int) -> F64 {
  left + F64(tick - whole.first) * chart_width / F64(whole.length())
}

// Even a single frame is a pixel wide, so that no gap is hidden.
fn draw_bar(edit svg: Svg, whole: Span, span: Span, y: F64, height: F64, color: Str) {
  x = x_at(whole, span.first)
  svg.rectangle(Pixel { x, y }, max(x_at(whole, span.last) - x, 1.0), height, color)
}

// Marks round times, no more than twelve of them.
fn draw_time_marks(edit svg: Svg, show: Show) {
  whole = show.span()
  seconds = [1, 2, 5, 10, 20, 30, 60, 120, 300, 600, 1200, 1800, 3600, 7200].first_where(
    n => whole.length() < 12 * n * show.rate
  ) else (6 * 3600)
  step = seconds * show.rate
  for mark in whole.first.ceil_div(step)..=whole.last / step {
    x = x_at(whole, mark * step)
    svg.label(Pixel { x, y: top - 12.0 }, time_text(mark * step, show.rate).cut('.').0, ink)
    svg.rectangle(Pixel { x, y: top - 8.0 }, 1.0, 6.0, faint)
  }
}

fn draw_route_rows<E>(edit svg: Svg, show: Show, performance: Performance, write: fn([u8]) fails E)
    fails E {
  whole = show.span()
  for cue in performance.cues {
    y = top + F64(cue.route) * route_row
    draw_bar(edit svg, whole, cue.span, y + 3.0, route_row - gutter - 6.0, lamp_color(cue.lamp))
    svg.spill(write)
  }

  for index, route in show.routes {
    y = top + F64(index) * route_row
    svg.label(Pixel { x: left - 8.0, y: y + 12.0 }, route.name, ink, "end")
    for gap in performance.gaps[index] {
      draw_bar(edit svg, whole, gap, y, route_row - gutter, alarm)
    }

    svg.spill(write)
  }
}

// A curve has a point for about every pixel.
fn stride_of(whole: Span) -> Int { whole.length().ceil_div(2400) }

// The ticks that the timeline needs samples of, in no order.
pub fn curve_ticks(show: Show) -> List<Int> {
  whole = show.span()
  stride = stride_of(whole)
  var ticks: List<Int> = [whole.first]
  for point in whole.first.ceil_div(stride)..=whole.last / stride { ticks.push(point * stride) }
  ticks + [whole.last]
}

// Visits each part of a pan curve in which the shutter stays open or closed. Each change is a
// point.
inline fn each_stroke(whole: Span, pan: Axis, samples: [Sample], y: F64, visit: fn(Bool, [Pixel])) {
  stride = stride_of(whole)
  var pixels = List<Pixel>(), was_open: Bool? = none
  for sample in samples {
    tick = Int(sample.tick)
    has_changed = was_open != sample.is_open
    if not whole.has(tick) or not (has_changed or tick % stride == 0 or tick == whole.last) {
      continue
    }

    depth = F64(pan.high - Int(sample.pan)) / F64(pan.high - pan.low) * (lamp_row - gutter)
    pixel = Pixel { x: x_at(whole, tick), y: y + depth }
    if has_changed and was_open is some(is_open) {
      pixels.push(pixel)
      visit(is_open, pixels)
      pixels.clear()
    }

    pixels.push(pixel)
    was_open = sample.is_open
  }

  if was_open is some(is_open) { visit(is_open, pixels) }
}

fn draw_lamp_row(edit svg: Svg, whole: Span, lamp: Lamp, color: Str, samples: [Sample], y: F64) {
  x = left + chart_width + 6.0
  svg.rectangle(Pixel { x: left, y }, chart_width, lamp_row - gutter, panel)
  svg.label(Pixel { x: left - 8.0, y: y + lamp_row / 2.0 }, lamp.name, color, "end")
  svg.label(Pixel { x, y: y + 9.0 }, "{lamp.pan.high / 100}°", faint, "start")
  svg.label(Pixel { x, y: y + lamp_row - gutter }, "{lamp.pan.low / 100}°", faint, "start")
  each_stroke(whole, lamp.pan, samples, y, (is_open, pixels) => {
    if is_open { svg.polyline(pixels, color, "2") } else { svg.polyline(pixels, faint, "1") }
  })
}

const key = "Each route has its lamp's color, or red where it's unlit. Below is each lamp's pan, which is grey while its shutter is closed."

pub fn timeline<E>(show: Show, performance: Performance, write: fn([u8]) fails E) fails E {
  (whole, first_lamp_row) = (show.span(), top + F64(show.routes.size) * route_row + gutter)
  var svg = Svg.document(
    left + chart_width + right_margin,
    first_lamp_row + F64(show.lamps.size) * lamp_row + gutter,
  )
  svg.label(Pixel { x: left, y: 16.0 }, key, ink, "start")
  draw_time_marks(edit svg, show)
  draw_route_rows(edit svg, show, performance, write)
  for index, lamp in show.lamps {
    y = first_lamp_row + F64(index) * lamp_row
    draw_lamp_row(edit svg, whole, lamp, lamp_color(index), performance.samples[index], y)
    svg.spill(write)
  }

  svg.finish(write)
}
