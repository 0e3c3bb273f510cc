// Draws the show against time: which lamp lights each route, and each lamp's pan between its stops.
import markup
import ./clock { time_text }
import ./drawing {
  Pixel, alarm, document, faint, ink, label, lamp_color, panel, polyline, rectangle,
}
import ./operator { Sample }
import ./rig { Performance }
import ./show { Show, Span }

const left = 130.0
const chart_width = 1200.0
const right_margin = 50.0
const top = 50.0
const route_row = 22.0
const lamp_row = 64.0
const gutter = 6.0

fn x_at(whole: Span, tick: Int) -> F64 {
  left + F64(tick - whole.first) * chart_width / F64(whole.length())
}

// Even a single frame is a pixel wide, so that no gap is hidden.
fn bar(whole: Span, span: Span, y: F64, height: F64, color: Str) -> Html {
  x = x_at(whole, span.first)
  rectangle(Pixel { x, y }, max(x_at(whole, span.last) - x, 1.0), height, color)
}

// Marks round times, no more than twelve of them.
fn time_marks(show: Show) -> List<Html> {
  whole = show.span()
  seconds = [1, 2, 5, 10, 20, 30, 60, 120, 300, 600, 1200, 1800, 3600, 7200].first_where(
    n => whole.length() < 12 * n * show.rate
  ) else (6 * 3600)
  step = seconds * show.rate
  var parts = List<Html>()
  for mark in whole.first.ceil_div(step)..=whole.last / step {
    x = x_at(whole, mark * step)
    parts.push(label(Pixel { x, y: top - 12.0 }, time_text(mark * step, show.rate).cut('.').0, ink))
    parts.push(rectangle(Pixel { x, y: top - 8.0 }, 1.0, 6.0, faint))
  }

  parts
}

fn route_rows(show: Show, performance: Performance) -> List<Html> {
  whole = show.span()
  var parts = List<Html>()
  for spell in performance.spells {
    y = top + F64(spell.route) * route_row
    parts.push(bar(whole, spell.span, y + 3.0, route_row - gutter - 6.0, lamp_color(spell.lamp)))
  }

  for index, route in show.routes {
    y = top + F64(index) * route_row
    parts.push(label(Pixel { x: left - 8.0, y: y + 12.0 }, route.name, ink, "end"))
    for gap in performance.gaps[index] { parts.push(bar(whole, gap, y, route_row - gutter, alarm)) }
  }

  parts
}

// A part of a pan curve in which the shutter doesn't change.
data Stroke { is_open: Bool, pixels: List<Pixel> }

// A curve has a point for about every pixel.
fn stride_of(whole: Span) -> Int { whole.length().ceil_div(2400) }

// The ticks that the timeline needs samples of, in no order.
pub fn curve_ticks(show: Show) -> List<Int> {
  whole = show.span()
  stride = stride_of(whole)
  var ticks: List<Int> = [whole.first]
  for point in whole.first.ceil_div(stride)..=whole.last / stride { ticks.push(point * stride) }
  ticks + [whole.last]
}

// Returns each lamp's curve, which also has a point for every change of the shutter.
fn pan_curves(show: Show, samples: [List<Sample>], first_row: F64) -> List<List<Stroke>> {
  whole = show.span()
  var curves = List.filled(show.lamps.size, List<Stroke>())
  for index, edit strokes in curves {
    for sample in samples[index] {
      tick = Int(sample.tick)
      is_point = tick % stride_of(whole) == 0 or tick == whole.last
      has_changed = strokes.last()?.is_open != sample.is_open
      if not whole.has(tick) or not (has_changed or is_point) { continue }

      pan = show.lamps[index].pan
      depth = F64(pan.high - Int(sample.pan)) / F64(pan.high - pan.low) * (lamp_row - gutter)
      pixel = Pixel { x: x_at(whole, tick), y: first_row + F64(index) * lamp_row + depth }
      if not strokes.is_empty() { strokes[strokes.size - 1].pixels.push(pixel) }
      if has_changed {
        strokes.push(Stroke { is_open: sample.is_open, pixels: [pixel] })
      }
    }
  }

  curves
}

fn lamp_rows(show: Show, samples: [List<Sample>], first_row: F64) -> List<Html> {
  var parts = List<Html>()
  for index, strokes in pan_curves(show, samples, first_row) {
    (lamp, color) = (show.lamps[index], lamp_color(index))
    (y, x) = (first_row + F64(index) * lamp_row, left + chart_width + 6.0)
    parts.push(rectangle(Pixel { x: left, y }, chart_width, lamp_row - gutter, panel))
    parts.push(label(Pixel { x: left - 8.0, y: y + lamp_row / 2.0 }, lamp.name, color, "end"))
    parts.push(label(Pixel { x, y: y + 9.0 }, "{lamp.pan.high / 100}°", faint, "start"))
    parts.push(
      label(Pixel { x, y: y + lamp_row - gutter }, "{lamp.pan.low / 100}°", faint, "start")
    )
    for stroke in strokes {
      parts.push(
        if stroke.is_open {
          polyline(stroke.pixels, color, 2.0)
        } else {
          polyline(stroke.pixels, faint, 1.0)
        }
      )
    }
  }

  parts
}

const key = "Each route has its lamp's color, or red where it's unlit. Below is each lamp's pan, which is grey while its shutter is closed."

pub fn timeline(show: Show, performance: Performance) -> Text {
  first_lamp_row = top + F64(show.routes.size) * route_row + gutter
  parts = [label(Pixel { x: left, y: 16.0 }, key, ink, "start")]
    + time_marks(show)
    + route_rows(show, performance)
    + lamp_rows(show, performance.samples, first_lamp_row)
  document(
    left + chart_width + right_margin,
    first_lamp_row + F64(show.lamps.size) * lamp_row + gutter,
    parts,
  )
}
