// What the two previews share.

pub const night = "#10141f"
pub const panel = "#1a2030"
pub const faint = "#4a5470"
pub const ink = "#dfe4f0"
pub const alarm = "#ff4d5e"

// None is red, which is kept for darkness.
const lamp_colors = [
  "#ffd166", "#5bc8ff", "#7ee081", "#c79bff", "#ffa057", "#5ef0d8", "#f5a9e1", "#c8d96f",
]

pub fn lamp_color(lamp: Size) -> Str { lamp_colors[lamp % lamp_colors.size] }

pub data Pixel { x: F64, y: F64 }

// Rounds to tenths as `to_fixed` does, for a number whose tenths a float can surely tell.
inline fn tenths(n: F64) -> Int? {
  scaled = n * 10.0
  nearest = scaled.round_half_even()
  if 0.0 < n < 999_999.0 and (scaled - nearest).abs() < 0.5 { nearest.to_int() } else { none }
}

// The ASCII digits of each number below 1,000, with the first in the lowest byte.
const three_digits: List<u32> =
  List.filled_by(1000, n => u32(n.zero_pad(3).bytes.load_le64_padded()))

pub type Svg { pub readonly bytes: List<u8> }

pub fn Svg.new() -> Svg { Svg { bytes: [] } }

pub inline fn Svg.add(edit self, markup: [u8]) { @bytes.extend(markup) }

// Stores all of 000000.0 at once, less its leading zeros.
pub fn Svg.number(edit self, n: F64) {
  count = tenths(n) else {
    @add(n.to_fixed(1))
    return
  }

  whole = u64(three_digits[count / 10_000]) | (u64(three_digits[count / 10 % 1000]) << 24)
  padded = whole | (u64('.') << 48) | ((u64('0') + u64(count % 10)) << 56)
  zeros = min((whole ^ 0x30_3030_3030).trailing_zeros() / 8, 5)
  @bytes.put_le64(padded >> (8 * zeros))
  @bytes.truncate(@bytes.size - zeros)
}

pub fn Svg.point(edit self, at: Pixel) {
  @number(at.x)
  @bytes.push(',')
  @number(at.y)
}

pub fn Svg.points(edit self, pixels: [Pixel]) {
  for index, pixel in pixels {
    if index > 0 { @bytes.push(' ') }
    @point(pixel)
  }
}

pub inline fn Svg.attribute(edit self, name: Str, value: F64) {
  @add(" ")
  @add(name)
  @add("='")
  @number(value)
  @add("'")
}

// The anchor is start, middle or end. A label is the only place where a show's own words appear.
pub fn Svg.label(edit self, at: Pixel, words: Str, color: Str, anchor: Str = "middle") {
  @add("<text")
  @attribute("x", at.x)
  @attribute("y", at.y)
  @add(" fill='{color}' text-anchor='{anchor}'>")
  var escaped = ""
  escaped.add_html_escaped(words)
  @add(escaped)
  @add("</text>\n")
}

pub fn Svg.rectangle(edit self, at: Pixel, width: F64, height: F64, color: Str) {
  @add("<rect")
  @attribute("x", at.x)
  @attribute("y", at.y)
  @attribute("width", width)
  @attribute("height", height)
  for part in [" fill='", color, "'/>\n"] { @add(part) }
}

pub fn Svg.polyline(edit self, pixels: [Pixel], color: Str, width: Str) {
  @add("<polyline points='")
  @points(pixels)
  for part in ["' fill='none' stroke='", color, "' stroke-width='", width, "'/>\n"] { @add(part) }
}

pub fn Svg.document(width: F64, height: F64) -> Svg {
  (across, down) = (width.to_fixed(1), height.to_fixed(1))
  var svg = Svg()
  svg.add("<svg xmlns='http://www.w3.org/2000/svg' width='{across}' height='{down}'")
  svg.add(" viewBox='0 0 {across} {down}' font-family='sans-serif' font-size='11'>\n")
  svg.rectangle(Pixel { x: 0.0, y: 0.0 }, width, height, night)
  svg
}

const piece_size = 64 * 1024

// Passes on what has been drawn once there's enough, so that a document is never held whole.
pub inline fn Svg.spill<E>(edit self, write: fn([u8]) fails E) fails E {
  if @bytes.size < piece_size { return }
  write(@bytes)
  @bytes.clear()
}

pub fn Svg.finish<E>(self, write: fn([u8]) fails E) fails E {
  write(@bytes)
  write("</svg>\n")
}

test "a number is written as to_fixed writes it" (n: F64, hundredths: u32) {
  tie = F64(hundredths / 5) / 20.0
  for value in [n, tie, tie.nextafter(0.0), tie.nextafter(1e10)] {
    var svg = Svg()
    svg.number(value)
    expect svg.bytes.utf8() == value.to_fixed(1)
  }
}
