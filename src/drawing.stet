// What the two previews share.
import markup

pub const night = "#10141f"
pub const panel = "#1a2030"
pub const faint = "#4a5470"
pub const ink = "#dfe4f0"
pub const alarm = "#ff4d5e"

// None is red, which is kept for darkness.
const lamp_colors = [
  "#ffd166", "#5bc8ff", "#7ee081", "#c79bff", "#ffa057", "#5ef0d8", "#f5a9e1", "#c8d96f",
]

pub fn lamp_color(lamp: Size) -> Str { lamp_colors[lamp % lamp_colors.size] }

pub data Pixel { x: F64, y: F64 }

pub fn number(n: F64) -> Text { n.to_fixed(1) }

pub fn points(pixels: [Pixel]) -> Text {
  pixels.map(pixel => "{number(pixel.x)},{number(pixel.y)}").join(" ")
}

// The anchor is start, middle or end.
pub fn label(at: Pixel, text: Str, color: Str, anchor: Str = "middle") -> Html {
  "<text x='{number(at.x)}' y='{number(at.y)}' fill='{color}' text-anchor='{anchor}'>{text}</text>\n"
}

pub fn rectangle(at: Pixel, width: F64, height: F64, color: Str) -> Html {
  "<rect x='{number(at.x)}' y='{number(at.y)}' width='{number(width)}' height='{number(height)}' fill='{color}'/>\n"
}

pub fn polyline(pixels: [Pixel], color: Str, width: F64) -> Html {
  "<polyline points='{points(pixels)}' fill='none' stroke='{color}' stroke-width='{width}'/>\n"
}

pub fn document(width: F64, height: F64, parts: [Html]) -> Text {
  background = rectangle(Pixel { x: 0.0, y: 0.0 }, width, height, night)
  svg: Html = """
    <svg xmlns='http://www.w3.org/2000/svg' width='{number(width)}' height='{number(height)}' viewBox='0 0 {number(width)} {number(height)}' font-family='sans-serif' font-size='11'>
    {background}{parts}</svg>

    """
  svg.text()
}
