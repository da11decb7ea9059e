// Small helpers for drawing, in meters unless they say otherwise.
import browser
import math { tau }
import ../rules/vector { Vector }
import ./camera { Camera }

pub type Pen = CanvasRenderingContext2D

pub data Color { red: Int, green: Int, blue: Int }

pub fn Color.new(hex: Int) -> Color {
  Color { red: hex >> 16, green: (hex >> 8) & 255, blue: hex & 255 }
}

pub fn Color.css(self, opacity: F64 = 1.0) -> Text {
  "rgb({@red} {@green} {@blue} / {opacity.to_fixed(3)})"
}

// style.css has these colors too, for the legends.
pub const night = Color(0x12152e)
pub const gold = Color(0xffd27a)
pub const coral = Color(0xff6f7d)
pub const mist = Color(0xa9b4e6)
pub const ghost_blue = Color(0x7fe9ee)
pub const cream = Color(0xfff4e0)
pub const best_green = Color(0xb9f27c)
pub const scrap_red = Color(0xe8452f)

// From here on, the pen's units are meters of the city.
pub fn look_through(pen: Pen, camera: Camera, pixel_ratio: F64) {
  scale = camera.zoom * pixel_ratio
  corner = camera.to_world(Vector {})
  pen.set_transform(scale, 0, 0, scale, -corner.x * scale, -corner.y * scale)
}

// For `draw`, the pen's units are pixels from `place`, so what it draws is the same size at any
// zoom.
pub fn in_pixels(pen: Pen, camera: Camera, place: Vector, draw: fn()) {
  pen.save()
  pen.translate(place.x, place.y)
  pen.scale(camera.pixels(1.0), camera.pixels(1.0))
  draw()
  pen.restore()
}

// Its baseline is `below` the place that it labels, and it has a dark edge that's `outline` wide.
// Both are in pixels.
pub data Label { text: Str, font: Str, color: Color, below: F64, outline: F64? = none }

pub fn draw_label(pen: Pen, camera: Camera, place: Vector, label: Label) {
  in_pixels(pen, camera, place, () => {
    pen.font = label.font
    pen.text_align = :center
    if label.outline is some(width) {
      pen.line_width = width
      pen.stroke_style = night.css()
      pen.stroke_text(label.text, 0, label.below)
    }

    pen.fill_style = label.color.css()
    pen.fill_text(label.text, 0, label.below)
  })
}

pub fn trace_line(pen: Pen, points: [Vector]) {
  pen.begin_path()
  for point in points { pen.line_to(point.x, point.y) }
}

pub fn stroke_line(pen: Pen, points: [Vector], color: Str, width: F64, dashes: [F64] = []) {
  trace_line(pen, points)
  pen.stroke_style = color
  pen.line_width = width
  pen.set_line_dash(dashes)
  pen.stroke()
  pen.set_line_dash(List<F64>())
}

pub fn fill_polygon(pen: Pen, points: [Vector], color: Str) {
  trace_line(pen, points)
  pen.fill_style = color
  pen.fill()
}

pub fn trace_circle(pen: Pen, center: Vector, radius: F64) {
  pen.begin_path()
  pen.arc(center.x, center.y, radius, 0, tau)
}

pub fn fill_circle(pen: Pen, center: Vector, radius: F64, color: Str) {
  trace_circle(pen, center, radius)
  pen.fill_style = color
  pen.fill()
}

// A soft pool of light.
pub fn glow(pen: Pen, center: Vector, radius: F64, color: Color, opacity: F64) {
  light = pen.create_radial_gradient(center.x, center.y, 0, center.x, center.y, radius)
  light.add_color_stop(0, color.css(opacity))
  light.add_color_stop(1, color.css(0.0))
  trace_circle(pen, center, radius)
  pen.fill_style = light
  pen.fill()
}
