// A falcon from above. She's drawn far larger than life, with her beak toward +x.
import browser
import ../rules/falcon { Falcon }
import ../rules/vector { Vector }
import ./camera { Camera }
import ./pen { Pen, fill_circle, fill_polygon, stroke_line }

// The rival is a bold outline with hollow wings, so that she's known by more than her color.
pub table Plumage | wing: Str                | body: Str                 | head: Str | edge: Str {
  fledgling       | "#a8643a"                | "#f6dfba"                 | "#fff4e0" | "#fff4e0"
  parent          | "#66789f"                | "#c5d0ea"                 | "#e8eeff" | "#dfe7ff"
  ghost           | "rgb(127 233 238 / 0.3)" | "rgb(127 233 238 / 0.45)" | "#b9f6f8" | "#7fe9ee"
  rival           | "rgb(18 21 46 / 0.6)"    | "#b9f27c"                 | "#b9f27c" | "#b9f27c"
}

// `spread` runs from 0, for wings that are folded, to 1.
pub fn draw_bird(pen: Pen, camera: Camera, falcon: Falcon, plumage: Plumage, spread: F64) {
  // She shrinks less than the city does as the camera pulls back, so that her head stays readable.
  size = (1.5 / camera.zoom).pow(0.6)
  pen.save()
  pen.translate(falcon.position.x, falcon.position.y)
  pen.rotate(falcon.heading.to_radians())
  pen.scale(size, size)
  pen.stroke_style = plumage.edge
  pen.line_width = if plumage == :rival { 1.5 } else { 0.7 }
  for side in [-1.0, 1.0] {
    // The wing on the inside of a turn dips, and looks shorter.
    draw_wing(pen, plumage, side * (1.0 - 0.35 * side * falcon.bank), spread)
  }

  draw_body(pen, plumage, 1.6 + 2.0 * spread)
  draw_head(pen, plumage, F64(falcon.head))
  pen.restore()
}

// She tucks her wings in as she gathers speed, and opens them to bank.
pub fn wing_spread(falcon: Falcon) -> F64 {
  (1.35 - falcon.meters_per_second() / 75.0 + 0.3 * falcon.bank.abs()).clamp(0.0, 1.0)
}

fn draw_wing(pen: Pen, plumage: Plumage, side: F64, spread: F64) {
  wrist = Vector { x: 3.5 + 3.0 * spread, y: (4.5 + 5.0 * spread) * side }
  tip = Vector { x: -14.0 + 10.5 * spread, y: (3.5 + 17.5 * spread) * side }
  pen.begin_path()
  pen.move_to(4, 0)
  pen.bezier_curve_to(wrist.x, wrist.y * 0.8, wrist.x, wrist.y * 1.4, tip.x, tip.y)
  pen.quadratic_curve_to(-3.0, wrist.y * 0.85, -4.5, 0)
  pen.fill_style = plumage.wing
  pen.fill()
  pen.stroke()
}

fn draw_body(pen: Pen, plumage: Plumage, tail_width: F64) {
  tail = [
    Vector { x: -4.0, y: -1.6 },
    Vector { x: -14.0, y: -tail_width },
    Vector { x: -15.2 },
    Vector { x: -14.0, y: tail_width },
    Vector { x: -4.0, y: 1.6 },
  ]
  fill_polygon(pen, tail, plumage.wing)
  pen.stroke()
  pen.begin_path()
  pen.move_to(6.5, 0)
  pen.bezier_curve_to(6.5, 4.2, -2, 3.8, -9, 0)
  pen.bezier_curve_to(-2, -3.8, 6.5, -4.2, 6.5, 0)
  pen.fill_style = plumage.body
  pen.fill()
}

fn draw_head(pen: Pen, plumage: Plumage, turn: F64) {
  pen.translate(6.4, 0)
  pen.rotate(turn.to_radians())
  fill_polygon(
    pen,
    [Vector { x: 2.5, y: -1.4 }, Vector { x: 6.4 }, Vector { x: 2.5, y: 1.4 }],
    "#ffc23d",
  )
  fill_circle(pen, Vector { x: 0.6 }, 2.9, plumage.head)
  for side in [-1.0, 1.0] {
    stroke_line(
      pen,
      [Vector { x: 2.0, y: 1.6 * side }, Vector { x: 0.6, y: 2.3 * side }],
      "#2a1c2c",
      1.2,
    )
  }
}
