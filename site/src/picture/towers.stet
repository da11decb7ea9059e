// The towers. Each has a sunlit terrace at the falcon's own level, which is exactly the shape that
// she can fly into. A narrower crown rises above that. The walls below fade into the dusk, since
// she flies through the place where they're drawn.
import browser
import ../rules/course { balcony }
import ../rules/tower { Tower }
import ../rules/vector { Vector }
import ./camera { Camera }
import ./pen { Color, Pen, cream, fill_circle, fill_polygon, gold, stroke_line, trace_line }

// The sun is setting in the west. The walls are listed clockwise, from the north one.
const wall_colors = [Color(0x433868), Color(0x36315f), Color(0x594070), Color(0x8a5468)]

const terrace_colors = ["#d9967f", "#c98a8a", "#dba58a"]
const floors = 16

// How solid a wall is just under its terrace. It thins from there to nothing at the street.
const wall_opacity = 0.6

pub fn draw_towers(pen: Pen, camera: Camera, towers: [Tower]) {
  // A tower that's nearer the vanishing point stands in front of the others.
  ordered = towers.sorted_by(
    tower => -tower.center.distance_to(camera.vanishing_point()).to_int_clamped(0, 99_999)
  )
  for tower in ordered { draw_shaft(pen, camera, tower) }
  for tower in ordered { draw_crown(pen, camera, tower) }
}

// Clockwise from the north-west, for the tower shrunk to `share` of its width.
fn corners_of(tower: Tower, share: F64) -> List<Vector> {
  (x, y) = (tower.width * share / 2.0, tower.depth * share / 2.0)
  [Vector { x: -x, y: -y }, Vector { x, y: -y }, Vector { x, y }, Vector { x: -x, y }].map(
    corner => tower.center + corner
  )
}

// The walls that face the camera, each as its number and its two ends.
fn visible_walls(camera: Camera, corners: [Vector]) -> List<(Int, Vector, Vector)> {
  List
    .filled_by(4, side => (side, corners[side], corners[(side + 1) % 4]))
    .filter(((_, from, to)) => {
      (along, outward) = (to - from, camera.vanishing_point() - from)
      along.x * outward.y < along.y * outward.x
    })
}

fn wall_outline(camera: Camera, from: Vector, to: Vector, top: F64, bottom: F64) -> List<Vector> {
  [
    camera.at_level(from, top),
    camera.at_level(to, top),
    camera.at_level(to, bottom),
    camera.at_level(from, bottom),
  ]
}

fn draw_shaft(pen: Pen, camera: Camera, tower: Tower) {
  street_scale = camera.street_scale()
  for (side, from, to) in visible_walls(camera, corners_of(tower, 1.0)) {
    // The shading runs square to the wall's top edge, into the dusk of the streets.
    drop = camera.at_level(from, street_scale) - from
    end = from + (if side % 2 == 0 { Vector { y: drop.y } } else { Vector { x: drop.x } })
    shading = pen.create_linear_gradient(from.x, from.y, end.x, end.y)
    shading.add_color_stop(0, wall_colors[side].css(wall_opacity))
    shading.add_color_stop(0.35, wall_colors[side].css(wall_opacity * 0.4))
    shading.add_color_stop(1, wall_colors[side].css(0.0))
    trace_line(pen, wall_outline(camera, from, to, 1.0, street_scale))
    pen.fill_style = shading
    pen.fill()
    draw_windows(pen, camera, from, to)
  }
}

// Each floor is one dashed line, whose dashes are its lit windows.
fn draw_windows(pen: Pen, camera: Camera, from: Vector, to: Vector) {
  for floor in 1..floors {
    depth = F64(floor) / F64(floors)
    scale = 1.0 + (camera.street_scale() - 1.0) * depth
    ends = [
      camera.at_level(from.blend(to, 0.07), scale),
      camera.at_level(from.blend(to, 0.93), scale),
    ]
    gap = (from.x + from.y * 3.0 + F64(floor * floor) * 7.0).floor_mod(23.0)
    dashes = [0.0, gap / 2.0, 3.0, 2.0, 3.0, 2.0 + gap, 3.0, 7.0].map(length => length * scale)
    stroke_line(pen, ends, gold.css(0.45 * (1.0 - depth).pow(2.0)), 1.4, dashes: dashes)
  }
}

fn draw_crown(pen: Pen, camera: Camera, tower: Tower) {
  color =
    terrace_colors[(tower.width + tower.depth).to_int_clamped(0, 9999) / 2 % terrace_colors.size]
  draw_roof(pen, corners_of(tower, 1.0), color)
  for (share, bottom, top) in [(0.7, 1.0, 1.022), (0.38, 1.022, 1.042)] {
    corners = corners_of(tower, share)
    for (side, from, to) in visible_walls(camera, corners) {
      fill_polygon(pen, wall_outline(camera, from, to, top, bottom), wall_colors[side].css())
    }

    draw_roof(pen, corners.map(corner => camera.at_level(corner, top)), color)
  }

  tip = camera.at_level(tower.center, 1.075)
  stroke_line(pen, [camera.at_level(tower.center, 1.042), tip], "#4a3d72", 1.3)
  fill_circle(pen, tip, 1.4, "#ff5d5d")
}

fn draw_roof(pen: Pen, corners: [Vector], color: Str) {
  fill_polygon(pen, corners, color)
  pen.close_path()
  pen.stroke_style = cream.css(0.55)
  pen.line_width = 0.9
  pen.stroke()
}

// The balcony juts out from the home tower, with a few planters along its sides.
pub fn draw_balcony(pen: Pen) {
  pen.begin_path()
  pen.round_rect(balcony.x - 14.0, balcony.y - 24.0, 24, 48, [0, 9, 9, 0])
  pen.fill_style = "#4b3a68"
  pen.fill()
  pen.stroke_style = cream.css(0.8)
  pen.line_width = 1.1
  pen.stroke()
  for y in [-19.0, 19.0] {
    for x in [-9.0, -3.5, 2.0] { fill_circle(pen, balcony + Vector { x, y }, 2.7, "#5f9a7c") }
  }
}
