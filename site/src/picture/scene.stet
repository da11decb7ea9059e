// Puts the pieces together, for each stage of a lesson.
import browser
import ../rules/course { Course }
import ../rules/falcon { Falcon }
import ../rules/flight { Snapshot, snapshot_at, tick_at }
import ../rules/vector { Vector, toward }
import ./bird { draw_bird, wing_spread }
import ./camera { Camera }
import ./eyesight { draw_marker, draw_sight }
import ./pen { Color, Pen, glow, night }
import ./streets { draw_streets }
import ./towers { draw_balcony, draw_towers }
import ./trails { draw_guide, draw_trail, draw_wake }

pub fn draw_city(pen: Pen, camera: Camera, course: Course, streets: CanvasPattern) {
  pen.line_cap = :butt
  draw_streets(pen, camera, streets)
  draw_dusk(pen, camera)
  draw_towers(pen, camera, course.towers)
  draw_balcony(pen)
  pen.line_cap = :round
  pen.line_join = :round
}

// The air between her and the streets is rosy toward the sunset, and dark away from it.
fn draw_dusk(pen: Pen, camera: Camera) {
  (from, to) = (camera.to_world(Vector {}), camera.to_world(camera.size))
  air = pen.create_linear_gradient(from.x, from.y, to.x, to.y)
  air.add_color_stop(0, Color(0x9a5078).css(0.42))
  air.add_color_stop(0.45, Color(0x2c2a5c).css(0.42))
  air.add_color_stop(1, night.css(0.55))
  pen.fill_style = air
  pen.fill_rect(from.x, from.y, to.x - from.x, to.y - from.y)
}

// On the balcony, with her parent hovering over the drop.
pub fn draw_perch(
  pen: Pen,
  camera: Camera,
  course: Course,
  snapshot: Snapshot,
  has_guide: Bool,
  seconds: F64,
) {
  draw_sight(pen, snapshot, course.towers)
  if has_guide { draw_guide(pen, camera, snapshot.falcon, course.drop_point) }
  draw_parent(pen, camera, course, 0.0, 0.85 + 0.15 * (seconds * 9.0).sin())
  draw_marker(pen, camera, snapshot.marker, 1.0)
  draw_bird(pen, camera, snapshot.falcon, :fledgling, 0.45 + 0.06 * (seconds * 3.0).sin())
}

// Once the scrap is dropped, the parent climbs away to the north-east.
pub fn draw_parent(pen: Pen, camera: Camera, course: Course, since_drop: F64, spread: F64) {
  if since_drop >= 2.0 { return }
  position =
    course.drop_point + toward(-55.0) * (camera.pixels(36.0) + 30.0 * since_drop * since_drop)
  pen.global_alpha = 1.0 - since_drop / 2.0
  draw_bird(pen, camera, Falcon { position, heading: -55.0 }, :parent, spread)
  pen.global_alpha = 1
}

// The fledgling, `seconds` along her track.
pub fn draw_dive(
  pen: Pen,
  camera: Camera,
  course: Course,
  track: [Snapshot],
  seconds: F64,
  has_guide: Bool,
) {
  now = snapshot_at(track, seconds)
  draw_sight(pen, now, course.towers)
  if has_guide { draw_guide(pen, camera, now.falcon, now.marker.last_seen) }
  draw_trail(pen, camera, track[..tick_at(track, seconds) + 1])
  draw_parent(pen, camera, course, seconds, 1.0)
  draw_marker(pen, camera, now.marker, 1.0 - seconds / F64(course.fall_seconds))
  draw_wake(pen, camera, now.falcon, seconds)
  draw_bird(pen, camera, now.falcon, :fledgling, wing_spread(now.falcon))
}
