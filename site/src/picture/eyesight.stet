// What the falcon can see, and what she believes. Nothing here is given the real scrap.
import browser
import math { tau }
import ../rules/falcon { ticks_per_second }
import ../rules/flight { Snapshot }
import ../rules/marker { Marker, seconds_to_size_up }
import ../rules/sight { band_angle, band_half_width, near_range }
import ../rules/tower { Tower, clear_distance }
import ../rules/vector { Vector, toward, turn_between }
import ./camera { Camera }
import ./pen {
  Color, Label, Pen, coral, cream, draw_label, fill_circle, fill_polygon, glow, gold, in_pixels,
  mist, scrap_red, stroke_line, trace_circle, trace_line,
}

// Her sight has no limit. This is just past the edge of any canvas.
const beam_length = 1600.0
const rays_in_fan = 40

// Over the blue of the city, this comes out as gold.
const sunbeam = Color(0xffb02e)

// The band that holds the scrap lights up: gold if that's free, and coral if her head is turned.
pub fn draw_sight(pen: Pen, snapshot: Snapshot, towers: [Tower]) {
  Snapshot { falcon, marker } = snapshot
  (eye, gaze) = (falcon.position, falcon.gaze())
  offset = turn_between(gaze, eye.angle_to(marker.last_seen))
  lit_color = if falcon.head == 0 { sunbeam } else { coral }
  pen.global_composite_operation = :screen
  for side in [-1.0, 1.0] {
    is_lit = marker.is_in_sight() and (offset - side * band_angle).abs() <= band_half_width
    band = fan(eye, gaze + side * band_angle, band_half_width, beam_length, towers)
    if is_lit { fill_fan(pen, band, lit_color, 0.7) } else { fill_fan(pen, band, mist, 0.2) }
  }

  fill_fan(pen, fan(eye, gaze, band_angle - band_half_width, near_range, towers), mist, 0.12)
  pen.global_composite_operation = :source_over
}

// The outline of a wedge of sight, starting from the eye, with the towers' shadows cut out of it.
fn fan(eye: Vector, middle: F64, half_width: F64, range: F64, towers: [Tower]) -> List<Vector> {
  var outline: List<Vector> = [eye]
  for ray in 0..=rays_in_fan {
    angle = middle + half_width * (2.0 * F64(ray) / F64(rays_in_fan) - 1.0)
    outline.push(eye + toward(angle) * clear_distance(towers, eye, angle, range))
  }

  outline
}

fn fill_fan(pen: Pen, outline: [Vector], color: Color, opacity: F64) {
  eye = outline[0]
  light = pen.create_radial_gradient(eye.x, eye.y, 0, eye.x, eye.y, 1000)
  light.add_color_stop(0, color.css(opacity))
  light.add_color_stop(0.3, color.css(opacity * 0.5))
  light.add_color_stop(1, color.css(opacity * 0.15))
  trace_line(pen, outline)
  pen.close_path()
  pen.fill_style = light
  pen.fill()
  pen.stroke_style = light
  pen.line_width = 1
  pen.stroke()
}

// The ring round the marker runs down as the scrap falls. `height` goes from 1 to 0.
pub fn draw_marker(pen: Pen, camera: Camera, marker: Marker, height: F64) {
  place = marker.last_seen
  if marker.is_in_sight() {
    draw_scrap(pen, camera, place, height * 30.0)
  } else {
    draw_guess(pen, camera, marker)
  }

  pen.begin_path()
  pen.arc(place.x, place.y, camera.pixels(17.0), -tau / 4.0, tau * (height - 0.25))
  pen.stroke_style = if marker.is_in_sight() { cream.css(0.9) } else { mist.css(0.5) }
  pen.line_width = camera.pixels(2.0)
  pen.stroke()
  draw_watching(pen, camera, marker)
}

// An outer ring fills as she watches, one arc for each second. Once she's ready it closes, and
// says so.
fn draw_watching(pen: Pen, camera: Camera, marker: Marker) {
  in_pixels(pen, camera, marker.last_seen, () => stroke_watching_ring(pen, marker))
  if not marker.is_sized_up() { return }
  draw_label(pen, camera, marker.last_seen, Label {
    text: "READY",
    font: "bold 14px system-ui, sans-serif",
    color: gold,
    below: -36.0,
    outline: 5.0,
  })
}

fn stroke_watching_ring(pen: Pen, marker: Marker) {
  pen.line_cap = :butt
  if marker.is_sized_up() { return stroke_watching_arc(pen, 0.0, 1.0, gold.css(), 5.0) }

  share = 1.0 / F64(seconds_to_size_up)
  seconds_watched = F64(marker.ticks_watched) / F64(ticks_per_second)
  for second in 0..seconds_to_size_up {
    (start, length) = ((F64(second) + 0.08) * share, 0.84 * share)
    filled = (seconds_watched - F64(second)).clamp(0.0, 1.0)
    stroke_watching_arc(pen, start, length, mist.css(0.6), 1.5)
    stroke_watching_arc(pen, start, length * filled, gold.css(), 5.0)
  }
}

// `start` and `length` are in turns, clockwise from the top.
fn stroke_watching_arc(pen: Pen, start: F64, length: F64, color: Str, width: F64) {
  pen.begin_path()
  pen.arc(0, 0, 27, tau * (start - 0.25), tau * (start + length - 0.25))
  pen.stroke_style = color
  pen.line_width = width
  pen.stroke()
}

// A morsel with a feather still on it. `spin` is in radians.
pub fn draw_scrap(pen: Pen, camera: Camera, place: Vector, spin: F64) {
  glow(pen, place, camera.pixels(36.0), gold, 0.6)
  in_pixels(pen, camera, place, () => {
    pen.rotate(spin)
    fill_polygon(
      pen,
      [
        Vector {},
        Vector { x: 6.0, y: -4.5 },
        Vector { x: 13.0, y: -3.0 },
        Vector { x: 8.0, y: 1.5 },
      ],
      cream.css(),
    )
    fill_circle(pen, Vector {}, 5.5, scrap_red.css())
    fill_circle(pen, Vector { x: -3.5, y: 2.5 }, 3.8, scrap_red.css())
  })
}

// A haze of places where the scrap might be, out to as far as the wind could have taken it.
fn draw_guess(pen: Pen, camera: Camera, marker: Marker) {
  (place, radius) = (marker.last_seen, marker.radius())
  fill_circle(pen, place, radius, mist.css(0.2))
  pen.stroke_style = mist.css(0.9)
  pen.line_width = camera.pixels(1.3)
  pen.set_line_dash([camera.pixels(4.0), camera.pixels(5.0)])
  pen.stroke()
  pen.set_line_dash(List<F64>())

  // Steps of the golden angle scatter the specks evenly.
  for speck in 1..=48 {
    offset = toward(F64(speck) * 137.5 + radius) * (radius * (F64(speck) / 52.0).sqrt())
    fill_circle(pen, place + offset, camera.pixels(1.2), cream.css(min(radius / 50.0, 0.55)))
  }

  draw_label(pen, camera, place, Label {
    text: "?",
    font: "italic 20px Georgia, serif",
    color: cream,
    below: 7.0,
  })
}
