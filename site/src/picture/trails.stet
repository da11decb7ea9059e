// The lines that a flight leaves on the sky.
import browser
import ../rules/falcon { Falcon }
import ../rules/flight { Look, Snapshot }
import ../rules/sight { band_angle }
import ../rules/vector { Vector, toward }
import ./camera { Camera }
import ./pen { Color, Pen, coral, cream, gold, mist, stroke_line }

table color_of(look: Look) -> Color {
  :sideways    => gold
  :head_turned => coral
  :blind       => mist
}

// Her path, with each stretch colored by how she was looking.
pub fn draw_trail(pen: Pen, camera: Camera, track: [Snapshot]) {
  var start = 0
  for end in 1..track.size {
    look = track[end].look()
    if end + 1 < track.size and track[end + 1].look() == look { continue }
    stretch = track[start..end + 1].map(snapshot => snapshot.falcon.position)
    stroke_line(pen, stretch, color_of(look).css(0.16), camera.pixels(9.0))
    stroke_line(pen, stretch, color_of(look).css(), camera.pixels(3.0))
    start = end
  }
}

// The spiral that would hold `target` in the band on whichever side it lies.
pub fn draw_guide(pen: Pen, camera: Camera, falcon: Falcon, target: Vector) {
  offset = if falcon.bearing_of(target) >= 0.0 { -band_angle } else { band_angle }
  var point = falcon.position, points = List<Vector>()
  while point.distance_to(target) > 12.0 {
    points.push(point)
    point += toward(point.angle_to(target) + offset) * (point.distance_to(target) * 0.03)
  }

  // Drawn from the far end, the dots stay still as she flies along them.
  stroke_line(pen, points.reversed(), cream.css(0.6), camera.pixels(2.4), dashes: [0.01, 10.0])
}

// Torn air streams from a turned head, and more of it the further it's turned.
pub fn draw_wake(pen: Pen, camera: Camera, falcon: Falcon, seconds: F64) {
  if falcon.head == 0 { return }
  strength = F64(falcon.head.abs()) / 40.0
  (back, across) = (toward(falcon.heading + 180.0), toward(falcon.heading + 90.0))
  for wisp in [-2.0, -1.0, 1.0, 2.0] {
    points = List.filled_by(14, step => {
      along = F64(step)
      ripple = (along * 1.1 - seconds * 24.0 + wisp * 2.0).sin() * along * 0.25
      falcon.position
        + back * (along * 3.4 - 8.0)
        + across * ((wisp * along.sqrt() * 2.6 + ripple) * strength)
    })

    stroke_line(pen, points, coral.css(0.55), camera.pixels(1.3))
  }
}
