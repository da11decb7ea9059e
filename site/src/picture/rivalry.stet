// Her best, flown again. Only the bird is drawn, and nothing here is given today's dive.
import browser
import ../rules/flight { Flight, snapshot_at }
import ../rules/vector { Vector }
import ./bird { draw_bird, wing_spread }
import ./camera { Camera }
import ./pen { Label, Pen, best_green, draw_label, stroke_line }

fn draw_path(pen: Pen, camera: Camera, best: Flight) {
  stroke_line(pen, best.path(), best_green.css(0.45), camera.pixels(2.0), dashes: [14.0, 9.0])
}

// On the balcony she'd be under the fledgling, so there the path has her tag.
pub fn draw_best_path(pen: Pen, camera: Camera, best: Flight) {
  draw_path(pen, camera, best)
  draw_tag(pen, camera, best.track[best.ticks() / 2].falcon.position, 16.0)
}

// She's where she was after `seconds` on that day, or else where she made her catch.
pub fn draw_rival(pen: Pen, camera: Camera, best: Flight, seconds: F64) {
  falcon = snapshot_at(best.track, seconds).falcon
  draw_path(pen, camera, best)
  draw_bird(pen, camera, falcon, :rival, wing_spread(falcon))
  draw_tag(pen, camera, falcon.position, 20.0 + 14.0 * camera.zoom)
}

// The word goes `below` pixels under the place.
fn draw_tag(pen: Pen, camera: Camera, place: Vector, below: F64) {
  draw_label(pen, camera, place, Label {
    text: "BEST",
    font: "bold 11px system-ui, sans-serif",
    color: best_green,
    below,
    outline: 3.0,
  })
}
