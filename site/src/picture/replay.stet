// A finished dive, with the ghost and her best beside it. Only now is the scrap's real path shown.
import browser
import ../rules/course { Course }
import ../rules/flight { Flight, snapshot_at, tick_at }
import ../rules/review { Review }
import ../rules/vector { Vector, toward }
import ./bird { draw_bird, wing_spread }
import ./camera { Camera }
import ./eyesight { draw_scrap }
import ./pen {
  Pen, best_green, cream, fill_circle, ghost_blue, glow, gold, scrap_red, stroke_line, trace_circle,
}
import ./rivalry { draw_rival }
import ./scene { draw_dive }
import ./trails { draw_trail }

const ticks_between_sight_lines = 9
const burst_seconds = 1.4
const fireworks = 12

pub fn draw_replay(pen: Pen, camera: Camera, course: Course, review: Review, seconds: F64) {
  (flight, scrap) = (review.flight, review.scrap_at(seconds))
  draw_sight_lines(pen, camera, flight, tick_at(flight.track, seconds))
  stroke_line(pen, review.longer().scrap_path, cream.css(0.9), camera.pixels(2.0), dashes: [
    0.01, camera.pixels(4.5),
  ])
  if review.best is some(best) { draw_rival(pen, camera, best, seconds) }
  draw_ghost(pen, camera, review.ghost, seconds)
  if seconds < flight.seconds() {
    stroke_line(pen, flight.path(), cream.css(0.25), camera.pixels(1.2))
    draw_dive(pen, camera, course, flight.track, seconds, false)
    fill_circle(pen, scrap, camera.pixels(3.5), scrap_red.css())
  } else {
    draw_ending(pen, camera, flight, scrap)
  }
}

// A thread to the scrap from each place where she saw it sideways. They weave the spiral's fan.
fn draw_sight_lines(pen: Pen, camera: Camera, flight: Flight, last_tick: Int) {
  for tick in 1..last_tick + 1 by ticks_between_sight_lines {
    snapshot = flight.track[tick]
    if snapshot.look() != :sideways { continue }
    stroke_line(
      pen,
      [snapshot.falcon.position, snapshot.marker.last_seen],
      gold.css(0.26),
      camera.pixels(1.0),
    )
  }
}

fn draw_ghost(pen: Pen, camera: Camera, ghost: Flight, seconds: F64) {
  path = ghost.path()
  stroke_line(pen, path, ghost_blue.css(0.6), camera.pixels(1.5), dashes: [
    camera.pixels(2.0), camera.pixels(7.0),
  ])
  stroke_line(pen, path[..tick_at(ghost.track, seconds) + 1], ghost_blue.css(), camera.pixels(2.5))
  falcon = snapshot_at(ghost.track, seconds).falcon
  draw_bird(pen, camera, falcon, :ghost, wing_spread(falcon))
}

fn draw_ending(pen: Pen, camera: Camera, flight: Flight, scrap: Vector) {
  draw_trail(pen, camera, flight.track)
  draw_scrap(pen, camera, scrap, 0.0)
  draw_bird(pen, camera, flight.last().falcon, :fledgling, 1.0)
}

// A ring and a puff of down, `age` seconds after a catch.
pub fn draw_burst(pen: Pen, camera: Camera, place: Vector, age: F64) {
  if not (0.0 <= age < burst_seconds) { return }
  left = 1.0 - age / burst_seconds
  radius = camera.pixels(110.0) * (1.0 - left * left * left)
  glow(pen, place, camera.pixels(120.0), gold, 0.5 * left)
  trace_circle(pen, place, radius)
  pen.stroke_style = gold.css(left * left)
  pen.line_width = camera.pixels(2.0)
  pen.stroke()
  for tuft in 0..22 {
    (angle, distance) = (F64(tuft) * 137.5, radius * (0.35 + F64(tuft % 5) * 0.14))
    from = place + toward(angle) * distance
    stroke_line(
      pen,
      [from, from + toward(angle + age * 200.0) * camera.pixels(7.0)],
      cream.css(left),
      camera.pixels(2.5),
    )
  }
}

// Fireworks run along her path from the balcony to the catch, `age` seconds after a new best.
pub fn draw_fireworks(pen: Pen, camera: Camera, flight: Flight, age: F64) {
  for number in 1..=fireworks {
    left = 1.0 - (age - F64(number) * 0.11) / burst_seconds
    if not (0.0 < left <= 1.0) { continue }
    place = flight.track[flight.ticks() * number / fireworks].falcon.position
    radius = camera.pixels(46.0) * (1.0 - left * left * left)
    color = if number % 2 == 0 { best_green } else { gold }
    glow(pen, place, camera.pixels(50.0), color, 0.35 * left)
    for spark in 0..12 {
      ray = toward(F64(spark * 30 + number * 11)) * radius
      stroke_line(pen, [place + ray * 0.7, place + ray], color.css(left), camera.pixels(2.0))
    }
  }
}
