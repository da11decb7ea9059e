// The canvas, and the loop that moves the game on and paints it.
import browser
import ./game
import ./hands
import ./picture/camera { Camera }
import ./picture/pen { Pen, look_through }
import ./picture/replay { draw_burst, draw_fireworks, draw_replay }
import ./picture/rivalry { draw_best_path, draw_rival }
import ./picture/scene
import ./picture/streets { make_streets }
import ./playback
import ./rival
import ./rules/course { balcony }
import ./rules/falcon { tick_seconds }
import ./rules/flight { snapshot_at }
import ./rules/vector { Vector }

// A hidden tab gets no frames, so a longer gap than this, in milliseconds, counts as this.
const longest_frame = 100.0

// The touch pad's buttons reach this many pixels up the canvas. style.css has their size.
const touch_pad_height = 70.0

pub view Sky() {
  <canvas
    class.steering={game.is_perched or game.is_diving}
    role="img"
    aria-label="The city from above"
    on.mount={await animate(element)}
    on.pointerdown={hands.press_sky(event)}
    on.pointermove={hands.point(event)}
    on.pointerleave={hands.stop_pointing(event)}
  ></canvas>
}

fn animate(canvas: HTMLCanvasElement) {
  pen = canvas.get_context("2d") else return
  streets = make_streets() else return
  var camera = Camera {}
  var last_frame = await Window.next_frame()
  loop {
    now = await Window.next_frame()
    seconds = min(now - last_frame, longest_frame) / 1000.0
    last_frame = now
    game.advance(seconds, hands.steering(camera))

    (size, pixel_ratio) = fit_to_screen(canvas)
    camera.follow(wanted_camera(size), seconds)
    look_through(pen, camera, pixel_ratio)
    scene.draw_city(pen, camera, game.course, streets)
    draw_stage(pen, camera, now / 1000.0)
  }
}

// During a dive the camera follows the marker, since following the scrap would give it away.
fn wanted_camera(size: Vector) -> Camera {
  match game.stage {
    :perched(_) if game.lesson != :open_sky => {
      has_touch_pad = Window.matches_media("(any-pointer: coarse)")
      Camera.surveying(game.course, size, if has_touch_pad { touch_pad_height } else { 0.0 })
    }
    :perched(_) => {
      drop = game.course.drop_point
      widest = Vector { x: drop.x / 2.0, y: drop.x * 0.24 }
      Camera.framing([balcony, drop, widest, Vector { ..widest, y: -widest.y }], 110.0, size)
    }
    :diving(dive, seconds_flown) => {
      now = snapshot_at(dive.track, shown_seconds(seconds_flown))
      height = 1.0 - seconds_flown / F64(dive.course.fall_seconds)
      Camera { ..Camera.framing([now.falcon.position, now.marker.last_seen], 175.0, size), height }
    }
    :welcome(review) | :over(review) => Camera.framing(review.places(), 90.0, size)
  }
}

// The picture runs one tick behind the dive, so that it can glide from each tick to the next.
fn shown_seconds(seconds_flown: F64) -> F64 { max(seconds_flown - tick_seconds, 0.0) }

fn draw_stage(pen: Pen, camera: Camera, clock: F64) {
  has_guide = game.lesson.has_guide
  match game.stage {
    :perched(_) => {
      if rival.flight is some(best) { draw_best_path(pen, camera, best) }
      scene.draw_perch(pen, camera, game.course, game.snapshot, has_guide, clock)
    }
    :diving(dive, seconds_flown) => {
      seconds = shown_seconds(seconds_flown)
      if rival.flight is some(best) { draw_rival(pen, camera, best, seconds) }
      scene.draw_dive(pen, camera, game.course, dive.track, seconds, has_guide)
    }
    :welcome(review) | :over(review) => {
      draw_replay(pen, camera, game.course, review, playback.seconds)
      flight = review.flight
      if flight.is_catch() and playback.since_ending is some(age) {
        draw_burst(pen, camera, flight.last().falcon.position, age)
        if game.standing is some(:new_best(_)) { draw_fireworks(pen, camera, flight, age) }
      }
    }
  }
}

// Gives the canvas as many pixels as the screen has, up to two for each CSS pixel. Returns its size
// in CSS pixels, and that ratio.
fn fit_to_screen(canvas: HTMLCanvasElement) -> (Vector, F64) {
  size = Vector { x: F64(canvas.client_width), y: F64(canvas.client_height) }
  ratio = min(window.device_pixel_ratio, 2.0)
  (width, height) =
    ((size.x * ratio).to_int_clamped(1, 8192), (size.y * ratio).to_int_clamped(1, 8192))
  if canvas.width != width { canvas.width = width }
  if canvas.height != height { canvas.height = height }
  (size, ratio)
}
