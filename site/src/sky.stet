// The canvas, and the loop that paints it.
import browser
import ./picture/camera { Camera }
import ./picture/pen { look_through }
import ./picture/scene
import ./picture/streets { make_street_tile }
import ./rules/falcon { Falcon }
import ./rules/flight { Snapshot }
import ./rules/marker { Marker }
import ./rules/course { balcony }
import ./rules/lesson { Lesson }
import ./rules/vector { Vector }

pub view Sky() {
  <canvas role="img" aria-label="The city from above" on.mount={await animate(element)}></canvas>
}

fn animate(canvas: HTMLCanvasElement) {
  pen = canvas.get_context("2d") else return
  tile = make_street_tile()
  course = Lesson.sideways_look.course()
  loop {
    now = await Window.next_frame()
    (size, pixel_ratio) = fit_to_screen(canvas)
    camera = Camera.framing([balcony, course.drop_point], 130.0, size)
    look_through(pen, camera, pixel_ratio)
    scene.draw_city(pen, camera, course, tile)
    perched = Snapshot {
      falcon: Falcon { heading: -40.0 },
      marker: Marker.seen_at(course.drop_point),
    }

    scene.draw_perch(pen, camera, course, perched, true, now / 1000.0)
  }
}

// Gives the canvas as many pixels as the screen has, up to two for each CSS pixel. Returns its size
// in CSS pixels, and that ratio.
fn fit_to_screen(canvas: HTMLCanvasElement) -> (Vector, F64) {
  size = Vector { x: F64(canvas.client_width), y: F64(canvas.client_height) }
  ratio = min(window.device_pixel_ratio, 2.0)
  (width, height) =
    ((size.x * ratio).to_int_clamped(1, 8192), (size.y * ratio).to_int_clamped(1, 8192))
  if canvas.width != width { canvas.width = width }
  if canvas.height != height { canvas.height = height }
  (size, ratio)
}
