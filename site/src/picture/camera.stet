// Which part of the city the canvas shows. The camera looks down on the level at which the falcon
// flies, and things below that level are drawn smaller.
import ../rules/course { Course }
import ../rules/vector { Vector }

const closest_zoom = 2.6

pub data Camera {
  center: Vector = Vector {},
  // Pixels to a meter.
  zoom: F64 = 1.0,
  // The canvas's size, in CSS pixels.
  size: Vector = Vector {},
  // This is 1 at the balcony, and 0 at the street.
  height: F64 = 1.0,
}

// The closest view that shows all the points, with `margin` meters round them.
pub fn Camera.framing(points: [Vector], margin: F64, size: Vector) -> Camera {
  var low = points[0], high = points[0]
  for point in points {
    low = Vector { x: min(low.x, point.x), y: min(low.y, point.y) }
    high = Vector { x: max(high.x, point.x), y: max(high.y, point.y) }
  }

  fit = min(size.x / (high.x - low.x + 2.0 * margin), size.y / (high.y - low.y + 2.0 * margin))
  Camera { center: low.blend(high, 0.5), zoom: fit.clamp(0.05, closest_zoom), size }
}

// Shows the drop and every tower's top, clear of the `covered` pixels at the foot of the canvas.
pub fn Camera.surveying(course: Course, size: Vector, covered: F64) -> Camera {
  // Her parent hovers beyond the drop, and the margin leaves room for the towers' masts.
  var points: List<Vector> = [course.drop_point + Vector { x: 80.0 }]
  for tower in course.towers {
    half = Vector { x: tower.width, y: tower.depth } / 2.0
    points.extend([tower.center - half, tower.center + half])
  }

  clear = Camera.framing(points, 25.0, size - Vector { y: covered })
  Camera { ..clear, center: clear.center + Vector { y: clear.pixels(covered / 2.0) }, size }
}

// Glides toward another view. If the canvas has changed size, it jumps there.
pub fn Camera.follow(edit self, wanted: Camera, seconds: F64) {
  share = if @size == wanted.size { 1.0 - (-3.5 * seconds).exp() } else { 1.0 }
  @center = @center.blend(wanted.center, share)
  @zoom += (wanted.zoom - @zoom) * share
  @height += (wanted.height - @height) * share
  @size = wanted.size
}

pub fn Camera.to_world(self, pixel: Vector) -> Vector { @center + (pixel - @size / 2.0) / @zoom }

// A length in meters that takes up this many pixels.
pub fn Camera.pixels(self, count: F64) -> F64 { count / @zoom }

// Where a point appears if it's on a level that's drawn at `scale`, which is under 1 for a lower
// one. Walls run toward a point near the bottom of the canvas, as if the camera leaned back a bit.
pub fn Camera.at_level(self, point: Vector, scale: F64) -> Vector {
  @vanishing_point().blend(point, scale)
}

// The streets grow as the camera falls toward them.
pub fn Camera.street_scale(self) -> F64 { 1.0 / (1.08 + 0.55 * @height) }

pub fn Camera.vanishing_point(self) -> Vector { @center + Vector { y: 210.0 } }

test "a framing fits the points and their margin, and a pixel maps back to its place" {
  points = [Vector { x: 0.0, y: 20.0 }, Vector { x: 300.0, y: -20.0 }]
  camera = Camera.framing(points, 50.0, Vector { x: 800.0, y: 600.0 })
  expect camera.zoom == 2.0
  expect camera.to_world(Vector { x: 100.0, y: 340.0 }) == points[0]
}
