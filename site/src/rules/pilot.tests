import ./course { Wind }
import ./vector { Vector }

const open_air = Course {
  towers: [],
  drop_point: Vector { x: 520.0 },
  wind: Wind { angle: 90.0, swing: 60.0, drift: 4 },
  fall_seconds: 20,
}

test "the spiral is longer than the ghost's way to the scrap, and quicker" (seed: u16) {
  (spiral, straight) =
    (fly_spiral(open_air, seed, each(Eye.left, Eye.right)), fly_straight(open_air, seed))
  expect spiral.is_catch() and straight.is_catch()
  expect spiral.meters() > 1.15 * straight.meters()
  expect spiral.seconds() < straight.seconds() - 1.0
}

// A path that keeps a point 40 degrees off its course is 1 / cos 40° times the distance it closes.
test "the spiral is as long as a logarithmic one" {
  still = Course { ..open_air, wind: Wind { angle: 90.0, swing: 0.0, drift: 1 } }
  expect fly_spiral(still, 1, :right).meters().is_near(506.0 * 1.305, 30.0)
}

test "the spiral never turns her head, and the ghost's is turned nearly all the way" {
  expect fly_spiral(open_air, 1, :left).percent(:head_turned) == 0
  expect fly_spiral(open_air, 1, :left).percent(:sideways) >= 90
  expect fly_straight(open_air, 1).percent(:head_turned) >= 90
}

test "the ghost chases the very same scrap" (seed: u16) {
  (spiral, straight) = (fly_spiral(open_air, seed, :left), fly_straight(open_air, seed))
  expect straight.scrap_path[..spiral.scrap_path.size] == spiral.scrap_path
}

test "the ghost flies past a scrap that she reaches too soon, and catches it once she's ready" {
  ghost = fly_straight(Course { ..open_air, drop_point: Vector { x: 150.0 }, fall_seconds: 30 }, 1)
  expect ghost.track[180].falcon.position.distance_to(ghost.scrap_path[180]) < 14.0
  expect ghost.is_catch() and ghost.last().marker.ticks_watched >= 250
}
