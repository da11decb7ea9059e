import ./course { balcony }
import ./tower { clear_distance }

test "every city has a view of the drop, and a spiral that earns three feathers" (seed: u32) {
  course = make_course(seed)
  ghost = fly_straight(course, seed)
  expect Eye.all.any(eye => count_feathers(fly_spiral(course, seed, eye), ghost) == 3)
  expect clear_distance(course.towers, balcony, 0.0, 2000.0) > course.drop_point.x
}

test "cities differ, and are seldom bare" {
  courses = List.filled_by(100, seed => make_course(seed))
  expect courses[0].towers != courses[1].towers
  expect courses.count(course => course.towers.size >= 8) >= 85
}
