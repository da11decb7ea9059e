// Makes a new city for each scrap. It flies a good dive first, and then builds round it.
import random { Rng }
import ./course { Course, Wind, home_tower }
import ./feathers { count_feathers }
import ./pilot { Eye, fly_spiral, fly_straight }
import ./tower { Tower }
import ./vector { Vector }

const sites_to_try = 70

// How much room a tower leaves round the flights, and round its neighbors.
const room = 34.0

// `seed` has to be the one that picks the scrap's gusts too.
pub fn make_course(seed: Int) -> Course {
  var rng = random.stream(seed, 1)
  eye = if rng.chance(0.5) { Eye.left } else { Eye.right }
  var course = empty_course(edit rng)
  spiral = fly_spiral(course, seed, eye)
  course.fall_seconds = (spiral.seconds() * 1.3).ceil().to_int_clamped(1, 30)

  ghost = fly_straight(course, seed)
  view_of_drop = List.filled_by(50, step => course.drop_point * (F64(step) / 50.0))
  keep_clear = spiral.path() + ghost.path() + ghost.scrap_path + view_of_drop
  for _ in 0..sites_to_try {
    tower = random_tower(course.drop_point.x, edit rng)
    if has_room(tower, course.towers, keep_clear) { course.towers.push(tower) }
  }

  // A tower can still spoil the spiral by hiding the scrap, so the newest go until none does.
  while course.towers.size > 1 and count_feathers(fly_spiral(course, seed, eye), ghost) < 3 {
    course.towers.truncate(course.towers.size - 1)
  }

  course
}

fn empty_course(edit rng: Rng) -> Course {
  Course {
    towers: [home_tower],
    drop_point: Vector { x: 560.0 + 240.0 * rng.float() },
    wind: Wind {
      angle: 360.0 * rng.float(),
      swing: 80.0 + 90.0 * rng.float(),
      drift: 6 + rng.below(7),
    },
    fall_seconds: 30,
  }
}

fn random_tower(distance: F64, edit rng: Rng) -> Tower {
  (x, y) = (60.0 + (distance + 60.0) * rng.float(), 640.0 * (rng.float() - 0.5))
  Tower(x, y, 46.0 + 44.0 * rng.float(), 46.0 + 44.0 * rng.float())
}

fn has_room(tower: Tower, others: [Tower], keep_clear: [Vector]) -> Bool {
  margin = room + max(tower.width, tower.depth) / 2.0
  not others.any(other => other.covers(tower.center, margin: margin))
    and not keep_clear.any(point => tower.covers(point, margin: room))
}
