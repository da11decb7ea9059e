import random
import ./lesson { Lesson }
import ./vector { toward }

fn sees(degrees: Int, distance: F64, towers: [Tower] = []) -> Bool {
  can_see(Vector {}, 170.0, toward(170.0 + F64(degrees)) * distance, towers)
}

test "far away, she sees only from 32 to 48 degrees off her beak" {
  side = each(-1, 1)
  for degrees in [33, 40, 47] { expect sees(side * degrees, 400.0) }
  for degrees in [0, 31, 49, 90, 140, 180] { expect not sees(side * degrees, 400.0) }
}

test "the edges of her sight are sharp, whichever way she faces" {
  (gaze, side) = (each(-725.0, -180.0, 0.0, 170.0, 359.0), each(-1.0, 1.0))
  for (degrees, distance, is_seen) in [
    (31.99, 400.0, false), (32.01, 400.0, true), (47.99, 400.0, true), (48.01, 400.0, false),
    (0.0, 54.99, true), (0.0, 55.01, false), (47.99, 10.0, true), (48.01, 10.0, false),
  ] {
    expect can_see(Vector {}, gaze, toward(gaze + side * degrees) * distance, []) == is_seen
  }
}

test "close up, she sees straight ahead too, but not behind" {
  expect sees(0, 54.0) and sees(-20, 54.0) and sees(47, 54.0)
  expect not sees(0, 56.0) and not sees(49, 10.0) and not sees(180, 10.0)
}

test "a tower hides what's behind it, and not what's in front of it" {
  tower = Tower { center: toward(210.0) * 200.0, width: 40.0, depth: 40.0 }
  expect sees(40, 100.0, [tower])
  expect not sees(40, 400.0, [tower])
  expect sees(-40, 400.0, [tower])
}

// Whether a walk in steps of half a meter comes less than `margin` outside any tower.
fn walk_meets_tower(from: Vector, angle: F64, meters: Int, towers: [Tower], margin: F64) -> Bool {
  for step in 0..=2 * meters {
    place = from + toward(angle) * (F64(step) / 2.0)
    for tower in towers {
      (across, down) = ((place.x - tower.center.x).abs(), (place.y - tower.center.y).abs())
      if max(across - tower.width / 2.0, down - tower.depth / 2.0) < margin { return true }
    }
  }

  false
}

// A line that only grazes a tower could go either way.
test "in every lesson, any tower in the way hides a scrap, near or far, and nothing else does" {
  towers = each(Lesson.all).course(1).towers
  var rng = random.new(1)
  for _ in 0..400 {
    eye = Vector { x: 900.0 * rng.float(), y: 600.0 * rng.float() - 300.0 }
    (angle, meters) = (360.0 * rng.float(), 1 + rng.below(if rng.chance(0.5) { 55 } else { 900 }))
    if can_see(eye, angle - 40.0, eye + toward(angle) * F64(meters), towers) {
      expect not walk_meets_tower(eye, angle, meters, towers, -0.5)
    } else {
      expect walk_meets_tower(eye, angle, meters, towers, 0.5)
    }
  }
}
