import ./vector { toward }

fn sees(degrees: Int, distance: F64, towers: [Tower] = []) -> Bool {
  can_see(Vector {}, 170.0, toward(170.0 + F64(degrees)) * distance, towers)
}

test "far away, she sees only from 32 to 48 degrees off her beak" {
  side = each(-1, 1)
  for degrees in [33, 40, 47] { expect sees(side * degrees, 400.0) }
  for degrees in [0, 31, 49, 90, 140, 180] { expect not sees(side * degrees, 400.0) }
}

test "close up, she sees straight ahead too, but not behind" {
  expect sees(0, 54.0) and sees(-20, 54.0) and sees(47, 54.0)
  expect not sees(0, 56.0) and not sees(49, 10.0) and not sees(180, 10.0)
}

test "a tower hides what's behind it, and not what's in front of it" {
  tower = Tower { center: toward(210.0) * 200.0, width: 40.0, depth: 40.0 }
  expect sees(40, 100.0, [tower])
  expect not sees(40, 400.0, [tower])
  expect sees(-40, 400.0, [tower])
}
