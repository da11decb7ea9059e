const block = Tower(100.0, 0.0, 40.0, 20.0)

test "a ray stops at the nearest wall in its way" {
  towers = [Tower(300.0, 0.0, 40.0, 20.0), block]
  expect clear_distance(towers, Vector {}, 0.0, 500.0) == 80.0
  expect clear_distance(towers, Vector {}, 0.0, 50.0) == 50.0
}

test "a ray isn't stopped by a tower that's behind it or beside it" {
  expect clear_distance([block], Vector {}, 180.0, 500.0) == 500.0
  expect clear_distance([block], Vector { y: 11.0 }, 0.0, 500.0) == 500.0
}

test "a ray stops where a slow walk along it first meets the tower" {
  degrees = each(0..360)
  (start, angle) = (Vector { x: 60.5, y: -30.25 }, F64(degrees))
  var walked = 0.0
  while walked < 200.0 and not block.covers(start + toward(angle) * walked) { walked += 0.01 }
  expect clear_distance([block], start, angle, 200.0).is_near(walked, 0.02)
}

test "a margin reaches out from all four walls" {
  side = each(-1.0, 1.0)
  expect block.covers(Vector { x: 100.0 + side * 22.9, y: side * 12.9 }, margin: 3.0)
  expect not block.covers(Vector { x: 100.0 + side * 23.1 }, margin: 3.0)
  expect not block.covers(Vector { x: 100.0, y: side * 13.1 }, margin: 3.0)
}
