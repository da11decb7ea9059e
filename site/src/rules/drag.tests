fn settled_speed(head: HeadTurn) -> Speed {
  var speed: Speed = launch_speed
  for _ in 0..2000 { speed = speed_after_tick(speed, head) }
  speed
}

expect drag_percent(0) == 100
expect drag_percent(1) == 104
expect drag_percent(40) == 300
expect drag_percent(-40) == 300

// Top speed falls with the square root of drag, and 75 / √3 is 43.3.
test "a dive settles at 75 m/s with her head straight, and at 43.3 with it turned 40 degrees" {
  expect settled_speed(0) == 75_000
  expect settled_speed(40) / 100 == 433
}
