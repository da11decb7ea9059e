import ./course { Wind }
import ./lesson { Lesson }
import ./marker { Drift }
import ./tower { Tower }

fn after_ten_seconds(wind: Wind, seed: Int, towers: List<Tower> = []) -> Vector {
  course = Course { towers, drop_point: Vector {}, wind, fall_seconds: 10 }
  var scrap = Scrap(course.drop_point, seed)
  for _ in 0..500 { scrap.drift(course) }
  scrap.position
}

test "a steady wind carries a scrap straight along" {
  end = after_ten_seconds(Wind { angle: 90.0, swing: 0.0, drift: 7 }, 1)
  expect end.distance_to(Vector { y: 70.0 }) < 0.001
}

test "a seed always gives the same gusts, and another seed gives others" {
  wind = Wind { angle: 0.0, swing: 120.0, drift: 10 }
  expect after_ten_seconds(wind, 1) == after_ten_seconds(wind, 1)
  expect after_ten_seconds(wind, 1).distance_to(after_ten_seconds(wind, 2)) > 1.0
}

test "a scrap slides along a wall, well clear of it" {
  wall = Tower(60.0, 0.0, 20.0, 900.0)
  end = after_ten_seconds(Wind { angle: 30.0, swing: 0.0, drift: 10 }, 1, towers: [wall])
  expect end.x.is_near(28.0, 0.2) and end.y.is_near(50.0, 0.001)
}

// A guess is proved to spread at the wind's speed, so a scrap that's never faster can't leave it,
// whenever she looks away.
fn expect_no_faster_than_wind(course: Course, seed: Int) {
  var scrap = Scrap(course.drop_point, seed)
  for _ in 0..course.fall_seconds * 50 {
    before = copy scrap.position
    scrap.drift(course)
    expect before.distance_to(scrap.position) <= F64(course.wind.drift) / 50.0 + 1e-9
  }
}

test "a scrap never outruns its lesson's wind" (seed: u32) {
  expect_no_faster_than_wind(each(Lesson.all).course(seed), seed)
}

test "a scrap never outruns any wind, even along a wall" (
  angle: i16,
  swing: u8,
  drift: Drift,
  seed: u32,
) {
  wind = Wind { angle: F64(angle), swing: F64(swing), drift }
  towers: List<Tower> = [Tower(60.0, 0.0, 20.0, 90.0), Tower(-20.0, -70.0, 60.0, 60.0)]
  expect_no_faster_than_wind(Course { towers, drop_point: Vector {}, wind, fall_seconds: 30 }, seed)
}
