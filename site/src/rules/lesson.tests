import ./course { balcony }
import ./falcon { Controls }
import ./feathers { count_feathers }
import ./flight { Flight }
import ./pilot { Eye, fly, fly_spiral, fly_straight, hold_in_band }
import ./tower { clear_distance }

// The open sky has tests of its own.
const set_lessons = Lesson.all.filter(lesson => lesson != :open_sky)

// The flight that each lesson's advice describes.
fn as_advised(lesson: Lesson, seed: Int) -> Flight {
  course = lesson.course(seed)
  match lesson {
    :other_eye | :downtown => fly_spiral(course, seed, :left)
    :change_of_eye => fly(course, seed, -40.0, dive => {
      hold_in_band(dive, if dive.falcon.position.x < 210.0 { Eye.right } else { Eye.left })
    })
    else => fly_spiral(course, seed, :right)
  }
}

test "following the advice earns all three feathers" {
  (lesson, seed) = (each(set_lessons), each(0..25))
  expect count_feathers(as_advised(lesson, seed), fly_straight(lesson.course(seed), seed)) == 3
}

// She steers straight at the marker with her head straight, and is blind until she's close.
fn straight_at_marker(lesson: Lesson, seed: Int) -> Flight {
  fly(lesson.course(seed), seed, 0.0, dive => {
    Controls { bank: dive.falcon.bank_toward(dive.falcon.position.angle_to(dive.marker.last_seen)) }
  })
}

test "steering at the marker with her head straight is a miss in every lesson" {
  expect not straight_at_marker(each(Lesson.all), each(0..25)).is_catch()
}

// README.md says so. If the play is changed so that the spiral does win, change that too.
test "flying blind at the marker is quicker than a spiral, but never earns the third feather" {
  (lesson, seed) = (each(Lesson.all), each(0..25))
  (course, blind) = (lesson.course(seed), straight_at_marker(lesson, seed))
  expect count_feathers(blind, fly_straight(course, seed)) == 2
  for eye in Eye.all {
    spiral = fly_spiral(course, seed, eye)
    expect not spiral.is_catch() or blind.ticks() < spiral.ticks()
  }
}

test "the first lesson takes about 8.0 s flown blind, 9.6 s by the better spiral, and 12.2 s for the ghost" {
  seed = each(0..25)
  course = Lesson.sideways_look.course(seed)
  expect straight_at_marker(:sideways_look, seed).seconds().is_near(8.0, 0.2)
  expect fly_spiral(course, seed, :left).seconds().is_near(9.6, 0.3)
  expect fly_straight(course, seed).seconds().is_near(12.2, 0.2)
}

test "the drop can be seen from the balcony" {
  course = each(set_lessons).course(0)
  distance = balcony.distance_to(course.drop_point)
  expect clear_distance(course.towers, balcony, balcony.angle_to(course.drop_point), distance)
    == distance
}

test "the spirals that the advice warns of do meet a tower" {
  seed = each(0..25)
  for (lesson, eye) in [
    (Lesson.other_eye, Eye.right),
    (:narrows, :left),
    (:change_of_eye, :left),
    (:change_of_eye, :right),
  ] {
    expect fly_spiral(lesson.course(seed), seed, eye).outcome == :missed(:tower)
  }
}

test "the ghost makes her catch in the first lesson, and runs out of time in the long stoop" {
  seed = each(0..25)
  expect fly_straight(Lesson.sideways_look.course(seed), seed).is_catch()
  expect fly_straight(Lesson.long_stoop.course(seed), seed).outcome == :missed(:fell)
}

test "a tower hides the scrap for over a second in the lesson that promises it" {
  flight = fly_spiral(courses.out_of_sight, each(0..25), each(Eye.all))
  expect flight.track.count(snapshot => snapshot.look() == :blind) > 50
}
