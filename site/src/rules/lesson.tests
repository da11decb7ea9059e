import ./course { balcony }
import ./dive { Dive }
import ./falcon { Controls }
import ./feathers { count_feathers }
import ./flight { Flight }
import ./pilot { Eye, fly, fly_spiral, fly_straight, hold_in_band }
import ./tower { clear_distance }

// The open sky has tests of its own.
const set_lessons = Lesson.all.filter(lesson => lesson != :open_sky)

// The flight that each lesson's advice describes.
fn as_advised(lesson: Lesson, seed: Int) -> Flight {
  course = lesson.course(seed)
  match lesson {
    :other_eye | :downtown => fly_spiral(course, seed, :left)
    :change_of_eye => fly(course, seed, -40.0, dive => {
      hold_in_band(dive, if dive.falcon.position.x < 210.0 { Eye.right } else { Eye.left })
    })
    else => fly_spiral(course, seed, :right)
  }
}

test "following the advice earns all three feathers" {
  (lesson, seed) = (each(set_lessons), each(0..25))
  expect count_feathers(as_advised(lesson, seed), fly_straight(lesson.course(seed), seed)) == 3
}

fn at_marker(dive: Dive, is_turning_head: Bool = false) -> Controls {
  bank = dive.falcon.bank_toward(dive.falcon.position.angle_to(dive.marker.last_seen))
  Controls { bank, is_turning_head }
}

test "steering at the marker with her head straight is a miss in every lesson" {
  (lesson, seed) = (each(Lesson.all), each(0..25))
  expect not fly(lesson.course(seed), seed, 0.0, dive => at_marker(dive)).is_catch()
}

test "in the first lesson, a spiral until she's ready and then straight in earns three feathers" {
  (course, seed) = (courses.sideways_look, each(0..25))
  flight = fly(course, seed, 40.0, dive => {
    if dive.marker.is_sized_up() { at_marker(dive) } else { hold_in_band(dive, :left) }
  })

  expect 8.6 <= flight.seconds() <= 9.0 and count_feathers(flight, fly_straight(course, seed)) == 3
}

test "in the first lesson, turning her head until she's ready is slower, and earns two" {
  (course, seed) = (courses.sideways_look, each(0..25))
  flight =
    fly(course, seed, 0.0, dive => at_marker(dive, is_turning_head: not dive.marker.is_sized_up()))
  expect 9.8 <= flight.seconds() <= 10.1 and count_feathers(flight, fly_straight(course, seed)) == 2
}

test "the first lesson takes about 9.6 s by the whole of the better spiral, and 12.2 s for the ghost" {
  (course, seed) = (courses.sideways_look, each(0..25))
  expect fly_spiral(course, seed, :left).seconds().is_near(9.6, 0.3)
  expect fly_straight(course, seed).seconds().is_near(12.2, 0.2)
}

test "the drop can be seen from the balcony" {
  course = each(set_lessons).course(0)
  distance = balcony.distance_to(course.drop_point)
  expect clear_distance(course.towers, balcony, balcony.angle_to(course.drop_point), distance)
    == distance
}

test "the spirals that the advice warns of do meet a tower" {
  seed = each(0..25)
  for (lesson, eye) in [
    (Lesson.other_eye, Eye.right),
    (:narrows, :left),
    (:change_of_eye, :left),
    (:change_of_eye, :right),
  ] {
    expect fly_spiral(lesson.course(seed), seed, eye).outcome == :missed(:tower)
  }
}

test "the ghost makes her catch in the first lesson, and runs out of time in the long stoop" {
  seed = each(0..25)
  expect fly_straight(Lesson.sideways_look.course(seed), seed).is_catch()
  expect fly_straight(Lesson.long_stoop.course(seed), seed).outcome == :missed(:fell)
}

test "a tower hides the scrap for over a second in the lesson that promises it" {
  flight = fly_spiral(courses.out_of_sight, each(0..25), each(Eye.all))
  expect flight.track.count(snapshot => snapshot.look() == :blind) > 50
}
