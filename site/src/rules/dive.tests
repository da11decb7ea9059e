import ./course { Wind }
import ./lesson { Lesson }
import ./pilot { hold_in_band }
import ./tower { Tower }

const gusty = Wind { angle: 90.0, swing: 120.0, drift: 12 }
const calm = Wind { angle: 0.0, swing: 0.0, drift: 1 }

fn course_in(wind: Wind, distance: F64, towers: List<Tower> = []) -> Course {
  Course { towers, drop_point: Vector { x: distance }, wind, fall_seconds: 10 }
}

fn after(take dive: Dive, ticks: Int, controls: Controls = Controls {}) -> Dive {
  for _ in 0..ticks { dive.tick(controls) }
  dive
}

fn is_within_reach(dive: Dive) -> Bool {
  dive.falcon.position.distance_to(dive.scrap.position) <= 14.0
}

test "flying into a scrap that she has watched catches it, and nothing afterward undoes that" {
  watching =
    after(Dive(course_in(calm, 300.0), 0.0, 1), 300, controls: Controls { is_turning_head: true })
  var dive = after(watching, 300)
  expect dive.outcome == some(:caught) and dive.ticks < 350
  dive.give_up()
  expect dive.outcome == some(:caught)
}

test "she flies past a scrap that she hasn't sized up, and may come round again" {
  var dive = Dive(Course { ..course_in(calm, 100.0), fall_seconds: 30 }, 0.0, 1)
  while not is_within_reach(dive) { dive.tick(Controls {}) }
  passed = after(dive, 100)
  expect passed.outcome is none
    and passed.scrap.position.x.is_near(dive.scrap.position.x + 2.0, 1e-6)

  dive = passed
  while dive.outcome is none {
    bank = dive.falcon.bank_toward(dive.falcon.position.angle_to(dive.marker.last_seen))
    dive.tick(Controls { bank, is_turning_head: true })
  }

  expect dive.outcome == some(:caught)
}

// This spiral has the scrap in sight from its first tick, and reaches it just inside five seconds.
test "within reach, she flies on at her 249th tick of sight and catches at her 250th, even at the street" {
  var dive = Dive(Course { ..course_in(calm, 240.0), fall_seconds: each(5, 10) }, 40.0, 1)
  for _ in 0..249 { dive.tick(hold_in_band(dive, :left)) }
  expect dive.marker.ticks_watched == 249 and is_within_reach(dive) and dive.outcome is none
  dive.tick(hold_in_band(dive, :left))
  expect dive.marker.ticks_watched == 250 and dive.outcome == some(:caught)
}

test "a scrap that she never reaches is missed as it meets the street" {
  dive = after(Dive(course_in(calm, 200.0), 90.0, 1), 499)
  expect dive.outcome is none and dive.flight() is none
  expect after(dive, 1).outcome == some(:missed(:fell))
}

test "flying into a tower is a miss" {
  dive = after(Dive(course_in(calm, 200.0, towers: [Tower(100.0, 0.0, 20.0, 20.0)]), 0.0, 1), 600)
  expect dive.outcome == some(:missed(:tower)) and 87.0 < dive.falcon.position.x < 89.0
}

test "a scrap that's snatched on the last tick is a catch, and not a miss as well" {
  expect judge(Vector {}, Vector { x: 14.0 }, true, course_in(calm, 0.0), 500) == some(:caught)
  expect judge(Vector {}, Vector { x: 14.1 }, true, course_in(calm, 0.0), 500)
    == some(:missed(:fell))
  expect judge(Vector {}, Vector { x: 14.0 }, false, course_in(calm, 0.0), 500)
    == some(:missed(:fell))
}

test "flying straight at a distant scrap loses it, and turning her head finds it again" {
  blind = after(Dive(course_in(gusty, 600.0), 0.0, 1), 200)
  expect blind.marker.last_seen == Vector { x: 600.0 } and blind.marker.radius() == 48.0
  looking = after(blind, 50, controls: Controls { is_turning_head: true })
  expect looking.marker.is_in_sight() and looking.marker.last_seen == looking.scrap.position
}

// A player's hands, for a fifth of a second.
type Move = left | right | level | look

fn controls_for(move: Move) -> Controls {
  match move {
    :left => Controls { bank: -1.0 }
    :right => Controls { bank: 1.0 }
    :level => Controls {}
    :look => Controls { is_turning_head: true }
  }
}

test "the real scrap is always inside the guess" (moves: List<Move>, seed: u16) {
  var dive = Dive(course_in(gusty, 300.0, towers: [Tower(300.0, 70.0, 60.0, 40.0)]), -40.0, seed)
  for move in moves {
    for _ in 0..10 {
      dive.tick(controls_for(move))
      expect dive.marker.last_seen.distance_to(dive.scrap.position) <= dive.marker.radius() + 1e-6
    }
  }
}

test "the real scrap is inside the guess in every lesson, to the end of the dive" (
  aim: i8,
  moves: List<Move>,
  seed: u32,
) {
  var dive = Dive(each(Lesson.all).course(seed), F64(aim) / 2.0, seed)
  while dive.outcome is none {
    dive.tick(controls_for(moves.get(dive.ticks / 10) else Move.level))
    expect dive.marker.last_seen.distance_to(dive.scrap.position) <= dive.marker.radius() + 1e-6
  }
}

test "until she sees a scrap, its gusts change nothing that she does" (
  moves: List<Move>,
  seed: u16,
) {
  course = course_in(gusty, 900.0)
  var one = Dive(course, 0.0, seed), other = Dive(course, 0.0, Int(seed) + 1)
  for move in moves {
    for _ in 0..10 {
      one.tick(controls_for(move))
      other.tick(controls_for(move))
      expect one.falcon == other.falcon
      if one.marker.is_in_sight() or other.marker.is_in_sight() { return }
      expect one.marker == other.marker
    }
  }
}

// The spec's rules of sight and drag, judged from where she really went. It shares no code with
// them, and takes her course from her path, whatever her heading is said to be.
test "she sees a scrap only off the beak that she pays for, and always does in clear air" (
  lesson: Lesson,
  aim: i8,
  moves: List<Move>,
  seed: u32,
) {
  var dive = Dive(Course { ..lesson.course(seed), towers: [] }, F64(aim) / 2.0, seed)
  var ticks_seen = 0
  for move in moves + [Move.right, :right, :right, :look, :look, :left, :left, :left, :left] {
    for _ in 0..10 {
      before = copy dive.falcon
      if dive.outcome is not none { return }
      dive.tick(controls_for(move))
      (step, to_scrap) =
        (dive.falcon.position - before.position, dive.scrap.position - dive.falcon.position)
      head = F64(dive.falcon.head)

      // Gravity gives 25 m/s², and drag cancels that at 75 m/s if her head is straight.
      (speed, drag) = (F64(before.speed) / 1000.0, 1.0 + head.abs() / 25.0 + head * head / 4000.0)
      wanted_speed = speed + 25.0 * (1.0 - drag * speed * speed / (75.0 * 75.0)) / 50.0
      expect (step.x.hypot(step.y) * 50.0).is_near(wanted_speed, 0.007)

      beak = step.y.atan2(step.x) + head.to_radians()
      distance = to_scrap.x.hypot(to_scrap.y)
      ahead = (to_scrap.x * beak.cos() + to_scrap.y * beak.sin()) / distance
      is_in_band = ahead >= (48.0).to_radians().cos()
        and (ahead <= (32.0).to_radians().cos() or distance <= 55.0)
      expect dive.marker.is_in_sight() == is_in_band
      if is_in_band { ticks_seen += 1 }
      expect dive.marker.ticks_watched == ticks_seen
    }
  }
}
