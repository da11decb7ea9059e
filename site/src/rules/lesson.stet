// The lessons, in the order they're taught.
import ./course { Course, Wind, home_tower }
import ./tower { Tower }
import ./vector { Vector }

pub table Lesson | title: Str          | has_guide: Bool {
  sideways_look  | "The sideways look" | true
  other_eye      | "The other eye"     | true
  restless_scrap | "A restless scrap"  | false
  out_of_sight   | "Out of sight"      | false
  narrows        | "The narrows"       | false
  change_of_eye  | "A change of eye"   | false
  long_stoop     | "The long stoop"    | false
  downtown       | "Downtown"          | false
}

pub fn Lesson.number(self) -> Int { Int(self) + 1 }
pub fn Lesson.next(self) -> Lesson? { Lesson.all.get(Int(self) + 1) }

pub fn Lesson.advice(self) -> Str {
  match self {
    :sideways_look => "Don't aim at the scrap. Turn until a band of sight lights it up, then launch, and keep banking so that it stays there."
    :other_eye => "She has a band for each eye, so there are always two spirals. Towers stand in the northern one."
    :restless_scrap => "The wind is up, and a guess goes stale fast. If you lose the scrap, turn her head for a moment to find it."
    :out_of_sight => "A tower will slide between her and the scrap. Hold your curve while the guess spreads, and she'll pick it up again."
    :narrows => "The only good spiral threads a gap to the north. Each band has some width, so use its edges to line up."
    :change_of_eye => "Neither spiral is clear all the way. Set off to the north, then swing right and pass the scrap to her other eye."
    :long_stoop =>
      "It's a long way, and the street comes up just too soon for a bird with her head turned."
    :downtown => "Gusts, blind spots and tight corners. Read the towers from the balcony, and choose your side."
  }
}

pub fn Lesson.course(self) -> Course {
  (distance, fall_seconds, wind) = conditions(self)
  Course {
    towers: [home_tower] + towers_of(self),
    drop_point: Vector { x: distance },
    wind,
    fall_seconds,
  }
}

// How far off the scrap is dropped, how many seconds it falls, and the wind that carries it.
table conditions(lesson: Lesson) -> (F64, Int, Wind) {
  :sideways_look  => (520.0, 16, Wind { angle: 70.0, swing: 60.0, drift: 4 })
  :other_eye      => (540.0, 15, Wind { angle: 20.0, swing: 70.0, drift: 6 })
  :restless_scrap => (520.0, 16, Wind { angle: 0.0, swing: 170.0, drift: 14 })
  :out_of_sight   => (600.0, 16, Wind { angle: 180.0, swing: 110.0, drift: 9 })
  :narrows        => (620.0, 15, Wind { angle: 180.0, swing: 60.0, drift: 6 })
  :change_of_eye  => (680.0, 17, Wind { angle: 160.0, swing: 70.0, drift: 6 })
  :long_stoop     => (920.0, 18, Wind { angle: 180.0, swing: 140.0, drift: 7 })
  :downtown       => (700.0, 15, Wind { angle: 170.0, swing: 120.0, drift: 10 })
}

fn towers_of(lesson: Lesson) -> List<Tower> {
  match lesson {
    :sideways_look => [
      Tower(90.0, -215.0, 70.0, 70.0), Tower(350.0, -265.0, 96.0, 60.0),
      Tower(150.0, 235.0, 90.0, 64.0), Tower(440.0, 285.0, 64.0, 76.0),
      Tower(680.0, -150.0, 64.0, 84.0),
    ]
    :other_eye => [
      Tower(170.0, -115.0, 70.0, 80.0), Tower(320.0, -150.0, 84.0, 110.0),
      Tower(480.0, -190.0, 64.0, 64.0), Tower(90.0, 225.0, 76.0, 60.0),
      Tower(400.0, 275.0, 100.0, 60.0),
    ]
    :restless_scrap => [
      Tower(60.0, -190.0, 60.0, 84.0), Tower(300.0, -275.0, 80.0, 64.0),
      Tower(110.0, 215.0, 70.0, 70.0), Tower(350.0, 280.0, 110.0, 56.0),
    ]
    :out_of_sight => [
      Tower(280.0, -72.0, 70.0, 44.0), Tower(280.0, 72.0, 70.0, 44.0),
      Tower(100.0, -220.0, 70.0, 70.0), Tower(180.0, 260.0, 90.0, 60.0),
      Tower(620.0, -255.0, 64.0, 80.0), Tower(650.0, 245.0, 76.0, 76.0),
    ]
    :narrows => [
      Tower(310.0, -95.0, 56.0, 56.0), Tower(310.0, -255.0, 80.0, 110.0),
      Tower(190.0, 120.0, 76.0, 110.0), Tower(350.0, 175.0, 90.0, 130.0),
      Tower(110.0, -225.0, 64.0, 64.0), Tower(540.0, 205.0, 64.0, 64.0),
    ]
    :change_of_eye => [
      Tower(150.0, 125.0, 90.0, 130.0), Tower(430.0, -205.0, 90.0, 170.0),
      Tower(575.0, -170.0, 70.0, 90.0), Tower(90.0, -220.0, 64.0, 64.0),
      Tower(330.0, 235.0, 84.0, 70.0), Tower(660.0, 235.0, 70.0, 70.0),
    ]
    :long_stoop => [
      Tower(330.0, -95.0, 60.0, 60.0), Tower(520.0, 120.0, 70.0, 56.0),
      Tower(130.0, -235.0, 76.0, 76.0), Tower(170.0, 260.0, 84.0, 64.0),
      Tower(560.0, -360.0, 110.0, 70.0), Tower(620.0, 365.0, 70.0, 84.0),
      Tower(960.0, -290.0, 70.0, 70.0), Tower(990.0, 270.0, 80.0, 64.0),
    ]
    :downtown => [
      Tower(130.0, -95.0, 64.0, 64.0), Tower(270.0, -170.0, 70.0, 90.0),
      Tower(420.0, -115.0, 60.0, 70.0), Tower(440.0, -255.0, 84.0, 70.0),
      Tower(600.0, -215.0, 64.0, 64.0), Tower(70.0, 150.0, 60.0, 70.0),
      Tower(230.0, 72.0, 44.0, 44.0), Tower(230.0, 245.0, 80.0, 80.0),
      Tower(400.0, 112.0, 50.0, 44.0), Tower(410.0, 295.0, 90.0, 70.0),
      Tower(600.0, 280.0, 64.0, 70.0), Tower(800.0, 160.0, 64.0, 84.0),
      Tower(790.0, -150.0, 70.0, 70.0),
    ]
  }
}
