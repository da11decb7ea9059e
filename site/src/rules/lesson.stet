// The lessons, in the order they're taught.
import json { Json }
import ./course { Course }
import ./courses
import ./open_sky

pub table Lesson | title: Str          | has_guide: Bool | keeps_best: Bool {
  sideways_look  | "The sideways look" | true            | true
  other_eye      | "The other eye"     | true            | true
  restless_scrap | "A restless scrap"  | false           | true
  out_of_sight   | "Out of sight"      | false           | true
  narrows        | "The narrows"       | false           | true
  change_of_eye  | "A change of eye"   | false           | true
  long_stoop     | "The long stoop"    | false           | true
  downtown       | "Downtown"          | false           | true
  open_sky       | "Open sky"          | false           | false
}

pub Lesson is Json

pub fn Lesson.number(self) -> Int { Int(self) + 1 }
pub fn Lesson.next(self) -> Lesson? { Lesson.all.get(Int(self) + 1) }

pub fn Lesson.advice(self) -> Str {
  match self {
    :sideways_look => "Don’t aim at the scrap. Turn until a band of sight lights it up, then launch, and keep banking so that it stays there. She can’t snatch it until she has watched it for 5 seconds in all. Once she’s ready, you may cut straight in."
    :other_eye => "She has a band for each eye, so there are always two spirals. Towers block the upper one. Only their sunlit tops reach her height."
    :restless_scrap => "The wind is up, and a guess goes stale fast. If you lose the scrap, turn her head for a moment to find it."
    :out_of_sight => "A tower will slide between her and the scrap. Hold your curve while the guess spreads, and she’ll pick it up again."
    :narrows => "The only good spiral threads a gap on her left. Each band has some width, so use its edges to line up."
    :change_of_eye => "Neither spiral is clear all the way. Set off to the left, then swing right and pass the scrap to her other eye."
    :long_stoop =>
      "It’s a long way, and the street comes up just too soon for a bird with her head turned."
    :downtown => "Gusts, blind spots and tight corners. Read the towers from the balcony, and choose your side."
    :open_sky => "She’s on her own now. Every scrap falls in a new city, and there’s always a spiral that gets through."
  }
}

// The seed only matters to the open sky. The other lessons are always in the same place.
pub fn Lesson.course(self, seed: Int) -> Course {
  match self {
    :sideways_look => courses.sideways_look
    :other_eye => courses.other_eye
    :restless_scrap => courses.restless_scrap
    :out_of_sight => courses.out_of_sight
    :narrows => courses.narrows
    :change_of_eye => courses.change_of_eye
    :long_stoop => courses.long_stoop
    :downtown => courses.downtown
    :open_sky => open_sky.make_course(seed)
  }
}
