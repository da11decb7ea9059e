// The flight that the page opens on, which shows the idea.
import ./playback
import ./rules/lesson { Lesson }
import ./rules/pilot { fly_spiral }
import ./rules/review { Review }

pub const shown_lesson = Lesson.out_of_sight
const seed = 3

pub live review = fly()

fn fly() -> Review {
  course = shown_lesson.course(seed)
  Review(course, fly_spiral(course, seed, :right))
}

// It starts partway through, so that there's a curve to see at once.
task play {
  playback.show_moment(@review.flight.seconds() * 0.55)
  if not Window.matches_media("(prefers-reduced-motion: reduce)") { playback.toggle(@review) }
}
