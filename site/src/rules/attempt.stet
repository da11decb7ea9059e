// One scrap as its own tab knows it, which is all that's needed to enter it in any logbook.
import ./entry { ScrapId }
import ./feathers { FeatherCount, count_feathers }
import ./lesson { Lesson }
import ./review { Review }

pub type Attempt {
  pub readonly scrap: ScrapId,
  pub readonly lesson: Lesson,
  // In milliseconds of the device's clock.
  pub readonly launched_at: Int,
  pub readonly feathers: FeatherCount = 0,
}

pub fn Attempt.new(scrap: ScrapId, lesson: Lesson, launched_at: Int) -> Attempt {
  claim result == Attempt { scrap, lesson, launched_at, feathers: 0 }

  Attempt { scrap, lesson, launched_at }
}

pub fn Attempt.is_catch(self) -> Bool { @feathers > 0 }

pub fn Attempt.end(edit self, review: Review) {
  claim @is_catch() == (review.flight.outcome == :caught)
  claim identical(self, Attempt {
    ..old self,
    feathers: count_feathers(review.flight, review.ghost),
  })

  @feathers = count_feathers(review.flight, review.ghost)
}
