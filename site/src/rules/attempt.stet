// One scrap as its own tab knows it, which is all that's needed to enter it in any logbook.
import ./feathers { FeatherCount, count_feathers }
import ./lesson { Lesson }
import ./logbook { ScrapId }
import ./review { Review }

pub type Attempt {
  pub readonly scrap: ScrapId,
  pub readonly lesson: Lesson,
  pub readonly feathers: FeatherCount = 0,
}

pub fn Attempt.new(scrap: ScrapId, lesson: Lesson) -> Attempt {
  claim result.scrap == scrap and result.lesson == lesson and not result.is_catch()

  Attempt { scrap, lesson }
}

pub fn Attempt.is_catch(self) -> Bool { @feathers > 0 }

pub fn Attempt.end(edit self, review: Review) {
  claim @is_catch() == (review.flight.outcome == :caught)
  claim identical(self, Attempt {
    ..old self,
    feathers: count_feathers(review.flight, review.ghost),
  })

  @feathers = count_feathers(review.flight, review.ghost)
}
