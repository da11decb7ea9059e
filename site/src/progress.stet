// Keeps the logbook in the browser, where every tab shares it.
import storage
import ./rules/lesson { Lesson }
import ./rules/logbook { Logbook }
import ./rules/review { Review }

live saved = storage.slot("logbook", Logbook())

// The number of the scrap that this tab has in the air.
var in_air: Int? = none

pub live logbook = @saved.value
pub live tally = @logbook.tally(@in_air)

pub fn record_drop() { @in_air = @saved.change(it => it.record_drop()) }

pub fn record_ending(lesson: Lesson, review: Review) {
  scrap = @in_air.take() else return

  // A miss was saved when the scrap was dropped.
  if review.flight.is_catch() { @saved.change(it => it.record_ending(scrap, lesson, review)) }
}
