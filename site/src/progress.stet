// Keeps the logbook in the browser, where every tab shares it.
import storage
import ./rules/lesson { Lesson }
import ./rules/logbook { Logbook, ScrapId }
import ./rules/review { Review }

live saved = storage.slot("logbook", Logbook())

// Whether the page opened without the logbook that was saved. Later damage doesn't count, since the
// page then keeps the one that it has read.
pub var was_unreadable = @saved.is_unreadable

// The scrap that this tab has in the air.
var in_air: ScrapId? = none

pub live logbook = @saved.value
pub live tally = @logbook.tally(@in_air)
pub live run = @logbook.run()

pub fn record_drop(lesson: Lesson) {
  scrap = ScrapId(Random.below(1_000_000_000_000_000))
  @in_air = scrap
  @saved.change(it => it.record_drop(scrap, lesson))
}

pub fn record_ending(lesson: Lesson, review: Review) {
  scrap = @in_air.take() else panic("every dive begins with a drop")
  @saved.change(it => it.record_ending(scrap, lesson, review))
}
