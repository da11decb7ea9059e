// Keeps the logbook in the browser, where every tab shares it.
import json
import ./rules/attempt { Attempt }
import ./rules/entry { ScrapId }
import ./rules/lesson { Lesson }
import ./rules/logbook { Logbook }
import ./rules/review { Review }
import ./saving

live saved = saving.slot("logbook", Logbook(), json.try_decode<Logbook>, json.encode<Logbook>)

// Whether the page opened without the logbook that was saved. Later damage doesn't count, since the
// page then keeps the one that it has read.
pub var was_unreadable = @saved.is_unreadable

// The scrap that this tab has in the air.
var in_air: Attempt? = none

// Those that have ended since this tab last saved, oldest first.
var unsaved: List<Attempt> = []

pub live logbook = @saved.value
pub live tally = @logbook.tally(@in_air?.scrap)
pub live run = @logbook.run()

// Enters the new scrap, along with any endings that are still unsaved.
pub fn save_at_launch(lesson: Lesson) {
  scrap = ScrapId(Random.below(1_000_000_000_000_000))
  attempt = Attempt(scrap, lesson, @logbook.next_launch_time(Clock.now().ms()))
  @in_air = attempt
  save(@unsaved + [attempt])
}

// Enters how the dive ended, along with any earlier endings that are still unsaved.
pub fn save_at_ending(review: Review) {
  var attempt = @in_air.take() else panic("every dive begins with a drop")
  attempt.end(review)
  @unsaved.push(attempt)
  save(copy @unsaved)
}

fn save(attempts: [Attempt]) {
  @saved.change(it => it.record_all(attempts))
  if not @saved.has_failed { @unsaved.clear() }
}
