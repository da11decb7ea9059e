// What became of every scrap, and her best in each lesson. This is what the page saves.
//
// A scrap is written down as a miss when it's dropped, and corrected if she catches it. So it has
// exactly one entry even if the page is closed halfway through the dive.
import json { Json }
import ./feathers { FeatherCount, count_feathers }
import ./lesson { Lesson }
import ./review { Review }

pub type End = caught | missed
pub End is Json

pub type Logbook {
  // A scrap's number is its place in this list.
  pub readonly ends: List<End> = [],
  feathers_by_lesson: Map<Text, FeatherCount> = Map(),
}
  // Nothing takes away a feather, an entry or a catch, even a method that's added later.
  claim every method {
    every lesson: Lesson { @feathers(lesson) >= old @feathers(lesson) }
  }
  claim every method {
    @ends.size >= old @ends.size
      and every number, end in old @ends { end == :missed or @ends[number] == :caught }
  }

pub Logbook is Json

pub fn Logbook.new() -> Logbook {
  claim result.ends.is_empty() and every lesson: Lesson { result.feathers(lesson) == 0 }

  Logbook {}
}

// Returns the new scrap's number.
pub fn Logbook.record_drop(edit self) -> Int {
  claim result == old @ends.size and @ends == old @ends + [End.missed]
  claim identical(@feathers_by_lesson, old @feathers_by_lesson)

  @ends.push(:missed)
  @ends.size - 1
}

// A catch corrects the scrap's own entry, and its feathers go to the lesson that was flown.
pub fn Logbook.record_ending(edit self, scrap: Int, lesson: Lesson, review: Review) {
  spec is_catch = review.flight.outcome == :caught

  // No scrap ends as neither, whatever has become of the logbook since it was dropped.
  claim @ends.get(scrap) is some(end) and (end == :caught or not is_catch)

  claim @ends.size == old @ends.size
  claim every number, end in @ends {
    end == if number == scrap and is_catch { End.caught } else { (old @ends)[number] }
  }

  claim @feathers(lesson) == max(old @feathers(lesson), count_feathers(review.flight, review.ghost))
  claim every other: Lesson { other == lesson or @feathers(other) == old @feathers(other) }
  claim if not is_catch { identical(self, old self) }

  if not review.flight.is_catch() { return }
  @record_catch(scrap)
  @award(lesson, count_feathers(review.flight, review.ghost))
}

// The number is unknown only if the saved logbook was wiped during the dive.
fn Logbook.record_catch(edit self, scrap: Int) {
  claim @ends.size == old @ends.size
  claim every number, end in @ends {
    end == if number == scrap { End.caught } else { (old @ends)[number] }
  }

  claim identical(@feathers_by_lesson, old @feathers_by_lesson)

  if 0 <= scrap < @ends.size { @ends[scrap] = :caught }
}

pub fn Logbook.feathers(self, lesson: Lesson) -> FeatherCount {
  @feathers_by_lesson.get(lesson.name) else 0
}

// The first lesson in which she has never made a catch, or else the last one.
pub fn Logbook.first_unfinished(self) -> Lesson {
  Lesson.all.first_where(lesson => @feathers(lesson) == 0) else Lesson.all[Lesson.all.size - 1]
}

fn Logbook.award(edit self, lesson: Lesson, feathers: FeatherCount) {
  claim @feathers(lesson) == max(old @feathers(lesson), feathers)
  claim every other: Lesson { other == lesson or @feathers(other) == old @feathers(other) }
  claim @ends == old @ends

  @feathers_by_lesson[lesson.name] = max(@feathers(lesson), feathers)
}

pub data Tally { catches: Int, misses: Int }

// Counts every scrap but the one that's still in the air.
pub fn Logbook.tally(self, in_air: Int?) -> Tally {
  spec is_falling = any number, end in @ends { in_air == some(number) and end == :missed }
  claim result.catches == @ends.count(end => end == :caught)
  claim result.misses >= 0
  claim result.catches + result.misses == @ends.size - (if is_falling { 1 } else { 0 })

  Tally {
    catches: @ends.count(end => end == :caught),
    misses: @ends.count(end => end == :missed) - (if @is_unsettled(in_air) { 1 } else { 0 }),
  }
}

fn Logbook.is_unsettled(self, scrap: Int?) -> Bool {
  scrap is some(number) and @ends.get(number) == some(End.missed)
}
