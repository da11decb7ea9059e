// What became of every scrap, and her feathers in each lesson. The page saves this.
//
// A scrap is written down as a miss when it's dropped, and corrected if she catches it. So it has
// exactly one entry even if the page is closed halfway through the dive.
import format { Flat }
import json { Json }
import ./attempt { Attempt }
import ./entry { End, ScrapId }
import ./feathers { FeatherCount }
import ./lesson { Lesson }
import ./run { Launches, Run, longest_never_shrinks }

pub type Logbook {
  pub readonly ends: List<End> = [],
  // Whose the last entries are, in the same order. Any before those were saved without ids.
  ids: List<ScrapId> = [],
  feathers_by_lesson: Map<Text, FeatherCount> = Map(),
  // What the run is counted from. Its fields are saved beside these.
  open_sky: Flat<Launches> = Flat(Launches()),
}
  claim @ids.size <= @ends.size
  claim every entry in @open_sky.value.entries { 0 <= entry < @ends.size }
  claim every later in 1..@open_sky.value.entries.size {
    @open_sky.value.entries[later - 1] < @open_sky.value.entries[later]
  }

  // Nothing takes away a feather, an entry or a catch, even a method that's added later.
  claim every method {
    every lesson: Lesson { @feathers(lesson) >= old @feathers(lesson) }
  }
  claim every method {
    @ends.size >= old @ends.size
      and every number, end in old @ends { end == :missed or @ends[number] == :caught }
  }

  // Her longest run never shrinks. run.stet says why.
  claim every method { @run().longest >= old @run().longest }

  // Nothing moves a scrap to another entry.
  claim every method {
    every scrap in old @ids { @entry_of(scrap) == (old self).entry_of(scrap) }
  }

  // No other method adds an entry, a catch or a feather. app.stet says who records a dive.
  claim every method except [record_drop, record_ending, record_all] {
    @ends == old @ends and @ids == old @ids and @open_sky_entries() == old @open_sky_entries()
  }
  claim every method except [record_ending, record_all, award] {
    identical(@feathers_by_lesson, old @feathers_by_lesson)
  }

pub Logbook is Json

pub fn Logbook.new() -> Logbook {
  claim result.ends.is_empty() and every lesson: Lesson { result.feathers(lesson) == 0 }
  claim result.run() == Run { current: 0, longest: 0 }

  Logbook {}
}

spec fn Logbook.open_sky_entries(self) -> [Int] { @open_sky.value.entries }

// The scrap's place in `ends`.
fn Logbook.entry_of(self, scrap: ScrapId) -> Int? { @ends.size - @ids.size + try @ids.find(scrap) }

// No two scraps share an entry, so one's catch is never put down to another.
pub proof fn entries_are_apart(logbook: Logbook, one: ScrapId, other: ScrapId) {
  claim if logbook.entry_of(one) is some(entry) {
    0 <= entry < logbook.ends.size and (one == other or logbook.entry_of(other) != some(entry))
  }
}

// Gives the scrap an entry, unless it has one.
fn Logbook.record_drop(edit self, attempt: Attempt) {
  spec scrap = attempt.scrap
  claim if (old self).entry_of(scrap) is none {
    @ends == old @ends + [End.missed] and @entry_of(scrap) == some(old @ends.size)
  } else {
    identical(self, old self)
  }

  // It counts toward the run just if it's dropped in the open sky.
  claim if (old self).entry_of(scrap) is none and attempt.lesson == :open_sky {
    @open_sky_entries() == old @open_sky_entries() + [old @ends.size]
      and @open_sky.value.times.get(old @ends.size) == some(attempt.launched_at)
  } else {
    @open_sky_entries() == old @open_sky_entries()
  }

  if @ids.has(attempt.scrap) { return }
  if attempt.lesson == :open_sky { @open_sky.value.add(@ends, attempt.launched_at) }

  @ends.push(:missed)
  @ids.push(attempt.scrap)
}

// A catch corrects the scrap's own entry, and its feathers go to the lesson that was flown.
fn Logbook.record_ending(edit self, attempt: Attempt) {
  spec scrap = attempt.scrap
  spec lesson = attempt.lesson
  spec is_catch = attempt.is_catch()
  spec was_lost = (old self).entry_of(scrap) is none

  // No scrap ends as neither, whatever has become of the logbook since it was dropped.
  claim @entry_of(scrap) is some(entry) and (@ends[entry] == :caught or not is_catch)

  claim @ends.size == old @ends.size + (if was_lost { 1 } else { 0 })
  claim every number, end in @ends {
    is_corrected = is_catch and @entry_of(scrap) == some(number)
    (end == :caught) == (is_corrected or (old @ends).get(number) == some(End.caught))
  }

  claim @feathers(lesson) == max(old @feathers(lesson), attempt.feathers)
  claim every other: Lesson { other == lesson or @feathers(other) == old @feathers(other) }
  claim if was_lost and lesson == :open_sky {
    @open_sky_entries() == old @open_sky_entries() + [old @ends.size]
  } else {
    @open_sky_entries() == old @open_sky_entries()
  }

  claim if not is_catch and not was_lost { identical(self, old self) }

  // Its entry is missing if storage was cleared during the dive, or the drop wasn't saved.
  @record_drop(attempt)
  if not attempt.is_catch() { return }
  spec before_catch = @open_sky.value.ends_in_order(@ends)
  @ends[@entry_of(attempt.scrap) else panic("it has just been entered")] = :caught
  @award(attempt.lesson, attempt.feathers)
  proof longest_never_shrinks(before_catch, @open_sky.value.ends_in_order(@ends))
}

// Enters whatever it lacks of these scraps. One that's still in the air is entered as a miss.
pub fn Logbook.record_all(edit self, attempts: [Attempt]) {
  // However late they come, none of their scraps, catches or feathers is left out.
  claim every attempt in attempts { @holds(attempt) }

  // No scrap is counted twice: a new entry is that of one of these, which had none.
  claim every number in old @ends.size..@ends.size {
    any attempt in attempts {
      @entry_of(attempt.scrap) == some(number) and (old self).entry_of(attempt.scrap) is none
    }
  }

  // The open sky's list gains the new entries that are its own, and no others.
  claim @open_sky_entries().starts_with(old @open_sky_entries())
  claim every number in old @ends.size..@ends.size {
    any attempt in attempts {
      @entry_of(attempt.scrap) == some(number)
        and @open_sky_entries().has(number) == (attempt.lesson == :open_sky)
    }
  }

  claim every entry in @open_sky_entries() {
    entry >= old @ends.size or old @open_sky_entries().has(entry)
  }

  // Every new catch and feather is one that they earned.
  claim every number, end in @ends {
    end == :missed or (old @ends).get(number) == some(End.caught) or any attempt in attempts {
      attempt.is_catch() and @entry_of(attempt.scrap) == some(number)
    }
  }

  claim every lesson: Lesson {
    @feathers(lesson) == old @feathers(lesson) or any attempt in attempts {
      attempt.lesson == lesson and attempt.feathers == @feathers(lesson)
    }
  }

  // The drops go first, or a catch could join up a run that a miss further on should have ended.
  for attempt in attempts { @record_drop(attempt) }
  for attempt in attempts { @record_ending(attempt) }
}

spec fn Logbook.holds(self, attempt: Attempt) -> Bool {
  @entry_of(attempt.scrap) is some(entry)
    and (@ends[entry] == :caught or not attempt.is_catch())
    and @feathers(attempt.lesson) >= attempt.feathers
}

pub fn Logbook.feathers(self, lesson: Lesson) -> FeatherCount {
  @feathers_by_lesson.get(lesson.name) else 0
}

// The first lesson in which she has never made a catch, or else the last one.
pub fn Logbook.first_unfinished(self) -> Lesson {
  Lesson.all.first_where(lesson => @feathers(lesson) == 0) else Lesson.all[Lesson.all.size - 1]
}

fn Logbook.award(edit self, lesson: Lesson, feathers: FeatherCount) {
  claim @feathers(lesson) == max(old @feathers(lesson), feathers)
  claim every other: Lesson { other == lesson or @feathers(other) == old @feathers(other) }

  @feathers_by_lesson[lesson.name] = max(@feathers(lesson), feathers)
}

pub fn Logbook.run(self) -> Run { @open_sky.value.run(@ends) }

pub fn Logbook.next_launch_time(self, now: Int) -> Int { @open_sky.value.next_time(now) }

pub data Tally { catches: Int, misses: Int }

// Counts every scrap but the one that's still in the air.
pub fn Logbook.tally(self, in_air: ScrapId?) -> Tally {
  spec is_falling = in_air is some(scrap)
    and any number, end in @ends { @entry_of(scrap) == some(number) and end == :missed }
  claim result.catches == @ends.count(end => end == :caught)
  claim result.misses >= 0
  claim result.catches + result.misses == @ends.size - (if is_falling { 1 } else { 0 })

  Tally {
    catches: @ends.count(end => end == :caught),
    misses: @ends.count(end => end == :missed) - (if @is_unsettled(in_air) { 1 } else { 0 }),
  }
}

fn Logbook.is_unsettled(self, in_air: ScrapId?) -> Bool {
  in_air is some(scrap) and @entry_of(scrap) is some(entry) and @ends[entry] == :missed
}
