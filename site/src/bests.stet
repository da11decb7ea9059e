// Keeps her bests in the browser, where every tab shares them. Each is saved by itself, so that
// damage to one costs nothing else.
import ./rules/best { Best, read_best }
import ./rules/flight { Flight }
import ./rules/lesson { Lesson }
import ./saving

// A list can't hold slots, so they're a chain, which is the one place that lists the lessons.
live to_first = chain(:sideways_look, none)
live to_second = chain(:other_eye, @to_first)
live to_third = chain(:restless_scrap, @to_second)
live to_fourth = chain(:out_of_sight, @to_third)
live to_fifth = chain(:narrows, @to_fourth)
live to_sixth = chain(:change_of_eye, @to_fifth)
live to_seventh = chain(:long_stoop, @to_sixth)
live all = chain(:downtown, @to_seventh)

// The lessons whose bests couldn't be read as the page opened.
pub var lost = @all.unreadable()

pub fn best_in(lesson: Lesson) -> Flight? { @all.best_in(lesson) }

// Keeps the flight if it's her best, and returns the newest saved one, which it was judged against.
pub fn judge(lesson: Lesson, flight: Flight) -> Flight? { @all.judge(lesson, flight) }

// Saves every best that couldn't be saved before, unless another tab has saved a quicker one since.
pub fn save_late() { @all.save_late() }

// The best of its `own` lesson. It passes on to the `rest` whatever is about any other.
helper chain(own: Lesson, rest: chain?) {
  live saved = saving.slot(
    "best/{own.name}",
    Best(own),
    text => read_best(own, text),
    best => best.saved_text(),
  )

  live unsaved = if @saved.has_failed { @saved.value.flight } else { none }

  pub fn unreadable() -> List<Lesson> {
    var lessons = rest?.unreadable() else []
    if @saved.is_unreadable { lessons.push(own) }
    lessons
  }

  pub fn best_in(lesson: Lesson) -> Flight? {
    if lesson == own { @saved.value.flight } else { rest?.best_in(lesson) }
  }

  pub fn judge(lesson: Lesson, flight: Flight) -> Flight? {
    if lesson != own { return rest?.judge(lesson, flight) }

    // `change` always saves, so a miss only reads. Otherwise it would save an empty best.
    if not flight.is_catch() {
      @saved.read_again()
      return @saved.value.flight
    }

    owed = @unsaved
    @saved.change(best => {
      if owed is some(earlier) { _ = best.judge(earlier) }
      best.judge(flight)
    })
  }

  pub fn save_late() {
    if rest is some(others) { others.save_late() }
    owed = @unsaved else return
    @saved.save_late(best => { _ = best.judge(owed) })
  }
}
