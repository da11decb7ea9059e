// Keeps her bests in the browser, where every tab shares them. Each is saved by itself, so that
// damage to one costs nothing else.
import storage
import ./rules/best { Best, read_best }
import ./rules/flight { Flight }
import ./rules/lesson { Lesson }
import ./saving

helper saved_best(lesson: Lesson) {
  live key = "best/{lesson.name}"

  live slot = storage.slot(
    @key,
    Best(lesson),
    from_text: text => read_best(lesson, text),
    to_text: best => best.saved_text(),
    shows_notice: false,
  )

  pub live flight = @slot.value.flight
  pub live unreadable = if @slot.is_unreadable { some(lesson) } else { none }

  // `change` always saves, so a miss only reads. Otherwise it would save an empty best.
  pub fn judge(flight: Flight) -> Flight? {
    if not flight.is_catch() {
      @slot.read_again()
      return @flight
    }

    standing = @slot.change(it => it.judge(flight))
    saving.report(@key, @slot.has_failed)
    standing
  }

  // If there's still no room, the notice isn't repeated, since an earlier dive has brought it.
  pub fn save_late() {
    if not @slot.has_failed { return }
    var newest =
      saving.read_newest(@key, Best(lesson), text => read_best(lesson, text)) else Best(lesson)
    if @flight is some(unsaved) { _ = newest.judge(unsaved) }
    @slot.set(newest)
    if not @slot.has_failed { saving.report(@key, false) }
  }
}

// A list can't hold slots, so each has a name.
live sideways_look = saved_best(:sideways_look)
live other_eye = saved_best(:other_eye)
live restless_scrap = saved_best(:restless_scrap)
live out_of_sight = saved_best(:out_of_sight)
live narrows = saved_best(:narrows)
live change_of_eye = saved_best(:change_of_eye)
live long_stoop = saved_best(:long_stoop)
live downtown = saved_best(:downtown)

// The lessons whose bests couldn't be read as the page opened.
pub var lost = [
  @sideways_look.unreadable, @other_eye.unreadable, @restless_scrap.unreadable,
  @out_of_sight.unreadable, @narrows.unreadable, @change_of_eye.unreadable, @long_stoop.unreadable,
  @downtown.unreadable,
].filter_map(lesson => lesson)

pub fn best_in(lesson: Lesson) -> Flight? {
  match lesson {
    :sideways_look => @sideways_look.flight
    :other_eye => @other_eye.flight
    :restless_scrap => @restless_scrap.flight
    :out_of_sight => @out_of_sight.flight
    :narrows => @narrows.flight
    :change_of_eye => @change_of_eye.flight
    :long_stoop => @long_stoop.flight
    :downtown => @downtown.flight
    :open_sky => none
  }
}

// Saves any best that couldn't be saved before, unless another tab has saved a quicker one since.
fn save_late() {
  @sideways_look.save_late()
  @other_eye.save_late()
  @restless_scrap.save_late()
  @out_of_sight.save_late()
  @narrows.save_late()
  @change_of_eye.save_late()
  @long_stoop.save_late()
  @downtown.save_late()
}

// Keeps the flight if it's her best, and returns the newest saved one, which it was judged against.
pub fn judge(lesson: Lesson, flight: Flight) -> Flight? {
  save_late()
  match lesson {
    :sideways_look => @sideways_look.judge(flight)
    :other_eye => @other_eye.judge(flight)
    :restless_scrap => @restless_scrap.judge(flight)
    :out_of_sight => @out_of_sight.judge(flight)
    :narrows => @narrows.judge(flight)
    :change_of_eye => @change_of_eye.judge(flight)
    :long_stoop => @long_stoop.judge(flight)
    :downtown => @downtown.judge(flight)
    :open_sky => none
  }
}
