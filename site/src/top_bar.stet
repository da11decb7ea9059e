// The title, the lessons with their feathers, and the count of catches and misses.
import ./game
import ./progress
import ./rules/lesson { Lesson }

pub view TopBar() {
  <header>
    <h1>"The Falcon’s Sideways Look"</h1>
    <nav aria-label="Lessons">
      for lesson in Lesson.all { <LessonButton lesson={lesson}/> }
    </nav>
    <p class="tally">"{progress.tally.catches} caught · {progress.tally.misses} missed"</p>
  </header>
}

view LessonButton(lesson: Lesson) {
  feathers = progress.logbook.feathers(lesson)

  <button
    aria-label="{lesson.number()}. {lesson.title}, {feathers.with_noun("feather", "feathers")}"
    aria-current={if game.has_begun and lesson == game.lesson { "step" } else { "false" }}
    on.click={game.perch(lesson)}
  >
    "{lesson.number()}"
    <span class="pips">
      for pip in 0..3 { <i class.earned={pip < feathers}></i> }
    </span>
  </button>
}
