// The title, the lessons with their feathers, and the count of catches and misses.
import icons { Icon }
import ./game
import ./progress
import ./rules/lesson { Lesson }
import ./sound

pub view TopBar() {
  <header>
    <h1>"The Falcon’s Sideways Look"</h1>
    <nav aria-label="Lessons">
      for lesson in Lesson.all { <LessonButton lesson={lesson}/> }
    </nav>
    <p class="tally">"{progress.tally.catches} caught · {progress.tally.misses} missed"</p>
    <button
      class="icon"
      aria-label="Sound"
      aria-pressed={sound.is_on}
      data-tip="Sound"
      on.click={sound.toggle()}
    >
      <Icon name={if sound.is_on { icons.volume_2 } else { icons.volume_x }}/>
    </button>
  </header>
}

view LessonButton(lesson: Lesson) {
  feathers = progress.logbook.feathers(lesson)

  <button
    aria-label="{lesson.number()}. {lesson.title}, {feathers.with_noun("feather", "feathers")}"
    aria-current={if game.has_begun and lesson == game.lesson { "step" } else { "false" }}
    data-tip={lesson.title}
    on.click={game.perch(lesson)}
  >
    "{lesson.number()}"
    <span class="pips">
      for pip in 0..3 { <i class.earned={pip < feathers}></i> }
    </span>
  </button>
}
