// The panel beside the sky, before and during a dive.
import ./game
import ./rules/lesson { Lesson }

pub view LessonNumber() {
  <p class="eyebrow">"Lesson {game.lesson.number()} of {Lesson.all.size}"</p>
}

pub view Briefing() {
  <LessonNumber/>
  <h2>{game.lesson.title}</h2>
  <p class="advice">{game.lesson.advice()}</p>
  <div class="actions">
    if game.is_perched {
      <button class="primary" autofocus on.click={game.launch()}>"Launch"</button>
    }
  </div>
  <dl class="controls for-mouse">
    <dt><kbd>"←"</kbd> <kbd>"→"</kbd></dt>
    <dd>"Aim, and then bank. Or lead her with the mouse, and click to launch."</dd>
    <dt><kbd>"Space"</kbd></dt>
    <dd>"Hold it, or the mouse button, to turn her head toward the scrap. That adds drag."</dd>
  </dl>
  <p class="controls for-touch">
    "Drag on the sky or hold an arrow to aim and bank. Hold the eye to turn her head toward the scrap, which adds drag."
  </p>
}
