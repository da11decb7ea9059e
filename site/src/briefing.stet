// The panel beside the sky, before and during a dive.
import icons { Icon }
import widgets/shortcuts
import ./commands
import ./game
import ./portrait { Portrait }
import ./progress
import ./rival
import ./rules/falcon { time_of }
import ./rules/lesson { Lesson }

pub view LessonNumber() {
  <p class="eyebrow">
    <span>"Lesson {game.lesson.number()} of {Lesson.all.size}"</span>
    if record_to_beat() is some(record) { <span class="record">{record}</span> }
  </p>
}

// After a dive, her best is in the comparison's table.
fn record_to_beat() -> Text? {
  if game.is_diving { return none }
  if game.lesson == :open_sky {
    return "Run {progress.run.current} · Longest {progress.run.longest}"
  }

  if not game.is_perched { return none }
  if game.best is some(best) { "Best {time_of(best.ticks())}" } else { "No best yet" }
}

pub view Briefing() {
  <LessonNumber/>
  <h2>{game.lesson.title}</h2>
  <p class="advice">{game.lesson.advice()}</p>
  <div class="actions">
    if game.is_perched {
      <button id="launch" class="primary" autofocus on.click={game.launch()}>"Launch"</button>
    } else {
      <button disabled={game.is_paused} on.click={game.set_paused(true)}>"Pause"</button>
    }
    if rival.can_toggle {
      <button class="rival" aria-pressed={rival.is_shown} on.click={rival.toggle()}>
        <Icon name={if rival.is_shown { icons.square_check } else { icons.square }}/>"Rival"
      </button>
    }
  </div>
  <Portrait
    head={game.snapshot.falcon.head}
    bearing={game.snapshot.falcon.bearing_of(game.snapshot.marker.last_seen)}
    has_scrap={game.has_scrap}
  />
  <dl class="controls for-mouse">
    <dt><kbd>"←"</kbd> <kbd>"→"</kbd></dt>
    <dd>"Aim, and then bank. Or lead her with the mouse, and click the sky to launch."</dd>
    <dt><kbd>"Space"</kbd></dt>
    <dd>"Hold it, or the mouse button, to turn her head toward the scrap. That adds drag."</dd>
  </dl>
  <shortcuts.Sheet class="controls for-mouse" commands={commands.commands}/>
  <p class="controls for-touch">
    "Drag on the sky or hold an arrow to aim and bank. Hold the eye to turn her head toward the scrap, which adds drag."
  </p>
}

// A dialog would hide the sky, which a person needs to study before they resume.
pub view PauseNotice() {
  <div class="pause-notice" role="group" aria-label="Paused">
    <p>"Paused"</p>
    <button class="primary" autofocus on.click={game.set_paused(false)}>"Resume"</button>
    <button on.click={game.give_up()}>"Let it fall"</button>
  </div>
}
