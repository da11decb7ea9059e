import widgets/tooltips
import ./briefing { Briefing, PauseNotice }
import ./commands
import ./debrief { Debrief }
import ./game
import ./hands
import ./instruments { Instruments }
import ./progress
import ./rules/logbook { Logbook }
import ./sky { Sky }
import ./sound
import ./timeline { Timeline }
import ./top_bar { TopBar }
import ./touch_pad { TouchPad }
import ./welcome { Welcome }

// Only a launch adds to the logbook, and only the end of a dive corrects it or earns feathers.
claim never uses Logbook.record_drop except [progress.record_drop]
claim never uses Logbook.record_ending except [progress.record_ending]
claim never uses progress.record_drop except [game.launch]
claim never uses progress.record_ending except [game.finish_if_over]

view Page() {
  <div
    class="game dark"
    role="presentation"
    on.keydown={
      hands.press_key(event)
      commands.press_key(event)
    }
    on.click={sound.wake()}
    on.keyup={hands.release_key(event)}
    on.pointerup={hands.release(event)}
    on.pointercancel={hands.release(event)}
  >
    <TopBar/>
    <main>
      <div class="sky">
        <Sky/>
        if game.is_paused { <PauseNotice/> }
        <TouchPad is_shown={game.is_perched or game.is_diving}/>
      </div>
      <div class="strip">
        match game.stage {
          :welcome(review) | :over(review) => <Timeline review={review}/>
          else => <Instruments/>
        }
      </div>
      <aside class="panel" tabindex="-1">
        match game.stage {
          :welcome(_) => <Welcome/>
          :over(review) => <Debrief review={review}/>
          else => <Briefing/>
        }
      </aside>
    </main>
    <tooltips.Tooltips/>
  </div>
}
