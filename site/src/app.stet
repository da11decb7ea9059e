import widgets/tooltips
import ./bests
import ./briefing { Briefing, PauseNotice }
import ./commands
import ./debrief { Debrief }
import ./game { Stage }
import ./hands
import ./instruments { Instruments }
import ./lead { LeadBadge }
import ./opening
import ./progress
import ./rival
import ./rules/attempt { Attempt }
import ./rules/best { Best }
import ./rules/dive { Dive }
import ./rules/logbook { Logbook }
import ./rules/open_sky
import ./rules/pilot
import ./rules/review { Review }
import ./rules/scrap { Scrap }
import ./saving { SaveNotice }
import ./sky { Sky }
import ./sound
import ./speaker { Speaker, WebAudio }
import ./taps
import ./timeline { Timeline }
import ./top_bar { TopBar }
import ./touch_pad { TouchPad }
import ./welcome { Welcome }

// These have only tasks, which start with the page.
import ./leaving
import ./scrolling

with Speaker = WebAudio {}

// A copy of the dive would tell where the scrap is, if it were flown on or given up. So only the
// steps of the game itself may do those things. They all change vars, so no view can call them.
claim never uses Dive.new except [game.launch, pilot.fly]
claim never uses Dive.tick except [game.fly, pilot.fly]
claim never uses Dive.give_up except [game.give_up]
claim never uses Dive.flight except [game.finish_if_over, pilot.fly]

// So would a second scrap in the same gusts, or a pilot who's sent after one.
claim never uses Scrap.new except [Dive.new]
claim never uses Scrap.drift except [Dive.tick]
claim never uses pilot.fly except [Review.new, opening.fly, open_sky.make_course]
claim never uses Review.new except [game.finish_if_over, opening.fly]

// Only a launch makes a scrap for the logbook, and only the end of its dive can make it a catch or
// earn feathers. Either may enter earlier scraps that couldn't be saved at the time.
claim never uses Logbook.record_all except [progress.save_at_launch, progress.save_at_ending]
claim never uses Attempt.new except [progress.save_at_launch]
claim never uses Attempt.end except [progress.save_at_ending]
claim never uses progress.save_at_launch except [game.launch]
claim never uses progress.save_at_ending except [game.finish_if_over]

// Only the end of a dive can set a best, or save one late.
claim never uses Best.judge except [bests.judge, bests.save_late]
claim never uses bests.judge except [game.finish_if_over]
claim never uses bests.save_late except [game.finish_if_over]

// Nothing else saves at all, so nothing can put another logbook or best in its place.
claim never uses Storage.set except [
  progress.save_at_launch,
  progress.save_at_ending,
  bests.judge,
  bests.save_late,
  rival.toggle,
  sound.toggle,
]

// style.css goes by these.
table stage_name(stage: Stage) -> Str {
  :welcome(_)   => "welcome"
  :perched(_)   => "perched"
  :diving(_, _) => "diving"
  :over(_)      => "over"
}

view Page() {
  <div
    class="game dark"
    role="presentation"
    on.mount={taps.listen()}
    on.keydown={
      hands.press_key(event)
      commands.press_key(event)
    }
    on.click={sound.wake()}
    on.keyup={hands.release_key(event)}
    on.pointerup={hands.release(event)}
    on.pointercancel={hands.release(event)}
  >
    <TopBar/>
    <main data-stage={stage_name(game.stage)}>
      <div class="sky">
        <Sky/>
        <LeadBadge/>
        if game.is_paused { <PauseNotice/> }
        <TouchPad is_shown={game.is_perched or game.is_diving}/>
      </div>
      <div class="strip">
        match game.stage {
          :welcome(review) | :over(review) => <Timeline review={review}/>
          else => <Instruments/>
        }
      </div>
      <aside id="panel" class="panel" tabindex="-1">
        match game.stage {
          :welcome(_) => <Welcome/>
          :over(review) => <Debrief review={review}/>
          else => <Briefing/>
        }
        <SaveNotice/>
      </aside>
    </main>
    <tooltips.Tooltips/>
  </div>
}
