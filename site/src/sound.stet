// The rush of air, a hum while she holds the scrap in a band, and a few notes at the end.
import ./game
import ./saving
import ./speaker { Speaker }

live switch = saving.switch("is_sound_on")
pub live is_on = @switch.is_on

// These notes follow a catch's, if it's a new best.
const fanfare: List<F64> = [1046.5, 1318.51, 1567.98, 1318.51, 1567.98, 2093.0]

var is_awake = false

live is_rushing = @is_on and game.is_flying
live speed = game.snapshot.falcon.meters_per_second().round()
live look = game.snapshot.look()
live is_catch = if game.stage is :over(review) { some(review.flight.is_catch()) } else { none }

pub fn toggle() {
  @switch.toggle()
  wake()
}

pub fn wake() {
  if @is_on and not @is_awake { @is_awake = Speaker.wake() }
}

// A turned head roars, so its cost can be heard.
task follow_dive {
  run while @is_awake
  restart on @is_rushing, @speed, @look

  (pitch, volume) = if @look == :head_turned {
    (260.0, 0.5)
  } else {
    (@speed * 13.0, @speed / 500.0)
  }

  Speaker.set_wind(pitch, if @is_rushing { volume } else { 0.0 })
  Speaker.set_hum(if @is_rushing and @look == :sideways { 0.025 } else { 0.0 })
}

task mark_ending {
  restart on @is_catch

  has_caught = @is_catch else return
  if not @is_awake or not @is_on { return }
  var notes: List<F64> = if has_caught {
    [523.25, 659.25, 783.99, 1174.66]
  } else {
    [293.66, 220.0]
  }

  if game.standing is some(:new_best(_)) { notes += fanfare }
  for beat, pitch in notes { Speaker.ring(pitch, F64(beat) * 0.11) }
}
