// The rush of air, a hum while she holds the scrap in a band, and a few notes at the end.
import browser
import random
import storage
import ./game

live saved_choice = storage.slot("is_sound_on", true)
pub live is_on = @saved_choice.value

data Mixer {
  context: AudioContext,
  wind_pitch: AudioParam,
  wind_volume: AudioParam,
  hum_volume: AudioParam,
}

var mixer: Mixer? = none

live is_rushing = @is_on and game.is_diving and not game.is_paused
live speed = game.snapshot.falcon.meters_per_second().round()
live look = game.snapshot.look()
live is_catch = if game.stage is :over(review) { some(review.flight.is_catch()) } else { none }

pub fn toggle() {
  @saved_choice.set(not @is_on)
  wake()
}

// A browser only allows sound to start during a click or a key press.
pub fn wake() {
  if @is_on and @mixer is none and window.supports("AudioContext") { @mixer = make_mixer() }
}

fn make_mixer() -> Mixer {
  context = AudioContext()
  (wind, wind_volume) = (BiquadFilterNode(context, type: :bandpass, q: 0.9), silent_output(context))
  noise = AudioBufferSourceNode(context, buffer: white_noise(), loop_value: true)
  noise.connect(wind)
  wind.connect(wind_volume)
  noise.start()

  (hum, hum_volume) = (OscillatorNode(context, frequency: 392.0), silent_output(context))
  hum.connect(hum_volume)
  hum.start()
  Mixer {
    context,
    wind_pitch: wind.frequency,
    wind_volume: wind_volume.gain,
    hum_volume: hum_volume.gain,
  }
}

fn silent_output(context: AudioContext) -> GainNode {
  volume = GainNode(context, gain: 0.0)
  volume.connect(context.destination)
  volume
}

fn white_noise() -> AudioBuffer {
  var rng = random.new(1)
  samples = List.filled_by(44_100, _ => F32(rng.float() * 2.0 - 1.0))
  buffer = AudioBuffer(length: samples.size, sample_rate: 22_050)
  buffer.copy_to_channel(samples, 0)
  buffer
}

// A turned head roars, so its cost can be heard.
task follow_dive {
  restart on @is_rushing, @speed, @look, @mixer is none

  sounds = @mixer else return
  now = sounds.context.current_time
  (pitch, volume) = if @look == :head_turned {
    (260.0, 0.5)
  } else {
    (@speed * 13.0, @speed / 500.0)
  }

  sounds.wind_pitch.set_target_at_time(pitch, now, 0.08)
  sounds.wind_volume.set_target_at_time(if @is_rushing { volume } else { 0.0 }, now, 0.12)
  sounds.hum_volume.set_target_at_time(
    if @is_rushing and @look == :sideways { 0.025 } else { 0.0 },
    now,
    0.05,
  )
}

task mark_ending {
  restart on @is_catch

  sounds = @mixer else return
  has_caught = @is_catch else return
  if not @is_on { return }
  notes: List<F64> = if has_caught { [523.25, 659.25, 783.99, 1174.66] } else { [293.66, 220.0] }
  for beat, frequency in notes { ring(sounds.context, frequency, F64(beat) * 0.11) }
}

fn ring(context: AudioContext, frequency: F64, delay: F64) {
  start = context.current_time + delay
  (tone, volume) =
    (OscillatorNode(context, frequency: frequency, type: :triangle), silent_output(context))
  volume.gain.set_value_at_time(0.12, start)
  volume.gain.exponential_ramp_to_value_at_time(0.001, start + 1.2)
  tone.connect(volume)
  tone.start(start)
  tone.stop(start + 1.2)
}
