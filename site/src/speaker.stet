// Makes the sounds that sound.stet asks for. It's behind a port, so that a test can listen.
import browser
import random

pub port Speaker {
  // Returns false if the browser has no sound. It only lets sound start during a click or a key
  // press.
  wake() -> Bool
  set_wind(pitch: F64, volume: F64)
  set_hum(volume: F64)

  // Rings one note, `delay` seconds from now.
  ring(pitch: F64, delay: F64)
}

data Mixer {
  context: AudioContext,
  wind_pitch: AudioParam,
  wind_volume: AudioParam,
  hum_volume: AudioParam,
}

var mixer: Mixer? = none

pub data WebAudio {}

pub WebAudio is Speaker {
  fn wake(self) -> Bool { start_mixer() }
  fn set_wind(self, pitch: F64, volume: F64) { set_wind(pitch, volume) }
  fn set_hum(self, volume: F64) { set_hum(volume) }
  fn ring(self, pitch: F64, delay: F64) { ring(pitch, delay) }
}

fn start_mixer() -> Bool {
  if @mixer is none and window.supports("AudioContext") { @mixer = make_mixer() }
  @mixer is not none
}

fn make_mixer() -> Mixer {
  context = AudioContext()
  (wind, wind_volume) = (BiquadFilterNode(context, type: :bandpass, q: 0.9), silent_output(context))
  noise = AudioBufferSourceNode(context, buffer: white_noise(), loop_value: true)
  noise.connect(wind)
  wind.connect(wind_volume)
  noise.start()

  (hum, hum_volume) = (OscillatorNode(context, frequency: 392.0), silent_output(context))
  hum.connect(hum_volume)
  hum.start()
  Mixer {
    context,
    wind_pitch: wind.frequency,
    wind_volume: wind_volume.gain,
    hum_volume: hum_volume.gain,
  }
}

fn silent_output(context: AudioContext) -> GainNode {
  volume = GainNode(context, gain: 0.0)
  volume.connect(context.destination)
  volume
}

fn white_noise() -> AudioBuffer {
  var rng = random.new(1)
  samples = List.filled_by(44_100, _ => F32(rng.float() * 2.0 - 1.0))
  buffer = AudioBuffer(length: samples.size, sample_rate: 22_050)
  buffer.copy_to_channel(samples, 0)
  buffer
}

fn set_wind(pitch: F64, volume: F64) {
  sounds = @mixer else return
  now = sounds.context.current_time
  sounds.wind_pitch.set_target_at_time(pitch, now, 0.08)
  sounds.wind_volume.set_target_at_time(volume, now, 0.12)
}

fn set_hum(volume: F64) {
  sounds = @mixer else return
  sounds.hum_volume.set_target_at_time(volume, sounds.context.current_time, 0.05)
}

fn ring(pitch: F64, delay: F64) {
  context = @mixer?.context else return
  start = context.current_time + delay
  (tone, volume) =
    (OscillatorNode(context, frequency: pitch, type: :triangle), silent_output(context))
  volume.gain.set_value_at_time(0.12, start)
  volume.gain.exponential_ramp_to_value_at_time(0.001, start + 1.2)
  tone.connect(volume)
  tone.start(start)
  tone.stop(start + 1.2)
}
