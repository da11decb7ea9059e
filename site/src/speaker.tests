// Stands in for the browser's sound, and keeps what it's asked to play.
pub shared type Listener {
  pub winds: List<(F64, F64)> = [],
  pub hums: List<F64> = [],
  pub notes: List<F64> = [],
}

pub Listener is Speaker {
  fn wake(self) -> Bool { true }
  fn set_wind(edit self, pitch: F64, volume: F64) { @winds.push((pitch, volume)) }
  fn set_hum(edit self, volume: F64) { @hums.push(volume) }
  fn ring(edit self, pitch: F64, _delay: F64) { @notes.push(pitch) }
}
