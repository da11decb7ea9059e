// The record of a dive that has ended, and the figures that can be read from it.
import json { Json }
import ./falcon { Falcon, reach, tick_seconds, ticks_in }
import ./marker { Marker }
import ./vector { Vector }

pub type Miss = fell | tower | gave_up
pub type Outcome = caught | missed(Miss)
pub Miss is Json
pub Outcome is Json

pub data Snapshot { falcon: Falcon, marker: Marker }
pub Snapshot is Json

// How she's getting on with the scrap. A turned head counts as turned, whatever it sees.
pub type Look = sideways | head_turned | blind

pub fn Snapshot.look(self) -> Look {
  // No turn of the head is small enough to pass for sideways sight, and nor is any guess.
  claim (result == :sideways) == (@falcon.head == 0 and @marker.spread == 0)

  if @falcon.head != 0 { return :head_turned }
  if @marker.is_in_sight() { :sideways } else { :blind }
}

// The falcon as she was `seconds` into a track, or at its end. That's usually between two ticks.
pub fn snapshot_at(track: [Snapshot], seconds: F64) -> Snapshot {
  tick = tick_at(track, seconds)
  (before, after) = (track[tick].falcon, track[min(tick + 1, track.size - 1)].falcon)
  share = (seconds / tick_seconds - F64(tick)).clamp(0.0, 1.0)
  position = before.position.blend(after.position, share)
  heading = before.heading + (after.heading - before.heading) * share
  Snapshot { falcon: Falcon { ..before, position, heading }, marker: track[tick].marker }
}

// The last tick of a track that had been flown by then.
pub fn tick_at(track: [Snapshot], seconds: F64) -> Int { min(ticks_in(seconds), track.size - 1) }

pub data Flight {
  outcome: Outcome,
  // Both lists have an entry for the launch, and then one for each tick.
  track: List<Snapshot>,
  scrap_path: List<Vector>,
  // This picked the scrap's gusts.
  seed: Int = 0,
}

pub Flight is Json

pub fn Flight.is_catch(self) -> Bool { @outcome == :caught }
pub fn Flight.ticks(self) -> Int { @track.size - 1 }
pub fn Flight.seconds(self) -> F64 { F64(@ticks()) * tick_seconds }

pub fn Flight.last(self) -> Snapshot { @track[@ticks()] }
pub fn Flight.path(self) -> List<Vector> { @track.map(snapshot => snapshot.falcon.position) }

// How far she was from the real scrap.
pub fn Flight.gap_at(self, tick: Int) -> F64 {
  @track[tick].falcon.position.distance_to(@scrap_path[tick])
}

// The tick on which she had sized the scrap up.
pub fn Flight.ready_tick(self) -> Int? {
  @track.find_where(snapshot => snapshot.marker.is_sized_up())
}

// Her marker on the first tick when she was within reach and hadn't sized the scrap up.
pub fn Flight.first_reached_too_soon(self) -> Marker? {
  for tick, snapshot in @track {
    if @gap_at(tick) <= reach and not snapshot.marker.is_sized_up() { return snapshot.marker }
  }

  none
}

pub fn Flight.meters(self) -> F64 {
  @track[1..].sum(snapshot => snapshot.falcon.meters_per_second() * tick_seconds)
}

pub fn Flight.top_speed(self) -> F64 {
  @track.map(snapshot => snapshot.falcon.meters_per_second()).max() else 0.0
}

// The share of her time that she spent in one way, rounded down.
pub fn Flight.percent(self, look: Look) -> Int {
  if @ticks() == 0 { return 0 }
  100 * @track[1..].count(snapshot => snapshot.look() == look) / @ticks()
}
