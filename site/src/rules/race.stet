// How far she has to go, and her lead over the rival. Both go by her marker, since a distance to
// the real scrap would give that away while she's guessing.
import ./flight { Flight, Snapshot }
import ./vector { Vector }

// It's to the nearest meter.
pub fn meters_to_go(now: Snapshot) -> F64 {
  claim identical(result, way_to_marker(now.falcon.position, now).round())

  now.falcon.position.distance_to(now.marker.last_seen).round()
}

// The meters are whole.
pub type Lead = ahead(meters: F64) | level | behind(meters: F64) | rival_finished

// `now` is today's dive, `ticks` after its launch. The rival is measured to today's marker, and not
// to the scrap that she was after.
pub fn lead_over(rival: Flight, now: Snapshot, ticks: Size) -> Lead {
  // A track's last entry is the tick of the catch.
  claim (result is :rival_finished) == (ticks + 1 >= rival.track.size)
  claim if ticks + 1 < rival.track.size {
    hers = way_to_marker(now.falcon.position, now)
    rivals = way_to_marker(rival.track[ticks].falcon.position, now)
    gap = (rivals - hers).round()
    match result {
      // She's never told that she's ahead unless she's nearer, nor behind unless she's farther.
      :ahead(meters) => meters == gap and meters > 0.0 and hers < rivals
      :behind(meters) => meters == -gap and meters > 0.0 and hers > rivals
      else => not (gap > 0.0 or gap < 0.0)
    }
  }

  if ticks >= rival.ticks() { return :rival_finished }

  goal = now.marker.last_seen
  rivals_way = rival.track[ticks].falcon.position.distance_to(goal)
  meters = (rivals_way - now.falcon.position.distance_to(goal)).round()
  if meters > 0.0 { return :ahead(meters) }
  if meters < 0.0 { :behind(-meters) } else { :level }
}

spec fn way_to_marker(place: Vector, now: Snapshot) -> F64 {
  place.distance_to(now.marker.last_seen)
}

pub fn Lead.words(self) -> Text {
  match self {
    :ahead(meters) => "{meters.to_fixed(0)} m ahead"
    :level => "Level"
    :behind(meters) => "{meters.to_fixed(0)} m behind"
    :rival_finished => "Rival finished"
  }
}
