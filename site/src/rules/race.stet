// How far she has to go, and her lead over the rival. Both go by her marker, since a distance to
// the real scrap would give that away while she's guessing.
import ./flight { Flight, Snapshot }

// It's to the nearest meter.
pub fn meters_to_go(now: Snapshot) -> F64 {
  now.falcon.position.distance_to(now.marker.last_seen).round()
}

// The meters are whole.
pub type Lead = ahead(meters: F64) | level | behind(meters: F64) | rival_finished

// `now` is today's dive, `ticks` after its launch. The rival is measured to today's marker, and not
// to the scrap that she was after.
pub fn lead_over(rival: Flight, now: Snapshot, ticks: Size) -> Lead {
  if ticks >= rival.ticks() { return :rival_finished }

  goal = now.marker.last_seen
  rivals_way = rival.track[ticks].falcon.position.distance_to(goal)
  meters = (rivals_way - now.falcon.position.distance_to(goal)).round()
  if meters > 0.0 { return :ahead(meters) }
  if meters < 0.0 { :behind(-meters) } else { :level }
}

pub fn Lead.words(self) -> Text {
  match self {
    :ahead(meters) => "{meters.to_fixed(0)} m ahead"
    :level => "Level"
    :behind(meters) => "{meters.to_fixed(0)} m behind"
    :rival_finished => "Rival finished"
  }
}
