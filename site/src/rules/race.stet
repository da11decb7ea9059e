// How far she has to go. It goes by her marker, since a distance to the real scrap would give that
// away while she's guessing.
import ./flight { Snapshot }

// It's to the nearest meter.
pub fn meters_to_go(now: Snapshot) -> F64 {
  now.falcon.position.distance_to(now.marker.last_seen).round()
}
