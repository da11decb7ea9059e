// Time slows as she closes on the marker, since the last curl is too quick for a person's hands.
import ./dive { Dive }

const slow_motion_range = 130.0
const slowest_pace = 0.4

// How many seconds of her clock pass in one of ours.
pub fn pace(dive: Dive) -> F64 {
  distance = dive.falcon.position.distance_to(dive.marker.last_seen)
  (distance / slow_motion_range).clamp(slowest_pace, 1.0)
}

// The slow motion tells nothing that the marker doesn't.
pub proof fn pace_keeps_secret(one: Dive, other: Dive) {
  claim if identical((one.falcon, one.marker), (other.falcon, other.marker)) {
    identical(pace(one), pace(other))
  }
}
