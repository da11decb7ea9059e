// Where the falcon believes the scrap to be, and how long she has watched it. This file knows
// nothing of the real scrap, and no other file can write a marker's fields, so once it's made, a
// marker learns only by `update`.
import json { Json }
import ./falcon { ticks_per_second }
import ./vector { Vector }

// How fast the wind carries a scrap, in meters a second.
pub type Drift = Int where 1 <= it <= 30

// She can snatch a scrap once she has had it in sight for this long, in all.
pub const seconds_to_size_up = 5

pub type Marker {
  pub readonly last_seen: Vector,
  // How far the scrap could have drifted since then, in millimeters.
  pub readonly spread: Int,
  pub readonly ticks_watched: Int = 0,
}
  claim @spread >= 0 and @ticks_watched >= 0

pub Marker is Json

pub fn Marker.seen_at(position: Vector) -> Marker {
  claim identical(result.last_seen, position) and result.spread == 0 and result.ticks_watched == 0

  Marker { last_seen: position, spread: 0 }
}

// Takes in one tick of looking. `sighting` is none if she didn't see the scrap.
pub fn Marker.update(edit self, sighting: Vector?, drift: Drift) {
  claim if sighting is some(position) { identical(@last_seen, position) and @spread == 0 }
  claim if sighting is none {
    identical(@last_seen, old @last_seen) and @spread > old @spread
  }

  // It keeps up with the wind exactly.
  claim if sighting is none { (@spread - old @spread) * ticks_per_second == drift * 1000 }

  // Only seeing it adds to her watching, and looking away takes nothing off.
  claim @ticks_watched == old @ticks_watched + (if sighting is none { 0 } else { 1 })

  if sighting is some(position) {
    @last_seen = position
    @spread = 0
    @ticks_watched += 1
  } else {
    @spread += drift * 1000 / ticks_per_second
  }
}

pub fn Marker.is_in_sight(self) -> Bool { @spread == 0 }
pub fn Marker.is_sized_up(self) -> Bool { @ticks_watched >= seconds_to_size_up * ticks_per_second }
pub fn Marker.radius(self) -> F64 { F64(@spread) / 1000.0 }

// It's rounded down, so that it never reads 5.0 s before she's ready.
pub fn Marker.time_watched(self) -> Text {
  tenths = @ticks_watched * 10 / ticks_per_second
  "{tenths / 10}.{tenths % 10} s"
}

test "a guess stays where she last saw the scrap, and spreads as fast as the wind blows" {
  var marker = Marker.seen_at(Vector { x: 5.0 })
  for _ in 0..100 { marker.update(none, 12) }
  expect marker.last_seen == Vector { x: 5.0 } and marker.radius() == 24.0

  marker.update(Vector { x: 9.0 }, 12)
  expect marker.last_seen == Vector { x: 9.0 } and marker.is_in_sight()
}

test "her watching is rounded down, and first reads 5.0 s on the tick when she's ready" {
  (ticks, time) = each(
    (0, "0.0 s"),
    (4, "0.0 s"),
    (5, "0.1 s"),
    (29, "0.5 s"),
    (249, "4.9 s"),
    (250, "5.0 s"),
    (617, "12.3 s"),
  )
  var marker = Marker.seen_at(Vector {})
  for _ in 0..ticks { marker.update(Vector {}, 12) }
  expect marker.time_watched() == time and marker.is_sized_up() == (ticks >= 250)
}
