// The place and the weather for a dive.
import ./marker { Drift }
import ./tower { Tower }
import ./vector { Vector }

// Every dive starts from the origin, which is a balcony on the east wall of this tower.
pub const balcony = Vector {}
pub const home_tower = Tower(-52.0, 0.0, 76.0, 110.0)

// The wind blows toward `angle`, and gusts swing it by up to `swing` degrees either way.
pub data Wind { angle: F64, swing: F64, drift: Drift }

pub type FallSeconds = Int where 1 <= it <= 30

pub data Course {
  towers: List<Tower>,
  drop_point: Vector,
  wind: Wind,
  // How long a scrap takes to reach the street.
  fall_seconds: FallSeconds,
}
