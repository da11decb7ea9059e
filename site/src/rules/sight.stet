// What a falcon can see. Each eye has one narrow band of sharp sight, off to its own side. Straight
// ahead, she can only make out a scrap that's close.
import ./tower { Tower, clear_distance }
import ./vector { Vector, turn_between }

// The middle of each band is this far from her beak.
pub const band_angle = 40.0
pub const band_half_width = 8.0

// Within this distance she also sees everything between the two bands.
pub const near_range = 55.0

// `gaze` is the way that her beak points.
pub fn can_see(eye: Vector, gaze: F64, target: Vector, towers: [Tower]) -> Bool {
  (angle, distance) = (eye.angle_to(target), eye.distance_to(target))
  past_band = turn_between(gaze, angle).abs() - band_angle
  is_sharp =
    past_band <= band_half_width and (past_band >= -band_half_width or distance <= near_range)
  is_sharp and clear_distance(towers, eye, angle, distance) >= distance
}
