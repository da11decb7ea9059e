// Birds that fly themselves. They have the player's controls and the player's marker, and no more.
import ./course { Course, balcony }
import ./dive { Dive }
import ./fair_play { has_sized_up, is_fair }
import ./falcon { Controls, turn_rate }
import ./flight { Flight }
import ./sight { band_angle, near_range }

// From here in, a spiral gives way to a lunge.
const pounce_range = 40.0

// The eye that's kept on the scrap. `offset` takes the scrap's direction to the course to fly.
pub table Eye | offset: F64 {
  left        | band_angle
  right       | -band_angle
}

// The ghost flies straight at the scrap, so she has to turn her head to see it until it's close.
pub fn fly_straight(course: Course, seed: Int) -> Flight {
  claim is_fair(result.track, result.scrap_path, course) and result.seed == seed
  claim if result.outcome == :caught { has_sized_up(result.track) }

  fly(course, seed, balcony.angle_to(course.drop_point), dive => {
    (falcon, target) = (dive.falcon, dive.marker.last_seen)
    Controls {
      bank: falcon.bank_toward(falcon.position.angle_to(target)),
      is_turning_head: falcon.position.distance_to(target) > near_range,
    }
  })
}

// A grown falcon keeps her head straight and the scrap in one band, which draws a spiral.
pub fn fly_spiral(course: Course, seed: Int, eye: Eye) -> Flight {
  claim is_fair(result.track, result.scrap_path, course) and result.seed == seed

  heading = balcony.angle_to(course.drop_point) + eye.offset
  fly(course, seed, heading, dive => hold_in_band(dive, eye))
}

pub fn hold_in_band(dive: Dive, eye: Eye) -> Controls {
  (falcon, target) = (dive.falcon, dive.marker.last_seen)
  (angle, distance) = (falcon.position.angle_to(target), falcon.position.distance_to(target))
  if distance <= pounce_range { return Controls { bank: falcon.bank_toward(angle) } }

  // The spiral tightens as it closes, so she has to be banking even when she's right on course.
  curve = (falcon.meters_per_second() * -eye.offset.to_radians().sin() / distance).to_degrees()
  Controls { bank: curve / turn_rate + falcon.bank_toward(angle + eye.offset) }
}

pub fn fly(course: Course, seed: Int, heading: F64, steer: fn(Dive) -> Controls) -> Flight {
  var dive = Dive(course, heading, seed)
  loop {
    if dive.flight() is some(flight) { return flight }
    dive.tick(steer(dive))
  }
}
