// What a flight earns, beside the ghost of a straight attempt at the same scrap.
import ./flight { Flight }

// A graceful flight holds the scrap in sight, with her head straight, for this much of the way.
pub const graceful_percent = 60

pub type Feather = caught | swift | graceful

pub fn is_earned(feather: Feather, flight: Flight, ghost: Flight) -> Bool {
  claim if result { flight.outcome == :caught }

  flight.is_catch() and match feather {
    :caught => true
    :swift => not ghost.is_catch() or flight.ticks() < ghost.ticks()
    :graceful => flight.percent(:sideways) >= graceful_percent
  }
}

pub type FeatherCount = Int where 0 <= it <= 3

pub fn count_feathers(flight: Flight, ghost: Flight) -> FeatherCount {
  claim (result > 0) == (flight.outcome == :caught)

  Feather.all.count(feather => is_earned(feather, flight, ghost))
}
