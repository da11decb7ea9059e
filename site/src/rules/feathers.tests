import ./falcon { Falcon }
import ./flight { Outcome, Snapshot }
import ./marker { Marker }
import ./vector { Vector }

// A flight of `ticks`, of which `turned` are flown with her head turned.
fn flight(outcome: Outcome, ticks: Int, turned: Int = 0) -> Flight {
  marker = Marker.seen_at(Vector {})
  track = List.filled_by(ticks + 1, tick => Snapshot {
    falcon: Falcon { head: if tick > ticks - turned { 4 } else { 0 } },
    marker,
  })

  Flight { outcome, track, scrap_path: [] }
}

test "she has to be quicker than the ghost, and a tie isn't enough" {
  expect is_earned(:swift, flight(:caught, 99), flight(:caught, 100))
  expect not is_earned(:swift, flight(:caught, 100), flight(:caught, 100))
}

test "any catch beats a ghost that missed, however early it missed" {
  expect is_earned(:swift, flight(:caught, 100), flight(:missed(:tower), 20))
}

test "grace takes three fifths of the dive" {
  expect is_earned(:graceful, flight(:caught, 100, turned: 40), flight(:caught, 1))
  expect not is_earned(:graceful, flight(:caught, 100, turned: 41), flight(:caught, 1))
}

test "feathers add up, and a miss earns none" {
  ghost = flight(:caught, 100)
  expect count_feathers(flight(:caught, 90), ghost) == 3
  expect count_feathers(flight(:caught, 110), ghost) == 2
  expect count_feathers(flight(:caught, 110, turned: 110), ghost) == 1
  expect count_feathers(flight(:missed(:fell), 90), ghost) == 0
}
