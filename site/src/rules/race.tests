import ./falcon { Falcon }
import ./marker { Marker }
import ./vector { Vector, toward }

const scrap = Vector { x: 500.0, y: 40.0 }

// A bird who has the scrap in sight, and is this far from it in the direction of `angle`.
fn away(meters: F64, angle: F64 = 180.0) -> Snapshot {
  Snapshot {
    falcon: Falcon { position: scrap + toward(angle) * meters },
    marker: Marker.seen_at(scrap),
  }
}

test "the way to go is a straight line, to the nearest meter" {
  (meters, shown) = each((300.4, 300.0), (300.6, 301.0), (0.0, 0.0))
  expect meters_to_go(away(meters, angle: each(180.0, 125.0, -20.0))) == shown
}
