import ./falcon { Falcon }
import ./marker { Marker }
import ./vector { Vector, toward }

const scrap = Vector { x: 500.0, y: 40.0 }

// A bird who has the scrap in sight, and is this far from it in the direction of `angle`.
fn away(meters: F64, angle: F64 = 180.0) -> Snapshot {
  Snapshot {
    falcon: Falcon { position: scrap + toward(angle) * meters },
    marker: Marker.seen_at(scrap),
  }
}

test "the way to go is a straight line, to the nearest meter" {
  (meters, shown) = each((300.4, 300.0), (300.6, 301.0), (0.0, 0.0))
  expect meters_to_go(away(meters, angle: each(180.0, 125.0, -20.0))) == shown
}

// A catch that passes these distances from today's scrap, a tick apart, from another side. Her own
// scrap was somewhere else.
fn rival_at(distances: [F64]) -> Flight {
  hers = Vector { x: 430.0, y: -90.0 }
  Flight {
    outcome: :caught,
    track: distances.map(meters => Snapshot {
      ..away(meters, angle: 0.0),
      marker: Marker.seen_at(hers),
    }),
    scrap_path: distances.map(_ => hers),
  }
}

test "the lead is the difference, rounded only after it's taken" {
  (hers, rivals, words) = each(
    (300.4, 300.8, "Level"),
    (300.8, 300.4, "Level"),
    (300.6, 301.4, "1 m ahead"),
    (300.6, 277.2, "23 m behind"),
    (300.0, 300.5, "1 m ahead"),
    (300.5, 300.0, "1 m behind"),
    (12.0, 1246.0, "1234 m ahead"),
  )
  expect lead_over(rival_at([520.0, rivals, 10.0]), away(hers), 1).words() == words
}

test "the lead is taken on the same tick, and the rival has finished from the tick of her catch" {
  rival = rival_at([520.0, 110.0, 70.0, 10.0])
  expect List.filled_by(5, ticks => lead_over(rival, away(100.0), ticks).words())
    == ["420 m ahead", "10 m ahead", "30 m behind", "Rival finished", "Rival finished"]
}
