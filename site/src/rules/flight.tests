fn snapshot(speed: Int, head: Int, is_seen: Bool) -> Snapshot {
  var marker = Marker.seen_at(Vector {})
  if not is_seen { marker.update(none, 5) }
  Snapshot { falcon: Falcon { speed, head }, marker }
}

test "a flight's figures leave out the moment of launch" {
  track: List<Snapshot> = [
    snapshot(32_000, 0, true),
    snapshot(40_000, 0, true),
    snapshot(50_000, 0, true),
    snapshot(70_000, 0, true),
    snapshot(60_000, 0, false),
    snapshot(50_000, -4, false),
    snapshot(40_000, -8, true),
  ]
  flight = Flight { outcome: :caught, track, scrap_path: [] }
  expect flight.seconds() == 0.12 and flight.top_speed() == 70.0
  expect flight.meters().is_near(6.2, 1e-9)
  expect Look.all.map(look => flight.percent(look)) == [50, 33, 16]
}

test "a dive that's given up at once has figures of zero" {
  track: List<Snapshot> = [snapshot(32_000, 0, true)]
  flight = Flight { outcome: :missed(:gave_up), track, scrap_path: [] }
  expect flight.seconds() == 0.0 and flight.meters() == 0.0 and flight.percent(:sideways) == 0
}

test "a moment between two ticks is between their places, and a later one is at the end" {
  marker = Marker.seen_at(Vector {})
  track = List.filled_by(30, tick => Snapshot {
    falcon: Falcon { position: Vector { x: F64(tick) } },
    marker,
  })

  expect snapshot_at(track, 0.05).falcon.position.x.is_near(2.5, 1e-9)
  expect snapshot_at(track, 9.0).falcon.position.x == 29.0
  for tick in 0..30 { expect tick_at(track, F64(tick) * tick_seconds) == tick }
}
