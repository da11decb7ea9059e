import ./flight { Outcome }
import ./pilot { Eye, fly_spiral, fly_straight }

const spiral = fly_spiral(Lesson.sideways_look.course(1), 1, :left)

// The start of a real flight, with another ending. Its seed tells it from others of that length.
fn lasting(ticks: Int, outcome: Outcome = :caught, seed: Int = 0) -> Flight {
  Flight {
    outcome,
    seed,
    track: spiral.track[..ticks + 1],
    scrap_path: spiral.scrap_path[..ticks + 1],
  }
}

fn best_of(lesson: Lesson, flight: Flight) -> Best {
  var best = Best(lesson)
  expect best.judge(flight) is none
  best
}

test "a best of 8.80 s outlasts a slower catch, a level one and a miss, and falls to 8.78 s" {
  first = lasting(440, seed: 1)
  var best = best_of(:sideways_look, first)
  for flight in [lasting(456), lasting(440), lasting(150, outcome: :missed(:gave_up))] {
    expect best.judge(flight) == some(first) and best.flight == some(first)
  }

  expect best.judge(lasting(439)) == some(first) and best.flight == some(lasting(439))
}

test "her best is the earliest of her quickest catches" (dives: List<(u8, Outcome)>) {
  flights = List.filled_by(dives.size, seed => {
    lasting(dives[seed].0 % 4, outcome: dives[seed].1, seed: seed)
  })

  var best = Best(:narrows)
  for flight in flights { _ = best.judge(flight) }
  catches = flights.filter(flight => flight.outcome == :caught)
  expect best.flight == catches.sorted_by(flight => (flight.ticks(), flight.seed)).first()
}

test "the open sky keeps no best" { expect best_of(:open_sky, spiral).flight is none }

test "a saved best reads back as exactly the flight that she flew, in its own lesson alone" {
  (lesson, seed) = (each(Lesson.sideways_look, Lesson.long_stoop), each(0..3))
  best = best_of(lesson, fly_spiral(lesson.course(seed), seed, each(Eye.all)))
  text = best.saved_text()
  expect read_best(lesson, text) == some(best) and read_best(:narrows, text) is none
}

test "a best that's cut short, or has any one character changed, can't be read" {
  text = best_of(:sideways_look, lasting(2)).saved_text()
  expect read_best(:sideways_look, text) is not none
  for at in 0..text.size {
    (before, after) = (text.bytes[..at].utf8_lossy(), text.bytes[at + 1..].utf8_lossy())
    expect read_best(:sideways_look, before) is none
    expect read_best(:sideways_look, before + (if text[at] == '1' { "2" } else { "1" }) + after)
      is none
  }
}

// A site may store about five million characters, and the logbook has to go on fitting.
test "the longest possible bests take under two million characters in all" {
  text = best_of(:sideways_look, spiral).saved_text()
  ticks = Lesson.all[..8].sum(lesson => lesson.course(0).fall_seconds * 50)
  expect ticks * text.size / spiral.ticks() < 2_000_000
}
