import ./courses
import ./dive { Dive }
import ./falcon { Controls, Falcon }
import ./flight { Snapshot }
import ./lesson { Lesson }
import ./marker { Marker }
import ./pilot { fly, fly_spiral, hold_in_band }
import ./scrap { Scrap }

// A flight due east at a steady speed, past a scrap that hangs at (100, 30).
fn steady(outcome: Outcome, ticks: Int, meters_per_second: Int, head: Int = 0) -> Flight {
  scrap = Vector { x: 100.0, y: 30.0 }
  track = List.filled_by(ticks + 1, tick => {
    position = Vector { x: F64(tick * meters_per_second) / 50.0 }
    Snapshot {
      falcon: Falcon { position, speed: meters_per_second * 1000, head },
      marker: Marker.seen_at(scrap),
    }
  })

  Flight { outcome, track, scrap_path: List.filled(ticks + 1, scrap) }
}

fn verdict(flight: Flight, ghost: Flight = steady(:caught, 500, 40)) -> Text {
  Review { flight, ghost }.verdict()
}

test "a race is won, lost or drawn, and a detour is only mentioned if there was one" {
  expect verdict(steady(:caught, 450, 70))
    == "She flew 230 m farther than the ghost, and still beat her by 1.00 s."
  expect verdict(steady(:caught, 400, 50)) == "She beat the ghost by 2.00 s."
  expect verdict(steady(:caught, 500, 70)) == "A dead heat with the ghost."
  expect verdict(steady(:caught, 501, 70)) == "The ghost got there 0.02 s sooner."
}

test "a ghost that missed isn't said to have won, however short her flight" {
  catching = steady(:caught, 450, 70)
  expect verdict(catching, ghost: steady(:missed(:tower), 50, 40))
    == "The ghost flew straight into a tower."
  expect verdict(catching, ghost: steady(:missed(:fell), 900, 40)).contains("still on her way")
}

test "a catch is her first best, a new best, level or slower, and a miss is none of them" {
  ghost = steady(:caught, 610, 40)
  (outcome, ticks, best_ticks, words) = each<(Outcome, Int, Int?, Text?)>(
    (Outcome.caught, 500, none, some("Her first best.")),
    (Outcome.caught, 456, some(440), some("0.32 s slower than her best.")),
    (Outcome.caught, 440, some(440), some("Level with her best.")),
    (Outcome.caught, 439, some(440), some("A new best, by 0.02 s!")),
    (Outcome.missed(:gave_up), 150, some(440), none),
    (Outcome.missed(:fell), 800, none, none),
  )
  best = best_ticks.map(length => steady(:caught, length, 70))
  review = Review { flight: steady(outcome, ticks, 70), ghost, best }
  expect review.standing()?.words() == words
}

fn advice_after(time: Str) -> Text {
  "She watched it for {time} in all, of the 5 s that she needs. Turning her head helps her find it."
}

test "a miss says how close she came" {
  expect verdict(steady(:missed(:fell), 500, 50))
    == "The scrap reached the street. Her closest pass was 30 m. {advice_after("0.0 s")}"
}

// She flies east at a meter a tick, through a scrap at x = 100 that's in sight from `seen_from` on.
// So she's first within reach on tick 86.
fn flying_through(outcome: Outcome, seen_from: Int, ticks: Int = 200) -> Flight {
  scrap = Vector { x: 100.0 }
  var flight = steady(outcome, ticks, 50), marker = Marker.seen_at(scrap)
  flight.scrap_path.fill(scrap)
  for tick in 1..=ticks {
    marker.update(if tick >= seen_from { scrap } else { none }, 4)
    flight.track[tick].marker = marker
  }

  flight
}

test "a miss says how long she had watched when she first reached it too soon, however it ended" {
  (miss, ending) = each(
    (Miss.fell, "The scrap reached the street."),
    (Miss.gave_up, "The scrap reached the street."),
    (Miss.tower, "She had to pull up"),
  )
  (seen_from, time) = each((57, "0.6 s"), (58, "0.5 s"), (87, "0.0 s"))
  expect verdict(flying_through(:missed(miss), seen_from)).starts_with(
    "She reached the scrap too soon, having watched it for {time} of the 5 s that she needs. {ending}"
  )
}

test "it isn't too soon if she never got within reach, or came round again and caught it" {
  expect verdict(flying_through(:missed(:gave_up), 1, ticks: 85))
    == "The scrap reached the street. Her closest pass was 15 m. {advice_after("1.7 s")}"
  expect verdict(flying_through(:missed(:gave_up), 1, ticks: 86)).contains("too soon")
  expect verdict(flying_through(:caught, 1, ticks: 400)) == "She beat the ghost by 2.00 s."
}

// She has the scrap in sight all the way, and passes 30 m from it.
fn watching_for(miss: Miss, ticks: Int) -> Flight {
  var flight = flying_through(:missed(miss), 1, ticks: ticks)
  flight.scrap_path.fill(Vector { x: 100.0, y: 30.0 })
  flight
}

test "she's only told to turn her head if it reached the street with her never ready nor in reach" {
  expect verdict(watching_for(:fell, 249)).ends_with(advice_after("4.9 s"))
  for flight in [
    watching_for(:fell, 250),
    watching_for(:tower, 249),
    flying_through(:missed(:fell), 1),
  ] {
    expect not verdict(flight).contains("Turning her head")
  }
}

test "she's ready at the tick that completes five seconds of sight" {
  (seen_from, ticks, time) = each((1, 250, "5.00 s"), (8, 400, "5.14 s"), (8, 256, "Never"))
  expect Measure.ready_at.of(flying_through(:missed(:fell), seen_from, ticks: ticks)) == time
}

test "launching in the first lesson and touching nothing is never ready, with 0.2 to 0.4 s watched" (
  seed: u32,
) {
  review = Review(courses.sideways_look, fly(courses.sideways_look, seed, 0.0, _ => Controls {}))
  expect Measure.time.of(review.flight) == "16.00 s"
  expect Measure.ready_at.of(review.flight) == "Never"
  expect ["0.2 s", "0.3 s", "0.4 s"].any(time => review.verdict().ends_with(advice_after(time)))
}

test "launching in the long stoop and touching nothing reaches the scrap with 0.5 or 0.6 s watched" (
  seed: u32,
) {
  flight = fly(courses.long_stoop, seed, 0.0, _ => Controls {})
  expect flight.outcome == :missed(:fell) and flight.ticks() == 900
  expect flight.first_reached_too_soon()?.time_watched() is some("0.5 s" | "0.6 s")
}

test "each measure reads its own figure" {
  flight = steady(:missed(:tower), 125, 40, head: 20)
  expect Measure.all.map(measure => measure.of(flight))
    == ["Met a tower", "2.50 s", "100 m", "144 km/h", "0%", "100%", "Never"]
}

test "a review's ghost chases the scrap that she did" {
  review = Review(courses.restless_scrap, fly_spiral(courses.restless_scrap, 7, :left))
  expect review.ghost.scrap_path[..400] == review.flight.scrap_path[..400]
}

// She follows a spiral for some ticks, and then either gives up or flies straight on.
fn flight_for(course: Course, seed: Int, ticks: Int, gives_up: Bool) -> Flight {
  var dive = Dive(course, -40.0, seed)
  loop {
    if gives_up and dive.ticks == ticks { dive.give_up() }
    if dive.flight() is some(flight) { return flight }
    dive.tick(if dive.ticks < ticks { hold_in_band(dive, :right) } else { Controls {} })
  }
}

test "a replay's scrap rides the wind to the end, unless she catches it" (
  lesson: Lesson,
  seed: u32,
  gives_up: Bool,
) {
  course = lesson.course(seed)
  review = Review(course, flight_for(course, seed, each(0, 200, 1500), gives_up))
  var scrap = Scrap(course.drop_point, seed)
  for tick in 0..=max(review.flight.ticks(), review.ghost.ticks()) {
    expect review.scrap_at(F64(tick) / 50.0) == scrap.position
    if not (review.flight.is_catch() and tick >= review.flight.ticks()) { scrap.drift(course) }
  }
}
