// Real catches for a page test to start with, saved as an earlier visit would have left them.
import test_tabs { BrowserTab }
import ./rules/best { Best }
import ./rules/falcon { Controls }
import ./rules/flight { Flight }
import ./rules/lesson { Lesson }
import ./rules/pilot { fly, hold_in_band }

// A catch in lesson 1 that takes just this long. She spirals round the south for a while and cuts
// in, or else flies straight with her head turned until she's ready.
pub fn catch_in(ticks: Int) -> Flight {
  is_spiral = ticks < 490
  for seed in 0..200 {
    flight = fly(
      Lesson.sideways_look.course(seed),
      seed,
      if is_spiral { 40.0 } else { 0.0 },
      dive => {
        is_watching = not dive.marker.is_sized_up() or dive.ticks < 250 + seed % 20
        if is_watching and is_spiral { return hold_in_band(dive, :left) }
        bank = dive.falcon.bank_toward(dive.falcon.position.angle_to(dive.marker.last_seen))
        Controls { bank, is_turning_head: is_watching }
      },
    )

    if flight.is_catch() and flight.ticks() == ticks { return flight }
  }

  panic("no catch takes that long")
}

pub fn saved_text(lesson: Lesson, flight: Flight) -> Text {
  var best = Best(lesson)
  _ = best.judge(flight)
  best.saved_text()
}

pub fn store_best(tab: BrowserTab, lesson: Lesson, flight: Flight, is_heard: Bool = true) {
  tab.store(:local, "best/{lesson.name}", saved_text(lesson, flight), is_heard: is_heard)
}
