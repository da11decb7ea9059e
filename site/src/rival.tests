// These read the canvas back. The camera that they work out takes no notice of the rival.
import test_tabs { BrowserTab, TestColor, css, wait }
import ./flown { catch_in, store_best }
import ./pixels { colors_from_balcony, colors_near }
import ./playing {
  column, fly_a_miss, is_switched_on, number_in, open_game, readings, record, tally,
}
import ./rules/falcon { Controls }
import ./rules/flight { Flight }
import ./rules/lesson { Lesson }
import ./rules/pilot { fly }
import ./rules/vector { Vector }

with test_tabs

// Nothing else on the sky is this green. Her path is fainter than she is.
fn is_rivals_path(pixel: TestColor) -> Bool {
  pixel.g > 95 and pixel.g > pixel.r + 10 and pixel.g > pixel.b + 10
}

fn is_rival(pixel: TestColor) -> Bool { is_rivals_path(pixel) and pixel.g > 200 }

// Her own flight, if she's launched straight and left alone. It's the same in any gusts.
const untouched = fly(Lesson.sideways_look.course(0), 0, 0.0, _ => Controls {})

// Her clock, to the nearest five ticks.
fn tick_shown(tab: BrowserTab) -> Int {
  ((16.0 - number_in(readings(tab)[2])) * 50.0).round().to_int_clamped(0)
}

// The colors round a place, in a pause. The camera frames her and the marker with 175 m to spare.
fn colors_in_dive(tab: BrowserTab, place: Vector) -> List<TestColor> {
  now = untouched.track[tick_shown(tab)]
  (falcon, marker) = (now.falcon.position, now.marker.last_seen)
  span = Vector { x: (marker.x - falcon.x).abs() + 350.0, y: (marker.y - falcon.y).abs() + 350.0 }
  colors_near(tab, falcon.blend(marker, 0.5), span, place)
}

fn shows_rival_at(tab: BrowserTab, best: Flight, tick: Int) -> Bool {
  colors_in_dive(tab, best.path()[tick]).any(is_rival)
}

fn shows_path_at(tab: BrowserTab, best: Flight, tick: Int) -> Bool {
  colors_in_dive(tab, best.path()[tick]).any(is_rivals_path)
}

// Resumes for a time, and pauses until the camera has come to rest.
fn fly_on(tab: BrowserTab, time: Duration) {
  tab.press("p")
  wait(time)
  tab.press("p")
  wait(2s)
}

test "the rival keeps her clock through a pause and the slow motion, stops at her catch, and counts for nothing" {
  set_time_limit(180s)
  (tab, best) = (open_game(), catch_in(440))
  store_best(tab, :sideways_look, best)
  for step in ["Launch", "Pause"] { tab.click(step) }
  fly_on(tab, 4s)
  wait(8s)
  expect tick_shown(tab) == 200 and shows_rival_at(tab, best, 200)
  expect shows_path_at(tab, best, 260) and not shows_rival_at(tab, best, 260)

  tab.press("b")
  fly_on(tab, 500ms)
  expect not shows_rival_at(tab, best, 225) and not shows_path_at(tab, best, 260)
  tab.press("b")
  fly_on(tab, 500ms)
  expect shows_rival_at(tab, best, 250) and not shows_rival_at(tab, best, 200)

  // By the wall's clock, she would have made her catch by now.
  fly_on(tab, 4s)
  expect tick_shown(tab) < 410 and shows_rival_at(tab, best, tick_shown(tab))
  expect not shows_rival_at(tab, best, 440)

  fly_on(tab, 5s)
  expect tick_shown(tab) > 500 and shows_rival_at(tab, best, 440)
  expect tally(tab) == "0 caught · 0 missed"

  fly_on(tab, 6s)
  expect column(tab, 2)[..2] == ["Too late", "16.00 s"] and column(tab, 2)[6] == "Never"
  expect tally(tab) == "0 caught · 1 missed"
  expect ["0.2", "0.3", "0.4"].any(
    time => tab.has_text(css(".verdict"), "watched it for {time} s in all")
  )
  expect tab.has_text(css(".verdict"), "Turning her head helps her find it.")
}

test "the rival is the best that stood at launch, until the next launch" {
  set_time_limit(120s)
  (tab, slow, quick) = (open_game(), catch_in(500), catch_in(440))
  store_best(tab, :sideways_look, slow)
  for rival in [slow, quick] {
    for step in ["Launch", "Pause"] { tab.click(step) }
    store_best(tab, :sideways_look, quick)
    fly_on(tab, 4s)
    for best in [slow, quick] { expect shows_rival_at(tab, best, 200) == (best == rival) }
    tab.press("r")
  }
}

fn balcony_shows_path(tab: BrowserTab, best: Flight) -> Bool {
  wait(2s)
  colors_from_balcony(tab, best.path()[140]).any(is_rivals_path)
}

test "the balcony shows her best's path until it's hidden, and the choice is kept with the best" {
  set_time_limit(120s)
  (tab, best) = (open_game(), catch_in(440))
  expect not balcony_shows_path(tab, best)
  store_best(tab, :sideways_look, best)
  expect balcony_shows_path(tab, best) and is_switched_on(tab, "Rival")

  tab.click("Rival")
  tab.reload()
  tab.click("Step onto the balcony")
  expect not balcony_shows_path(tab, best) and record(tab) == "Best 8.80 s"
  expect not is_switched_on(tab, "Rival")
  tab.press("b")
  expect balcony_shows_path(tab, best)
}

test "B does nothing where there's no rival to hide" {
  tab = open_game()
  fly_a_miss(tab)
  tab.press("b")
  tab.click("9. Open sky, 0 feathers")
  expect not tab.is_visible("Rival") and tab.stored(:local, "is_rival_shown") is none
  tab.press("b")
  expect tab.stored(:local, "is_rival_shown") is none
}

// She gives up at once. The camera frames the ghost's path, which ends at about (521, 38), and the
// best's, with 90 m to spare.
test "the replay flies her best, even if the rival is hidden" {
  set_time_limit(120s)
  (tab, best) = (open_game(), catch_in(440))
  store_best(tab, :sideways_look, best)
  tab.click("Rival")
  fly_a_miss(tab)
  corner = Vector { x: 521.0, y: best.path().map(place => place.y).max() else 0.0 }
  for moment in [150, 300] {
    tab.type("Moment of the replay", "{moment}")
    wait(2s)
    for tick in [150, 300] {
      colors =
        colors_near(tab, corner / 2.0, corner + Vector { x: 180.0, y: 180.0 }, best.path()[tick])
      expect colors.any(is_rivals_path) and colors.any(is_rival) == (tick == moment)
    }
  }
}
