// These read the canvas back. Each works out for itself where the camera must be.
import test_tabs { BrowserTab, TestColor, css, wait }
import ./flown { catch_in, store_best }
import ./pixels { color, from_balcony }
import ./playing {
  are_well_apart, bearing, find_scrap, fly_a_miss, go_to, hold, open_game, open_phone,
}
import ./rules/lesson { Lesson }
import ./rules/vector { toward }

with test_tabs

fn is_scrap_red(pixel: TestColor) -> Bool { pixel == TestColor { r: 232, g: 69, b: 47, a: 255 } }

test "the scrap and the towers are drawn where they are, and a band lights up when it's on the scrap" {
  tab = open_game()
  wait(3s)

  // The edge of the scrap's smaller lobe blurs its very middle, so this looks a pixel or two away.
  expect is_scrap_red(from_balcony(tab, 518.0, -3.0))

  // One tower's east wall is at x = 125.
  expect from_balcony(tab, 121.0, -200.0).r > 190 and from_balcony(tab, 130.0, -200.0).r < 130

  unlit = from_balcony(tab, 200.0, 0.0)
  hold(tab, "left", 800ms)
  lit = from_balcony(tab, 200.0, 0.0)
  expect unlit.b > unlit.r and lit.r > lit.b + 20
}

// The tower at (680, -150) turns its brightest wall to the camera, from x = 648 westward.
test "a tower's top is sunlit, and its wall fades into the streets" {
  tab = open_game()
  wait(3s)
  (top, high, low) = (
    from_balcony(tab, 651.0, -130.0),
    from_balcony(tab, 641.0, -140.0),
    from_balcony(tab, 585.0, -75.0),
  )
  expect top.r > 190 and 60 < high.r < 110 and low.r < 60
}

// The pixels along the four edges of the sky, or along the top of the touch pad.
fn sky_edges(tab: BrowserTab, bottom: F64) -> List<TestColor> {
  right = tab.bounding_box(css("canvas")).width - 1.0
  List
    .filled_by(40, step => F64(step) / 40.0)
    .flat_map(share => [
      (right * share, 0.0),
      (right * share, bottom),
      (0.0, bottom * share),
      (right, bottom * share),
    ])
    .map(((x, y)) => tab.color_at(css("canvas"), x, y))
}

// camera.tests checks every lesson's framing. This checks that the page uses it.
test "no tower's top is cut off by the edge of the sky, or by a phone's buttons" {
  set_time_limit(120s)
  tab = open_phone(360, 640)
  for lesson in [Lesson.sideways_look, :long_stoop, :downtown] {
    go_to(tab, lesson)
    wait(3s)
    pad_top = tab.bounding_box("Turn her head").y - tab.bounding_box(css("canvas")).y
    expect sky_edges(tab, pad_top).all(pixel => pixel.r < 170)
  }
}

// The camera frames her and the marker, so the middle of the canvas is on the line between them.
test "her bands turn with her head, and the one that finds the scrap lights up" {
  is_turned = each(false, true)
  tab = open_game()
  tab.click("Launch")
  if is_turned { tab.key_down("space") }
  wait(2s)
  box = tab.bounding_box(css("canvas"))
  middle = tab.color_at(css("canvas"), box.width / 2.0, box.height / 2.0)
  expect if is_turned { middle.r > middle.b + 20 } else { middle.b > middle.r }
}

// A spiral that closes 520 m swings out by nearly 150 m, two thirds of the way along.
fn has_guide_dot(tab: BrowserTab, y: F64) -> Bool {
  List
    .filled_by(28, spot => (342.0 + F64(spot % 7) * 1.5, y + F64(spot / 7) * 1.5 - 2.0))
    .any(((across, down)) => from_balcony(tab, across, down).g > 120)
}

test "the first lesson's guide is on the side that she's turned to" {
  set_time_limit(120s)
  tab = open_game()
  hold(tab, "left", 800ms)
  wait(3s)
  expect has_guide_dot(tab, -149.0) and not has_guide_dot(tab, 149.0)
}

// Three seconds straight into the third lesson, she's at x = 161, and the guess is 42 m each way
// from x = 520. The camera frames the two with 175 m to spare.
fn while_guessing(tab: BrowserTab, x: F64, y: F64) -> TestColor {
  color(tab, Vector { x: 340.0 }, Vector { x: 710.0, y: 350.0 }, Vector { x, y })
}

fn fly_blind(tab: BrowserTab) -> List<TestColor> {
  tab.click("3. A restless scrap, 0 feathers")
  tab.click("Launch")
  wait(3s)
  tab.press("p")
  wait(5s)

  // A spot every 5 m over the whole guess, which is close enough that a scrap would cover one.
  List.filled_by(19 * 19, spot => {
    while_guessing(tab, 475.0 + F64(spot % 19) * 5.0, F64(spot / 19 - 9) * 5.0)
  })
}

test "the picture of a guess is the same wherever the scrap has really gone" {
  set_time_limit(120s)
  tab = open_game()
  if each(false, true) { store_best(tab, :restless_scrap, catch_in(500)) }
  first = fly_blind(tab)
  expect while_guessing(tab, 520.0, 36.0).b > while_guessing(tab, 520.0, 48.0).b + 15
  tab.click("Resume")

  var scraps: List<F64> = [find_scrap(tab)]
  for _ in 0..2 {
    expect fly_blind(tab) == first
    tab.click("Resume")
    scraps.push(find_scrap(tab))
  }

  expect are_well_apart(scraps)
}

// The first lesson's guess is at x = 520 too, and a spiral that closes on it swings out by 103 m.
test "the guide leads to the guess, and not to where the scrap has really gone" {
  set_time_limit(120s)
  tab = open_game()
  tab.click("Launch")
  wait(3s)
  tab.press("p")
  wait(5s)
  is_dotted = List.filled_by(12 * 3, spot => {
    while_guessing(tab, 395.0 + F64(spot % 12), F64(spot / 12) - 104.0).g > 120
  })

  expect is_dotted.has(true) and is_dotted.has(false)

  tab.click("Resume")
  expect find_scrap(tab) > 1.5
}

// The pixel at the middle of a scrap that's in sight. She's flying east, so it's at the gauge's
// bearing from the middle of the canvas.
fn scrap_pixel(tab: BrowserTab) -> Vector {
  box = tab.bounding_box(css("canvas"))
  (middle, step) = (Vector { x: box.width, y: box.height } / 2.0, toward(bearing(tab)))
  red = List
    .filled_by(80, along => middle + step * F64(110 + along))
    .filter(pixel => is_scrap_red(tab.color_at(css("canvas"), pixel.x, pixel.y)))
  red[red.size / 2]
}

// The edge of a stroke is blended a little with what's under it.
fn is_gold(tab: BrowserTab, pixel: Vector) -> Bool {
  found = tab.color_at(css("canvas"), pixel.x, pixel.y)
  (found.r - 255).abs() + (found.g - 210).abs() + (found.b - 122).abs() < 40
}

test "a ring at the marker fills as she watches, and closes under a word when she's ready" {
  set_time_limit(120s)
  (time, seconds) = each((3200ms, 3), (5400ms, 5))
  tab = open_game()
  tab.click("Launch")
  hold(tab, "space", time)
  tab.press("p")
  wait(2s)

  marker = scrap_pixel(tab)
  for second in 0..5 {
    gap = F64(second) * 72.0 - 90.0
    expect is_gold(tab, marker + toward(gap + 36.0) * 27.0) == (second < seconds)
    expect is_gold(tab, marker + toward(gap) * 27.0) == (seconds == 5)
  }

  word = List.filled_by(30, across => marker + Vector { x: F64(across - 15), y: -41.0 })
  expect word.any(pixel => is_gold(tab, pixel)) == (seconds == 5)
}

// Which of a grid of spots on the canvas are on a sunlit tower, once the camera has come to rest.
// The grid stops short of the drop, where her parent's wings are beating.
fn towers_shown(tab: BrowserTab) -> List<Bool> {
  wait(4s)
  List.filled_by(15 * 8, spot => {
    (x, y) = (F64(spot % 15) * 22.0 + 140.0, F64(spot / 15) * 40.0 + 30.0)
    tab.color_at(css("canvas"), x, y).r > 170
  })
}

test "the open sky has a new city for each scrap, and a set lesson keeps its own" {
  set_time_limit(120s)
  (lesson, is_new) = each(("9. Open sky, 0 feathers", true), ("8. Downtown, 0 feathers", false))
  tab = open_game()
  tab.click(lesson)
  first = towers_shown(tab)
  tab.press("r")
  second = towers_shown(tab)
  changed = List.filled_by(first.size, spot => first[spot] != second[spot]).count(it => it)
  expect first.has(true) and if is_new { changed >= 5 } else { changed == 0 }
}

// She flies straight at 35 degrees to the left, until a tower stops her at y = -232. The ghost's
// path runs east to about (521, 38), and the camera frames both with 90 m to spare. A line is thin,
// so this looks a few meters to each side.
fn has_line(tab: BrowserTab, x: F64, y: F64, wanted: TestColor) -> Bool {
  [-3.0, -1.5, 0.0, 1.5, 3.0].any(nudge => {
    pixel = color(
      tab,
      Vector { x: 260.5, y: -97.0 },
      Vector { x: 701.0, y: 450.0 },
      Vector { x, y: y + nudge },
    )
    (pixel.r - wanted.r).abs() + (pixel.g - wanted.g).abs() + (pixel.b - wanted.b).abs() < 40
  })
}

test "the replay draws her trail in the color of her sight, and the ghost's in blue, as far as each has got" {
  set_time_limit(120s)
  (gold, mist) = (TestColor { r: 255, g: 210, b: 122 }, TestColor { r: 169, g: 180, b: 230 })
  blue = TestColor { r: 127, g: 233, b: 238 }
  tab = open_game()
  hold(tab, "left", 700ms)
  tab.click("Launch")
  wait(11s)
  expect tab.is_visible("Met a tower")
  expect has_line(tab, 60.0, -42.0, gold) and has_line(tab, 250.0, -175.0, mist)
  expect has_line(tab, 200.0, 3.0, blue)

  tab.type("Moment of the replay", "150")
  wait(200ms)
  expect has_line(tab, 60.0, -42.0, gold) and not has_line(tab, 250.0, -175.0, mist)
  expect has_line(tab, 60.0, 0.0, blue) and not has_line(tab, 200.0, 3.0, blue)
}

// She gives up at once, so the camera frames just the ghost's path, which ends at about (521, 38).
fn has_scrap_near(tab: BrowserTab, place: Vector) -> Bool {
  List
    .filled_by(5 * 5, spot => place + Vector { x: F64(spot % 5 - 2), y: F64(spot / 5 - 2) } * 6.0)
    .any(spot => {
      is_scrap_red(color(tab, Vector { x: 260.5, y: 19.0 }, Vector { x: 701.0, y: 218.0 }, spot))
    })
}

test "a scrap that she missed drifts on in the replay, to where the ghost catches it" {
  set_time_limit(120s)
  (drop, ghosts_catch) = (Vector { x: 520.0 }, Vector { x: 521.0, y: 38.0 })
  tab = open_game()
  fly_a_miss(tab)
  wait(3s)
  expect has_scrap_near(tab, drop) and not has_scrap_near(tab, ghosts_catch)

  tab.press_in("Moment of the replay", "end")
  wait(200ms)
  expect has_scrap_near(tab, ghosts_catch) and not has_scrap_near(tab, drop)
}
