import test_tabs { BoundingBox, BrowserTab, css, wait }
import ./flown { catch_in, store_best }
import ./playing {
  bearing, catch_by_cutting_in, column, find_scrap, go_to, hold, launch_on_curve, lead, let_fall,
  number_in, open_game, open_phone_balcony, record, sight, steer_until,
}
import ./rules/lesson { Lesson }
import ./rules/vector { Vector }

with test_tabs

fn to_go(tab: BrowserTab) -> Text { tab.texts(css(".to-go dd")).join("") }

// Two bests for lesson 1.
const curve = catch_in(440)
const straight_line = catch_in(500)

// It's negative if she's behind. The badge's look has to agree with its words.
fn meters_ahead(tab: BrowserTab) -> F64 {
  words = lead(tab) else panic("no lead is shown")
  (is_ahead, is_behind) = (words.ends_with(" m ahead"), words.ends_with(" m behind"))
  expect (tab.count(css(".lead.ahead")) == 1) == is_ahead
  expect (tab.count(css(".lead.behind")) == 1) == is_behind
  if words == "Level" { return 0.0 }
  expect is_ahead or is_behind
  if is_ahead { number_in(words) } else { -number_in(words) }
}

test "every balcony shows the way to the drop, whichever way she faces" {
  set_time_limit(120s)
  tab = open_game()
  expect tab.texts(css(".to-go > *")) == ["To go", "520 m"]
  hold(tab, "left", 800ms)
  expect sight(tab) == "Lined up" and to_go(tab) == "520 m"
  hold(tab, "left", 800ms)
  expect to_go(tab) == "520 m" and tab.count(css(".guess")) == 0

  for place, meters in [520, 540, 520, 600, 620, 680, 920, 700] {
    go_to(tab, Lesson.all[place])
    expect to_go(tab) == "{meters} m"
  }

  tab.click("9. Open sky, 0 feathers")
  expect 560.0 <= number_in(to_go(tab)) <= 800.0
}

test "the way to go keeps up with her on the curve, and stands still in a pause" {
  set_time_limit(120s)
  tab = open_game()
  launch_on_curve(tab)
  steer_until(tab, -37.5, "14.0 s")
  expect 435.0 <= number_in(to_go(tab)) <= 455.0
  steer_until(tab, -37.5, "12.0 s")
  before_pause = to_go(tab)
  expect 325.0 <= number_in(before_pause) <= 356.0 and lead(tab) is none

  tab.press("p")
  wait(10s)
  expect to_go(tab) == before_pause
}

// After three seconds she has flown 161 m straight at the drop, which was 520 m away.
test "while she's guessing, the way to go is to the marker, and is shown as a guess" {
  tab = open_game()
  for step in ["3. A restless scrap, 0 feathers", "Launch"] { tab.click(step) }
  wait(3s)
  expect to_go(tab) == "359 m" and tab.count(css(".to-go.guess")) == 1
  _ = find_scrap(tab)
  expect tab.count(css(".guess")) == 0
}

test "the curve leads the straight line, and B hides the lead and brings it back" {
  set_time_limit(120s)
  tab = open_game()
  store_best(tab, :sideways_look, straight_line)
  expect record(tab) == "Best 10.00 s" and lead(tab) is none
  launch_on_curve(tab)
  steer_until(tab, -37.5, "12.0 s")
  (at_four, way) = (meters_ahead(tab), to_go(tab))
  expect 12.0 <= at_four <= 28.0 and tab.count(css(".guess")) == 0

  tab.press("b")
  expect lead(tab) is none and to_go(tab) == way
  tab.press("b")
  expect meters_ahead(tab) == at_four
}

// She flies blind at the drop, so the marker stays there. After three seconds she's 358.5 m from
// it.
test "a lead that was hidden for a while comes back in step, and is to the marker" {
  tab = open_game()
  store_best(tab, :sideways_look, curve)
  for step in ["Rival", "Launch"] { tab.click(step) }
  wait(3s)
  expect lead(tab) is none
  tab.click("Rival")
  rivals_way = curve.path()[150].distance_to(Vector { x: 520.0 })
  expect meters_ahead(tab) == (rivals_way - 358.5).round() and tab.count(css(".lead.guess")) == 1
}

test "the straight line trails the curve, until the rival finishes at 8.80 s" {
  set_time_limit(120s)
  tab = open_game()
  store_best(tab, :sideways_look, curve)
  tab.click("Launch")
  expect lead(tab) == some("Level")
  tab.key_down("space")
  steer_until(tab, 0.0, "12.0 s")
  expect 350.0 <= number_in(to_go(tab)) <= 370.0 and -29.0 <= meters_ahead(tab) <= -11.0
  steer_until(tab, 0.0, "7.3 s")
  expect meters_ahead(tab) < 0.0
  steer_until(tab, 0.0, "7.2 s")
  expect lead(tab) == some("Rival finished")
  steer_until(tab, 0.0, "7.0 s")
  expect lead(tab) == some("Rival finished") and 142.0 <= number_in(to_go(tab)) <= 161.0
}

test "the lead is over the rival who's flying, though another tab has set a new best" {
  set_time_limit(240s)
  tab = open_game()
  store_best(tab, :sideways_look, straight_line)
  for step in ["Launch", "Pause"] { tab.click(step) }

  other = open_game()
  catch_by_cutting_in(other)
  quickest = column(other, 2)[1]
  expect number_in(quickest) < 10.0
  other.close()

  tab.click("Resume")
  tab.key_down("space")
  steer_until(tab, 0.0, "12.0 s")
  expect meters_ahead(tab).abs() <= 3.0
  tab.press("r")
  expect record(tab) == "Best {quickest}"
}

test "the lead is gone after the dive, and in lessons that have no best" {
  set_time_limit(120s)
  tab = open_game()
  store_best(tab, :sideways_look, curve)
  tab.click("Launch")
  expect lead(tab) is not none
  let_fall(tab)
  expect lead(tab) is none and tab.count(css(".to-go")) == 0

  for lesson in ["9. Open sky, 0 feathers", "2. The other eye, 0 feathers"] {
    for step in [lesson, "Launch"] { tab.click(step) }
    expect lead(tab) is none
  }
}

// Where the gauge and the five figures are.
fn places(tab: BrowserTab) -> List<BoundingBox> {
  figures = List.filled_by(5, at => ".instruments dl > :nth-child({at + 1})")
  (figures + [".gauge"]).map(part => tab.bounding_box(css(part)))
}

fn is_above(upper: BoundingBox, lower: BoundingBox) -> Bool { upper.y + upper.height <= lower.y }

test "on a phone, either way up, every figure is in view, keeps its place and covers no button" {
  set_time_limit(180s)
  (width, height) = each((360, 640), (667, 375))
  tab = open_phone_balcony(width, height, best: straight_line)
  on_balcony = places(tab)
  launch_on_curve(tab)
  for time_left in ["15.8 s", "12.0 s"] {
    steer_until(tab, -37.5, time_left)
    expect places(tab) == on_balcony
  }

  expect 12.0 <= meters_ahead(tab) <= 28.0 and tab.bounding_box(css(".gauge")).width >= 200.0
  badge = tab.bounding_box(css(".lead"))
  for box in on_balcony + [badge] {
    expect box.x >= 0.0 and box.x + box.width <= F64(width)
    expect box.y >= 0.0 and box.y + box.height <= F64(height)
  }

  for part in ["html", ".instruments dl > div"] { expect not tab.overflows_horizontally(css(part)) }

  tab.press("p")
  (notice, pad) = (tab.bounding_box(css(".pause-notice")), tab.bounding_box(css(".touch-pad")))
  expect is_above(badge, notice) and is_above(notice, pad)
  expect on_balcony.all(box => is_above(pad, box))
  tab.press("b")
  expect places(tab) == on_balcony
}

test "a finger steers through the lead" {
  tab = open_phone_balcony(360, 640, best: straight_line)
  tab.tap("Launch")
  (badge, sky) = (tab.bounding_box(css(".lead")), tab.bounding_box(css("canvas")))
  tab.finger_down(css("canvas"), 180.0, badge.y - sky.y + badge.height / 2.0)
  wait(700ms)
  expect bearing(tab) > 20.0
}

// Once she's clear of her own tower, she turns her back on the longest lesson's scrap.
test "four digits to go fit every screen" {
  set_time_limit(120s)
  tab = open_game()
  tab.click("7. The long stoop, 0 feathers")
  hold(tab, "left", 2s)
  tab.click("Launch")
  wait(1500ms)
  hold(tab, "left", 600ms)
  while number_in(to_go(tab)) < 1000.0 { wait(100ms) }
  tab.press("p")
  for (width, height) in [(320, 640), (360, 640), (640, 360), (667, 375), (900, 500), (1440, 900)] {
    tab.resize(width, height)
    for part in ["html", ".strip", ".instruments dl > div"] {
      expect not tab.overflows_horizontally(css(part))
    }
  }
}
