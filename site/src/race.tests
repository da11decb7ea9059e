import test_tabs { css, wait }
import ./flown { catch_in, store_best }
import ./playing {
  bearing, catch_by_cutting_in, column, find_scrap, go_to, hold, launch_on_curve, lead, let_fall,
  meters_ahead, number_in, open_game, open_phone_balcony, record, sight, steer_until, to_go,
}
import ./rules/lesson { Lesson }
import ./rules/vector { Vector }

with test_tabs

// Two bests for lesson 1.
const curve = catch_in(440)
const straight_line = catch_in(500)

test "every balcony shows the way to the drop, whichever way she faces" {
  set_time_limit(120s)
  tab = open_game()
  expect tab.texts(css(".to-go > *")) == ["To go", "520 m"]
  hold(tab, "left", 800ms)
  expect sight(tab) == "Lined up" and to_go(tab) == "520 m"
  hold(tab, "left", 800ms)
  expect to_go(tab) == "520 m" and tab.count(css(".guess")) == 0

  for place, meters in [520, 540, 520, 600, 620, 680, 920, 700] {
    go_to(tab, Lesson.all[place])
    expect to_go(tab) == "{meters} m"
  }

  tab.click("9. Open sky, 0 feathers")
  expect 560.0 <= number_in(to_go(tab)) <= 800.0
}

test "the way to go keeps up with her on the curve, and stands still in a pause" {
  set_time_limit(120s)
  tab = open_game()
  launch_on_curve(tab)
  steer_until(tab, -37.5, "14.0 s")
  expect 435.0 <= number_in(to_go(tab)) <= 455.0
  steer_until(tab, -37.5, "12.0 s")
  before_pause = to_go(tab)
  expect 325.0 <= number_in(before_pause) <= 356.0 and lead(tab) is none

  tab.press("p")
  wait(10s)
  expect to_go(tab) == before_pause
}

// After three seconds she has flown 161 m straight at the drop, which was 520 m away.
test "while she's guessing, the way to go is to the marker, and is shown as a guess" {
  tab = open_game()
  for step in ["3. A restless scrap, 0 feathers", "Launch"] { tab.click(step) }
  wait(3s)
  expect to_go(tab) == "359 m" and tab.count(css(".to-go.guess")) == 1
  _ = find_scrap(tab)
  expect tab.count(css(".guess")) == 0
}

test "the curve leads the straight line, and B hides the lead and brings it back" {
  set_time_limit(120s)
  tab = open_game()
  store_best(tab, :sideways_look, straight_line)
  expect record(tab) == "Best 10.00 s" and lead(tab) is none
  launch_on_curve(tab)
  steer_until(tab, -37.5, "12.0 s")
  (at_four, way) = (meters_ahead(tab), to_go(tab))
  expect 12.0 <= at_four <= 28.0 and tab.count(css(".guess")) == 0

  tab.press("b")
  expect lead(tab) is none and to_go(tab) == way
  tab.press("b")
  expect meters_ahead(tab) == at_four
}

// She flies blind at the drop, so the marker stays there. After three seconds she's 358.5 m from
// it.
test "a lead that was hidden for a while comes back in step, and is to the marker" {
  tab = open_game()
  store_best(tab, :sideways_look, curve)
  for step in ["Rival", "Launch"] { tab.click(step) }
  wait(3s)
  expect lead(tab) is none
  tab.click("Rival")
  rivals_way = curve.path()[150].distance_to(Vector { x: 520.0 })
  expect meters_ahead(tab) == (rivals_way - 358.5).round() and tab.count(css(".lead.guess")) == 1
}

test "the straight line trails the curve, until the rival finishes at 8.80 s" {
  set_time_limit(120s)
  tab = open_game()
  store_best(tab, :sideways_look, curve)
  tab.click("Launch")
  expect lead(tab) == some("Level")
  tab.key_down("space")
  steer_until(tab, 0.0, "12.0 s")
  expect 350.0 <= number_in(to_go(tab)) <= 370.0 and -29.0 <= meters_ahead(tab) <= -11.0
  steer_until(tab, 0.0, "7.3 s")
  expect meters_ahead(tab) < 0.0
  steer_until(tab, 0.0, "7.2 s")
  expect lead(tab) == some("Rival finished")
  steer_until(tab, 0.0, "7.0 s")
  expect lead(tab) == some("Rival finished") and 142.0 <= number_in(to_go(tab)) <= 161.0
}

test "the lead is over the rival who's flying, though another tab has set a new best" {
  set_time_limit(240s)
  tab = open_game()
  store_best(tab, :sideways_look, straight_line)
  for step in ["Launch", "Pause"] { tab.click(step) }

  other = open_game()
  catch_by_cutting_in(other)
  quickest = column(other, 2)[1]
  expect number_in(quickest) < 10.0
  other.close()

  tab.click("Resume")
  tab.key_down("space")
  steer_until(tab, 0.0, "12.0 s")
  expect meters_ahead(tab).abs() <= 3.0
  tab.press("r")
  expect record(tab) == "Best {quickest}"
}

test "the lead is gone after the dive, and in lessons that have no best" {
  set_time_limit(120s)
  tab = open_game()
  store_best(tab, :sideways_look, curve)
  tab.click("Launch")
  expect lead(tab) is not none
  let_fall(tab)
  expect lead(tab) is none and tab.count(css(".to-go")) == 0

  for lesson in ["9. Open sky, 0 feathers", "2. The other eye, 0 feathers"] {
    for step in [lesson, "Launch"] { tab.click(step) }
    expect lead(tab) is none
  }
}

test "a finger steers through the lead" {
  tab = open_phone_balcony(360, 640, best: straight_line)
  tab.tap("Launch")
  (badge, sky) = (tab.bounding_box(css(".lead")), tab.bounding_box(css("canvas")))
  tab.finger_down(css("canvas"), 180.0, badge.y - sky.y + badge.height / 2.0)
  wait(700ms)
  expect bearing(tab) > 20.0
}
