import test_tabs { BrowserTab, css, wait }
import ./playing { find_scrap, hold, launch_on_curve, number_in, open_game, sight, steer_until }

with test_tabs

fn to_go(tab: BrowserTab) -> Text { tab.texts(css(".to-go dd")).join("") }

test "every balcony shows the way to the drop, whichever way she faces" {
  set_time_limit(120s)
  tab = open_game()
  expect tab.texts(css(".to-go > *")) == ["To go", "520 m"]
  hold(tab, "left", 800ms)
  expect sight(tab) == "Lined up" and to_go(tab) == "520 m"
  hold(tab, "left", 800ms)
  expect to_go(tab) == "520 m" and tab.count(css(".guess")) == 0

  for place, meters in [520, 540, 520, 600, 620, 680, 920, 700] {
    tab.click(css("nav button:nth-child({place + 1})"))
    expect to_go(tab) == "{meters} m"
  }

  tab.click("9. Open sky, 0 feathers")
  expect 560.0 <= number_in(to_go(tab)) <= 800.0
}

test "the way to go keeps up with her on the curve, and stands still in a pause" {
  set_time_limit(120s)
  tab = open_game()
  launch_on_curve(tab)
  steer_until(tab, -37.5, "14.0 s")
  expect 435.0 <= number_in(to_go(tab)) <= 455.0
  steer_until(tab, -37.5, "12.0 s")
  before_pause = to_go(tab)
  expect 325.0 <= number_in(before_pause) <= 356.0

  tab.press("p")
  wait(10s)
  expect to_go(tab) == before_pause
}

// After three seconds she has flown 161 m straight at the drop, which was 520 m away.
test "while she's guessing, the way to go is to the marker, and is shown as a guess" {
  tab = open_game()
  for step in ["3. A restless scrap, 0 feathers", "Launch"] { tab.click(step) }
  wait(3s)
  expect to_go(tab) == "359 m" and tab.count(css(".to-go.guess")) == 1
  _ = find_scrap(tab)
  expect tab.count(css(".guess")) == 0
}
