import test_tabs { css, wait }
import ./playing { bearing, hold, open_game, readings, sight }

with test_tabs

test "turning on the balcony brings the scrap into a band" {
  tab = open_game()
  expect sight(tab) == "Turn until a band lights up" and tab.count(css(".gauge .holding")) == 0
  expect readings(tab) == ["0 km/h", "×1.00", "16.0 s"]
  hold(tab, "left", 800ms)
  expect bearing(tab).is_near(40.0, 0.1)
  expect sight(tab) == "Lined up" and tab.attribute(css(".gauge .holding"), "x") == some("32")
}

// The first lesson's wind blows at 4 m/s. After three seconds, 75 tanh(t / 3 + atanh(32 / 75)) is
// 67.3 m/s, and whole ticks gain 0.1 on that, which makes 243 km/h.
test "flying straight at the scrap is fast, but the guess spreads" {
  tab = open_game()
  tab.click("Launch")
  wait(1s)
  expect sight(tab) == "Guessing, within 4 m"
  wait(2s)
  expect sight(tab) == "Guessing, within 12 m"
  expect readings(tab) == ["243 km/h", "×1.00", "13.0 s"]
}

test "turning her head finds the scrap, and adds drag until it's let go" {
  tab = open_game()
  tab.click("Launch")
  wait(3s)
  tab.key_down("space")
  wait(1s)
  expect sight(tab) == "In sight, with her head turned"

  // The scrap has drifted 2 degrees to the right, so her left eye needs a turn of 42 degrees.
  expect bearing(tab).round() == 2.0 and tab.attribute(css(".gauge .holding"), "x") == some("-6")
  expect tab.attribute(css(".portrait .head"), "transform") == some("rotate(42)")
  expect readings(tab)[1] == "×3.12" and readings(tab)[0] < "190 km/h"
  tab.key_up("space")
  wait(1s)
  expect sight(tab) == "Guessing, within 4 m" and readings(tab)[1] == "×1.00"
}
