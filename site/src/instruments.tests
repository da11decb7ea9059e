import test_tabs { BrowserTab, becomes_true, css, wait }
import ./playing { bearing, hold, open_game, readings, sight, watching }

with test_tabs

test "turning on the balcony brings the scrap into a band" {
  tab = open_game()
  expect sight(tab) == "Turn until a band lights up" and tab.count(css(".gauge .holding")) == 0
  expect readings(tab) == ["0 km/h", "×1.00", "16.0 s"]
  hold(tab, "left", 800ms)
  expect bearing(tab).is_near(40.0, 0.1)
  expect sight(tab) == "Lined up" and tab.attribute(css(".gauge .holding"), "x") == some("32")
}

// The first lesson's wind blows at 4 m/s. After three seconds, 75 tanh(t / 3 + atanh(32 / 75)) is
// 67.3 m/s, and whole ticks gain 0.1 on that, which makes 243 km/h.
test "flying straight at the scrap is fast, but the guess spreads" {
  tab = open_game()
  tab.click("Launch")
  wait(1s)
  expect sight(tab) == "Guessing, within 4 m"
  wait(2s)
  expect sight(tab) == "Guessing, within 12 m"
  expect readings(tab) == ["243 km/h", "×1.00", "13.0 s"]
}

test "turning her head finds the scrap, and adds drag until it's let go" {
  tab = open_game()
  tab.click("Launch")
  wait(3s)
  tab.key_down("space")
  wait(1s)
  expect sight(tab) == "In sight, with her head turned"

  // The scrap has drifted 2 degrees to the right, so her left eye needs a turn of 42 degrees.
  expect bearing(tab).round() == 2.0 and tab.attribute(css(".gauge .holding"), "x") == some("-6")
  expect tab.attribute(css(".portrait .head"), "transform") == some("rotate(42)")
  expect readings(tab)[1] == "×3.12" and readings(tab)[0] < "190 km/h"
  tab.key_up("space")
  wait(1s)
  expect sight(tab) == "Guessing, within 4 m" and readings(tab)[1] == "×1.00"
}

fn number_at(tab: BrowserTab, part: Str, name: Str) -> F64 {
  tab.attribute(css(part), name)?.to_float() else panic("that part has no such number")
}

// After three seconds she's 359 m from a guess of 12 m, which is 1.9 degrees each way.
test "the gauge's spot widens with the guess, and shrinks back when she sees the scrap" {
  tab = open_game()
  expect number_at(tab, ".spot", "rx") == 3.0
  tab.click("Launch")
  wait(3s)
  expect number_at(tab, ".spot", "rx").is_near(3.0 + 1.9, 0.05)
  hold(tab, "space", 1s)
  expect number_at(tab, ".spot", "rx") == 3.0
}

// It's drawn 82 units from her head, and 40 degrees to the right of straight up.
test "the portrait shows the marker on its own side, and as seen only while it is" {
  tab = open_game()
  hold(tab, "left", 800ms)
  expect number_at(tab, ".portrait .scrap", "cx").is_near(52.7, 0.2)
  expect number_at(tab, ".portrait .scrap", "cy").is_near(-62.8, 0.2)
  tab.click("Launch")
  wait(500ms)
  expect tab.count(css(".portrait.has-scrap")) == 1
  wait(2500ms)
  expect tab.count(css(".portrait.has-scrap")) == 0
}

// Turns her head for `time`, and then for as many more ticks as it takes the figure to read so.
fn watch_until(tab: BrowserTab, time: Duration, reading: Str) {
  tab.key_down("space")
  wait(time)
  expect watching(tab) != reading
  tab.set_frame_rate(50)
  expect becomes_true(200ms, () => watching(tab) == reading)
  tab.set_frame_rate(10)
  tab.key_up("space")
}

// Her head takes 7 or 8 ticks to bring a band onto the scrap, and keeps it for 1 or 2 once let go.
test "only sight adds to her watching, nothing takes it off, and each dive starts from nothing" {
  set_time_limit(120s)
  tab = open_game()
  tab.click("Launch")
  watch_until(tab, 3s, "Watched 3.0 s")
  for _ in 0..10 {
    wait(100ms)
    expect sight(tab).starts_with("Guessing") and watching(tab) == "Watched 3.0 s"
  }

  tab.press("p")
  wait(10s)
  expect watching(tab) == "Watched 3.0 s"
  tab.press("p")
  expect tab.count(css(".watched svg")) == 0
  watch_until(tab, 2s, "Ready 5.0 s")
  wait(1s)
  expect sight(tab).starts_with("Guessing") and watching(tab) == "Ready 5.0 s"
  expect tab.count(css(".watched svg")) == 1

  tab.press("r")
  hold(tab, "left", 800ms)
  wait(1s)
  expect sight(tab) == "Lined up" and watching(tab) == "Watched 0.0 s"
  tab.click("Launch")
  expect watching(tab) == "Watched 0.0 s"
  wait(500ms)
  expect watching(tab) == "Watched 0.5 s"
}
