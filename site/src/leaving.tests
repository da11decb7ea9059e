// Leaving the page in the middle of a dive, and coming back to it.
import test_tabs { css, open_blank_tab, wait }
import ./playing { bearing, readings, tally }

with test_tabs

test "after Back and Forward the dive is paused, and the keys that were let go meanwhile are up" {
  tab = open_blank_tab()
  tab.resize(900, 500)
  for address in ["/?elsewhere", "/"] { tab.visit(address) }
  tab.set_frame_rate(10)
  for step in ["Step onto the balcony", "Launch"] { tab.click(step) }
  wait(800ms)
  for key in ["left", "space"] { tab.key_down(key) }
  while readings(tab)[2] != "15.0 s" { wait(100ms) }
  tab.back()
  for key in ["left", "space"] { tab.key_up(key) }
  wait(3s)
  tab.forward()
  wait(1s)
  expect tab.is_visible("Paused") and readings(tab)[2] == "15.0 s"
  expect tally(tab) == "0 caught · 0 missed" and tab.count(css(".held")) == 0

  // She was banking at about 100° a second. In a straight line, the marker only creeps outward.
  left_at = bearing(tab)
  tab.click("Resume")
  wait(500ms)
  expect bearing(tab).is_near(left_at, 3.0) and readings(tab)[1] == "×1.00"

  tab.press("r")
  wait(1s)
  expect bearing(tab) == 0.0
}
