import test_tabs { css, open_blank_tab, wait }
import ./playing { tally }

with test_tabs

test "the opening flight plays unless motion is unwanted, and isn't counted" {
  is_reduced = each(false, true)
  tab = open_blank_tab()
  tab.resize(900, 500)
  tab.set_reduced_motion(is_reduced)
  tab.visit("/")
  tab.set_frame_rate(10)
  start = tab.value("Moment of the replay")
  wait(8s)
  expect (tab.value("Moment of the replay") == start) == is_reduced
  expect tally(tab) == "0 caught · 0 missed" and tab.count(css("[aria-current=step]")) == 0
}
