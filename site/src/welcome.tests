import test_tabs { css, open_blank_tab, open_tab, wait }
import ./playing { tally }
import ./rules/marker { seconds_to_size_up }

with test_tabs

test "the opening flight plays unless motion is unwanted, and isn't counted" {
  is_reduced = each(false, true)
  tab = open_blank_tab()
  tab.resize(900, 500)
  tab.set_reduced_motion(is_reduced)
  tab.visit("/")
  tab.set_frame_rate(10)
  start = tab.value("Moment of the replay")
  wait(8s)
  expect (tab.value("Moment of the replay") == start) == is_reduced
  expect tally(tab) == "0 caught · 0 missed" and tab.count(css("[aria-current=step]")) == 0
}

test "the welcome and the first lesson both explain the watching, and cutting in" {
  tab = open_tab("/")
  for is_welcome in [true, false] {
    expect tab.has_text(css(".advice"), "watched it for {seconds_to_size_up} seconds in all")
    expect tab.has_text(css(".advice"), "may cut straight in")
    if is_welcome { tab.click("Step onto the balcony") }
  }
}
