import test_tabs { css, open_tab, wait }

with test_tabs

test "the city is painted" {
  tab = open_tab("/")
  wait(100ms)
  expect tab.color_at(css("canvas"), 20.0, 20.0).a == 255
}

test "a dive that goes nowhere near the scrap is a miss, and can be tried again" {
  tab = open_tab("/")
  tab.set_frame_rate(10)
  tab.click("Step onto the balcony")
  tab.key_down("right")
  wait(2s)
  tab.key_up("right")
  tab.click("Launch")
  wait(17s)
  expect tab.texts(css("h2")) == ["Missed"]
  tab.click("Try again")
  expect tab.is_visible("Launch")
}
