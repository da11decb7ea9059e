import test_tabs { css, open_tab }
import ./playing { fly_a_miss, hold, open_game, work }

with test_tabs

test "no run of clicks and keys breaks the page" {
  set_time_limit(180s)
  tab = open_tab("/")
  tab.resize(900, 500)
  tab.set_frame_rate(4)
  tab.run_random_steps(60)
}

test "her watching can be read on a phone without scrolling, and leaves room for the gauge" {
  set_time_limit(120s)
  tab = open_game()
  tab.click("Launch")
  hold(tab, "space", 5500ms)
  tab.press("p")
  for (width, height) in [(320, 640), (640, 360), (667, 375), (740, 360), (844, 390), (1024, 768)] {
    tab.resize(width, height)
    figure = tab.bounding_box(css(".watched.ready"))
    expect figure.x + figure.width <= F64(width) and figure.y + figure.height <= F64(height)
    expect not tab.overflows_horizontally(css(".instruments dl > div"))
    expect tab.bounding_box(css(".gauge")).width >= 200.0
  }
}

test "the page fits phones, tablets and desktops, before and after a dive" {
  set_time_limit(120s)
  (width, height) = each((320, 640), (667, 375), (820, 1100), (1440, 900))
  tab = open_tab("/")
  tab.resize(width, height)
  expect not tab.overflows_horizontally(css("html"))
  always(
    () => not tab.overflows_horizontally(css("html")),
    () => {
      work(tab, "Step onto the balcony", :enter_key)
      fly_a_miss(tab, by: :enter_key)
    },
  )

  expect tab.is_visible("Missed") and not tab.overflows_horizontally(css("html"))
  expect not tab.overflows_horizontally(css(".panel"))
}
