import test_tabs { open_tab }

with test_tabs

test "no run of clicks and keys breaks the page" {
  set_time_limit(180s)
  tab = open_tab("/")
  tab.resize(900, 500)
  tab.set_frame_rate(4)
  tab.run_random_steps(60)
}
