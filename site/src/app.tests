import test_tabs { open_tab, wait }
import ./playing {
  bearing, catch_with_head_turned, column, has_ended, hold, number_in, open_game, sight, standing,
  steer_marker_to, tally, watching,
}

with test_tabs

test "no run of clicks and keys breaks the page" {
  set_time_limit(180s)
  tab = open_tab("/")
  tab.resize(900, 500)
  tab.set_frame_rate(4)
  tab.run_random_steps(60)
}

test "README.md's first catch, and the quicker one after it, work as they're shown" {
  set_time_limit(240s)
  tab = open_game()
  catch_with_head_turned(tab)
  expect standing(tab) == "Her first best." and tally(tab) == "1 caught · 0 missed"
  expect number_in(column(tab, 2)[1]).round() == 10.0

  tab.press("r")
  tab.key_down("right")
  while sight(tab) != "Lined up" { wait(100ms) }
  tab.key_up("right")
  tab.click("Launch")

  // Her left band runs from -48 to -32 degrees, and the spot slips toward its outer edge.
  while not watching(tab).starts_with("Ready") {
    if bearing(tab) < -42.0 { hold(tab, "left", 100ms) } else { wait(100ms) }
  }

  while not has_ended(tab) { steer_marker_to(tab, 0.0) }
  expect standing(tab).starts_with("A new best")
}
