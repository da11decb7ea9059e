import test_tabs { BrowserTab, css, wait }
import ./flown { catch_in, store_best }
import ./playing { fly_a_miss, hold, open_game }

with test_tabs

// She dives due south with her head straight, so she misses after 16 seconds, at top speed.
fn after_a_miss() -> BrowserTab {
  tab = open_game()
  hold(tab, "right", 2s)
  tab.click("Launch")
  wait(16_200ms)
  tab
}

fn speeds(tab: BrowserTab) -> List<Text> { tab.texts(css(".speeds > *")) }

fn chart_line(tab: BrowserTab, selector: Str) -> List<Text> {
  (tab.attribute(css(selector), "points") else "").split(' ').list().map(point => "{point}")
}

test "the chart and the slider give each bird's own speed" {
  tab = after_a_miss()
  expect speeds(tab) == ["Speed at 16.0 s", "270 km/h", "Finished"]
  tab.type("Moment of the replay", "0")
  expect speeds(tab) == ["Speed at 0.0 s", "115 km/h", "115 km/h"]
  tab.type("Moment of the replay", "150")
  expect speeds(tab) == ["Speed at 3.0 s", "243 km/h", "155 km/h"]

  // The chart hangs from 80 m/s, so 32 m/s is at 48, and 75 m/s is at 5.
  (hers, ghosts) = (chart_line(tab, "polyline.hers"), chart_line(tab, "polyline.ghosts"))
  expect hers[0] == "0,48.0" and hers.last() == some("800,5.0")
  expect 600 < ghosts.size < 620 and ghosts[400].starts_with("400,36.")
  expect tab.count(css(".bests")) == 0 and not tab.is_visible("Her best")
}

test "the replay starts over, pauses, plays on and stops at the end" {
  tab = after_a_miss()
  tab.click("Replay")
  wait(2s)
  tab.click("Pause")
  wait(1s)
  expect speeds(tab)[0] == "Speed at 2.0 s"
  tab.type("Moment of the replay", "750")
  tab.click("Replay")
  wait(2s)
  expect speeds(tab)[0] == "Speed at 16.0 s" and tab.is_visible("Replay")
}

// She gives up at once, and the ghost takes about 610 ticks. This best is slower still.
test "the chart and the replay have her best too, and last until that has finished" {
  set_time_limit(120s)
  var best = catch_in(440)
  best.track = List.filled(260, best.track[0]) + best.track
  tab = open_game()
  store_best(tab, :sideways_look, best)
  fly_a_miss(tab)
  line = chart_line(tab, "polyline.bests")
  expect line.size == 701 and line[260] == "260,48.0" and tab.is_visible("Her best")

  tab.type("Moment of the replay", "410")
  expect speeds(tab) == ["Speed at 8.2 s", "Finished", "156 km/h", "243 km/h"]
  tab.press_in("Moment of the replay", "end")
  expect speeds(tab) == ["Speed at 14.0 s", "Finished", "Finished", "270 km/h"]
  tab.click("Replay")
  wait(15s)
  expect speeds(tab)[0] == "Speed at 14.0 s"
}
