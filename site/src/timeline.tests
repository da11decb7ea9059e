import test_tabs { BrowserTab, css, wait }
import ./playing { hold, open_game }

with test_tabs

// She dives due south with her head straight, so she misses after 16 seconds, at top speed.
fn after_a_miss() -> BrowserTab {
  tab = open_game()
  hold(tab, "right", 2s)
  tab.click("Launch")
  wait(16_200ms)
  tab
}

fn speeds(tab: BrowserTab) -> List<Text> { tab.texts(css(".speeds > *")) }

fn chart_line(tab: BrowserTab, selector: Str) -> List<Text> {
  (tab.attribute(css(selector), "points") else "").split(' ').list().map(point => "{point}")
}

test "the chart and the slider give each bird's own speed" {
  tab = after_a_miss()
  expect speeds(tab) == ["Speed at 16.0 s", "270 km/h", "Finished"]
  tab.type("Moment of the replay", "0")
  expect speeds(tab) == ["Speed at 0.0 s", "115 km/h", "115 km/h"]
  tab.type("Moment of the replay", "150")
  expect speeds(tab) == ["Speed at 3.0 s", "243 km/h", "155 km/h"]

  // The chart hangs from 80 m/s, so 32 m/s is at 48, and 75 m/s is at 5.
  (hers, ghosts) = (chart_line(tab, "polyline.hers"), chart_line(tab, "polyline.ghosts"))
  expect hers[0] == "0,48.0" and hers.last() == some("800,5.0")
  expect 600 < ghosts.size < 620 and ghosts[400].starts_with("400,36.")
}

test "the replay starts over, pauses, plays on and stops at the end" {
  tab = after_a_miss()
  tab.click("Replay")
  wait(2s)
  tab.click("Pause")
  wait(1s)
  expect speeds(tab)[0] == "Speed at 2.0 s"
  tab.type("Moment of the replay", "750")
  tab.click("Replay")
  wait(2s)
  expect speeds(tab)[0] == "Speed at 16.0 s" and tab.is_visible("Replay")
}
