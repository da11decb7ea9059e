import test_tabs { becomes_true, css, wait }
import ./playing {
  catch_with_head_turned, column, feathers_shown, fly_by_gauge, has_ended, heading, hold,
  launch_northward, number_in, open_game, tally,
}

with test_tabs

test "holding the scrap in a band flies farther than the ghost, and gets there first" {
  set_time_limit(120s)
  tab = open_game()
  launch_northward(tab)
  fly_by_gauge(tab)
  expect heading(tab) == "Caught!" and tab.count(css(".goals .earned")) == 3

  (hers, ghosts) = (column(tab, 2), column(tab, 3))
  expect column(tab, 1)
    == ["Ending", "Time", "Distance", "Top speed", "Sideways sight", "Head turned", "Ready at"]
  expect hers[0] == "Caught" and hers[3] == "270 km/h" and hers[5] == "0%"
  expect hers[6] == "5.00 s" and ghosts[6] == "5.14 s"

  // The ghost covers a little over 520 m at about 43 m/s, and a spiral is 1.3 times as long.
  expect ghosts[0] == "Caught" and 12.0 < number_in(ghosts[1]) < 12.4
  expect 510.0 < number_in(ghosts[2]) < 535.0 and number_in(ghosts[5]) > 90.0
  expect 650.0 < number_in(hers[2]) < 720.0

  detour = (number_in(hers[2]) - number_in(ghosts[2])).to_fixed(0)
  lead = (number_in(ghosts[1]) - number_in(hers[1])).to_fixed(2)
  expect tab.is_visible(
    "She flew {detour} m farther than the ghost, and still beat her by {lead} s."
  )

  tab.press("enter")
  expect heading(tab) == "The other eye"
}

test "a miss earns nothing, and offers the same lesson again" {
  tab = open_game()
  hold(tab, "right", 2s)
  tab.click("Launch")
  wait(15_900ms)
  expect heading(tab) == "The sideways look"
  wait(200ms)
  expect heading(tab) == "Missed" and column(tab, 2)[..2] == ["Too late", "16.00 s"]
  expect tab.count(css(".goals .earned")) == 0 and not tab.is_visible("Next lesson")
  tab.press("enter")
  expect heading(tab) == "The sideways look" and tab.is_focused("Launch")
}

test "launching in the long stoop and touching nothing is a miss, since she gets there too soon" {
  set_time_limit(120s)
  tab = open_game()
  tab.click("7. The long stoop, 0 feathers")
  tab.click("Launch")
  wait(22s)
  expect heading(tab) == "Missed" and column(tab, 2)[..2] == ["Too late", "18.00 s"]
  expect tally(tab) == "0 caught · 1 missed" and feathers_shown(tab).sum() == 0
  expect ["0.5 s", "0.6 s"].any(time => {
    tab.has_text(css(".verdict"), "She reached the scrap too soon, having watched it for {time} of")
  })
}

test "Space that's still held when the dive ends doesn't skip the comparison" {
  tab = open_game()
  hold(tab, "right", 2s)
  tab.click("Launch")
  tab.key_down("space")
  wait(17s)
  tab.key_repeat("space")
  tab.key_up("space")
  expect heading(tab) == "Missed"
}

test "Space that's pressed a moment too late doesn't skip the comparison" {
  tab = open_game()
  hold(tab, "right", 2s)
  tab.click("Launch")
  wait(16_200ms)
  tab.press("space")
  expect heading(tab) == "Missed"
}

test "however a dive ends, tapping Space through its ending keeps the comparison, until later" {
  set_time_limit(180s)
  (aim, ending, next) =
    each((700ms, "Met a tower", "The sideways look"), (0ms, "Caught", "The other eye"))
  tab = open_game()
  hold(tab, "left", aim)
  tab.click("Launch")
  if ending == "Caught" { catch_with_head_turned(tab) }
  expect becomes_true(10s, () => has_ended(tab))
  for _ in 0..4 {
    tab.press("space")
    expect column(tab, 2).first() == some(ending)
    wait(100ms)
  }

  wait(500ms)
  tab.press("space")
  expect heading(tab) == next and tab.is_focused("Launch")
}
