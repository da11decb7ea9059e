import test_tabs { wait }
import ./playing { find_scrap, is_switched_on, launch_northward, let_fall, open_game, sight }
import ./speaker { Listener }

with test_tabs

test "the sound can be switched by its button or its key, and the choice is kept" {
  tab = open_game()
  tab.click("Launch")
  wait(500ms)
  tab.click("Sound")
  tab.reload()
  expect not is_switched_on(tab, "Sound")
  tab.click("Step onto the balcony")
  tab.press("m")
  expect is_switched_on(tab, "Sound")
}

test "it hums only for sideways sight, roars for a turned head, and is silent in a pause"
    with Speaker = Listener {} {
  tab = open_game()
  launch_northward(tab)
  wait(500ms)
  expect sight(tab) == "In sight" and Speaker.hums.last() == some(0.025)

  // At 67 m/s, she has flown on until the scrap is behind her band.
  wait(2500ms)
  expect sight(tab).starts_with("Guessing") and Speaker.hums.last() == some(0.0)
  expect Speaker.winds.last() == some((67.0 * 13.0, 67.0 / 500.0))

  _ = find_scrap(tab)
  expect Speaker.winds.last() == some((260.0, 0.5)) and Speaker.hums.last() == some(0.0)

  tab.press("p")
  expect Speaker.winds.last() == some((260.0, 0.0)) and Speaker.notes.is_empty()
  tab.click("Let it fall")
  expect Speaker.notes == [293.66, 220.0]
}

test "with the sound off, a dive and its ending are silent" with Speaker = Listener {} {
  tab = open_game()
  tab.click("Sound")
  launch_northward(tab)
  wait(500ms)
  let_fall(tab)
  expect not Speaker.winds.is_empty() and Speaker.winds.all(((_, volume)) => volume == 0.0)
  expect Speaker.hums.all(volume => volume == 0.0) and Speaker.notes.is_empty()
}
