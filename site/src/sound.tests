import test_tabs { wait }
import ./playing { open_game }

with test_tabs

test "the sound can be switched by its button or its key, and the choice is kept" {
  tab = open_game()
  tab.click("Launch")
  wait(500ms)
  tab.click("Sound")
  tab.reload()
  expect tab.attribute("Sound", "aria-pressed") == some("false")
  tab.click("Step onto the balcony")
  tab.press("m")
  expect tab.attribute("Sound", "aria-pressed") == some("true")
}
