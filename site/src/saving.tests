// What becomes of a dive that ends while storage is full.
import test_tabs { BrowserTab, css }
import ./playing { catch_by_cutting_in, catch_by_glancing, feathers_shown, open_game, tally }

with test_tabs

fn has_notice(tab: BrowserTab) -> Bool {
  tab.is_visible("Your changes couldn't be saved on this device.")
}

fn go_to(tab: BrowserTab, number: Int) { tab.click(css("nav button:nth-child({number})")) }

fn fly_a_miss(tab: BrowserTab) {
  tab.press("r")
  for step in ["Launch", "Pause", "Let it fall"] { tab.press_in(step, "enter") }
}

test "a catch that couldn't be saved is saved with the next, and with another tab's miss" {
  set_time_limit(240s)
  tab = open_game()
  tab.set_storage_full(true)
  catch_by_cutting_in(tab)
  tab.set_storage_full(false)
  other = open_game()
  other.click("Launch")
  other.close()

  tab.click("Dismiss")
  go_to(tab, 3)
  catch_by_glancing(tab)
  for _ in 0..2 {
    expect tally(tab) == "2 caught · 1 missed" and feathers_shown(tab)[..3] == [3, 0, 2]
    expect not has_notice(tab)
    tab.reload()
  }

  go_to(tab, 1)
  fly_a_miss(tab)
  tab.reload()
  expect tally(tab) == "2 caught · 2 missed"
}

test "a second catch that can't be saved brings the notice back, and both are saved with a miss" {
  set_time_limit(240s)
  tab = open_game()
  tab.set_storage_full(true)
  catch_by_cutting_in(tab)
  tab.click("Dismiss")
  tab.press("r")
  expect not has_notice(tab)
  catch_by_cutting_in(tab)
  expect has_notice(tab)

  tab.set_storage_full(false)
  fly_a_miss(tab)
  tab.reload()
  expect tally(tab) == "2 caught · 1 missed"
}
