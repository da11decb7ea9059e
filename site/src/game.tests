import test_tabs { BrowserTab, wait }
import ./playing {
  bearing, column, find_scrap, fly_a_miss, heading, launch_northward, let_fall, open_game, readings,
  sight,
}

with test_tabs

test "a pause stops the scrap, the falcon and the guess, and Space resumes" {
  tab = open_game()
  tab.click("Launch")
  wait(1s)
  tab.press("p")
  before = (readings(tab), sight(tab))
  wait(2s)
  expect (readings(tab), sight(tab)) == before and tab.is_visible("Paused")
  tab.press("space")
  wait(1s)
  expect readings(tab)[1..] == ["×1.00", "14.0 s"] and not tab.is_visible("Paused")
}

test "P that's held down pauses once, however often it repeats" {
  tab = open_game()
  launch_northward(tab)
  tab.key_down("p")
  for _ in 0..5 {
    wait(100ms)
    expect tab.is_visible("Paused") and readings(tab)[2] == "16.0 s"
    tab.key_repeat("p")
  }

  tab.key_up("p")
  expect tab.is_visible("Paused")
}

test "there's nothing to pause on the balcony" {
  tab = open_game()
  tab.press("p")
  tab.click("Launch")
  wait(1s)
  expect readings(tab)[2] == "15.0 s"
}

test "leaving the tab pauses the dive, and lets go of the keys" {
  tab = open_game()
  tab.click("Launch")
  tab.key_down("space")
  wait(1s)
  tab.hide()
  wait(30s)
  tab.show()
  tab.click("Resume")
  wait(1s)
  expect readings(tab)[1..] == ["×1.00", "14.0 s"]
}

test "letting a scrap fall is a miss, even before the first tick" {
  tab = open_game()
  fly_a_miss(tab)
  wait(200ms)
  expect heading(tab) == "Missed" and column(tab, 2)[..2] == ["Gave up", "0.00 s"]
  expect not tab.is_visible("Paused")
}

test "R goes back to the balcony, even from a pause" {
  tab = open_game()
  tab.click("Launch")
  wait(1s)
  tab.press("p")
  tab.press("r")
  expect readings(tab) == ["0 km/h", "×1.00", "16.0 s"] and tab.is_focused("Launch")
  expect not tab.is_visible("Paused")
}

test "time slows as she closes on the marker" {
  tab = open_game()
  tab.click("Launch")
  wait(6s)
  expect readings(tab)[2] == "10.0 s"
  wait(2s)
  expect "8.3 s" < readings(tab)[2] < "8.9 s"
}

test "the open sky is the last lesson, and offers another city" {
  tab = open_game()
  tab.click("9. Open sky, 0 feathers")
  tab.click("Launch")
  tab.press("p")
  tab.click("Let it fall")
  tab.click("Another city")
  expect heading(tab) == "Open sky" and tab.is_visible("Launch")
}

type WayBack = top_bar | retry_key | try_again | reload

// The third lesson has the wildest gusts, so its scraps are the easiest to tell apart.
fn return_to_third_lesson(tab: BrowserTab, way: WayBack) {
  if way == :reload { tab.reload() }
  match way {
    :top_bar | :reload => tab.click("3. A restless scrap, 0 feathers")
    :retry_key => tab.press("r")
    :try_again => {
      let_fall(tab)
      tab.click("Try again")
    }
  }
}

test "every scrap has gusts of its own, however she came back to the balcony" {
  set_time_limit(120s)
  tab = open_game()
  var bearings = List<F64>()
  for way in [WayBack.top_bar, :retry_key, :try_again, :top_bar, :reload] {
    return_to_third_lesson(tab, way)
    tab.click("Launch")
    wait(500ms)
    bearing = find_scrap(tab)
    expect bearings.all(earlier => (earlier - bearing).abs() > 0.001)
    bearings.push(bearing)
  }
}
