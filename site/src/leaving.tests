// Leaving the page in the middle of a dive, and coming back to it.
import test_tabs { BrowserTab, css, open_blank_tab, wait }
import ./playing { bearing, open_phone, readings, tally }

with test_tabs

test "after Back and Forward the dive is paused, and the keys that were let go meanwhile are up" {
  tab = open_blank_tab()
  tab.resize(900, 500)
  for address in ["/?elsewhere", "/"] { tab.visit(address) }
  tab.set_frame_rate(10)
  for step in ["Step onto the balcony", "Launch"] { tab.click(step) }
  wait(800ms)
  for key in ["left", "space"] { tab.key_down(key) }
  while readings(tab)[2] != "15.0 s" { wait(100ms) }
  tab.back()
  for key in ["left", "space"] { tab.key_up(key) }
  wait(3s)
  tab.forward()
  wait(1s)
  expect tab.is_visible("Paused") and readings(tab)[2] == "15.0 s"
  expect tally(tab) == "0 caught · 0 missed" and tab.count(css(".held")) == 0

  // She was banking at about 100° a second. In a straight line, the marker only creeps outward.
  left_at = bearing(tab)
  tab.click("Resume")
  wait(500ms)
  expect bearing(tab).is_near(left_at, 3.0) and readings(tab)[1] == "×1.00"

  tab.press("r")
  wait(1s)
  expect bearing(tab) == 0.0
}

type Trip = another_tab | back_and_forward | onward_and_back
type Held = arrow_key | space | mouse_button | arrow_button | eye_button | finger_on_sky

fn take_hold(tab: BrowserTab, held: Held) {
  match held {
    :arrow_key => tab.key_down("left")
    :space => tab.key_down("space")
    :mouse_button => {
      tab.point_at(css("canvas"), 150.0, 20.0)
      tab.pointer_down()
    }
    :arrow_button => tab.finger_down("Bank left", 20.0, 20.0)
    :eye_button => tab.finger_down("Turn her head", 20.0, 20.0)
    :finger_on_sky => tab.finger_down(css("canvas"), 150.0, 20.0)
  }
}

fn go_on(tab: BrowserTab, trip: Trip) {
  match trip {
    :another_tab => tab.hide()
    :back_and_forward => tab.back()
    :onward_and_back => tab.visit("/?onward")
  }

  wait(1s)
  match trip {
    :another_tab => tab.show()
    :back_and_forward => tab.forward()
    :onward_and_back => tab.back()
  }

  wait(300ms)
}

// The page never hears that it was let go. Left alone, she flies straight at the marker.
test "however the page is left, and whatever was held, the dive waits and nothing steers it" {
  set_time_limit(120s)
  (trip, held) = (each(Trip.all), each(Held.all))
  tab = open_phone(360, 640, came_from: "/?elsewhere")
  for step in ["Step onto the balcony", "Launch"] { tab.press_in(step, "enter") }
  wait(300ms)
  before = readings(tab)
  take_hold(tab, held)
  go_on(tab, trip)
  expect tab.is_visible("Paused") and readings(tab) == before and tab.count(css(".held")) == 0

  tab.press("p")
  wait(500ms)
  expect bearing(tab) == 0.0 and readings(tab)[1..] == ["×1.00", "15.2 s"]
  tab.press("r")
  wait(300ms)
  expect bearing(tab) == 0.0
}
