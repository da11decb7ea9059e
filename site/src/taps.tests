import test_tabs { BrowserTab, css, wait }
import ./playing { bearing, open_phone, readings }

with test_tabs

const sky = css("canvas")

fn open_balcony(width: Int = 360, height: Int = 640) -> BrowserTab {
  tab = open_phone(width, height)
  tab.tap("Step onto the balcony")
  wait(1s)
  tab
}

fn tap_with_other_thumb(tab: BrowserTab, button: Str) {
  tab.finger_down(button, 15.0, 15.0, finger: 2)
  tab.finger_up(finger: 2)
}

test "one thumb launches, pauses, resumes and hides the rival, while the other works her" {
  set_time_limit(120s)
  (width, height) = each((360, 640), (667, 375))
  tab = open_balcony(width: width, height: height)
  tab.finger_down(sky, 200.0, 90.0)
  wait(200ms)
  tap_with_other_thumb(tab, "Launch")
  wait(500ms)
  expect readings(tab)[2] == "15.5 s" and bearing(tab) > 5.0
  tab.finger_move(sky, 200.0, 210.0)
  wait(1s)
  expect readings(tab)[2] == "14.5 s" and bearing(tab) < -5.0

  tap_with_other_thumb(tab, "Pause")
  wait(500ms)
  expect tab.is_visible("Paused") and readings(tab)[2] == "14.5 s"

  paused_at = bearing(tab)
  tab.finger_up()
  tab.finger_down("Bank left", 20.0, 20.0)
  tap_with_other_thumb(tab, "Resume")
  wait(500ms)
  expect readings(tab)[2] == "14.0 s" and bearing(tab) > paused_at + 30.0

  tab.finger_up()
  tab.finger_down("Turn her head", 20.0, 20.0)
  tap_with_other_thumb(tab, "Rival")
  wait(500ms)
  expect tab.attribute("Rival", "aria-pressed") == some("false") and readings(tab)[1] != "×1.00"
  expect tab.count(css(".held")) == 1
}

test "a thumb that slides off Pause doesn't pause, and a tap by itself pauses for good" {
  tab = open_balcony()
  tab.tap("Launch")
  wait(1s)
  tab.finger_down(sky, 300.0, 140.0)
  tab.finger_down("Pause", 15.0, 15.0, finger: 2)
  tab.finger_move("Pause", 15.0, -80.0, finger: 2)
  tab.finger_up(finger: 2)
  wait(500ms)
  expect readings(tab)[2] == "14.5 s"

  tab.finger_up()
  tab.tap("Pause")
  wait(1s)
  expect tab.is_visible("Paused") and readings(tab)[2] == "14.5 s"
}
