import test_tabs { BrowserTab, css, wait }
import ./playing {
  bearing, heading, is_switched_on, let_fall, open_phone, open_phone_balcony, readings, tally, work,
}

with test_tabs

const sky = css("canvas")

test "one thumb launches, pauses, resumes and hides the rival, while the other works her" {
  set_time_limit(120s)
  (width, height) = each((360, 640), (667, 375))
  tab = open_phone_balcony(width, height)
  tab.finger_down(sky, 200.0, 40.0)
  wait(200ms)
  work(tab, "Launch", :other_thumb)
  wait(500ms)
  expect readings(tab)[2] == "15.5 s" and bearing(tab) > 5.0
  tab.finger_move(sky, 200.0, 210.0)
  wait(1s)
  expect readings(tab)[2] == "14.5 s" and bearing(tab) < -5.0

  work(tab, "Pause", :other_thumb)
  wait(500ms)
  expect tab.is_visible("Paused") and readings(tab)[2] == "14.5 s"

  paused_at = bearing(tab)
  tab.finger_up()
  tab.finger_down("Bank left", 20.0, 20.0)
  work(tab, "Resume", :other_thumb)
  wait(500ms)
  expect readings(tab)[2] == "14.0 s" and bearing(tab) > paused_at + 30.0

  tab.finger_up()
  tab.finger_down("Turn her head", 20.0, 20.0)
  work(tab, "Rival", :other_thumb)
  wait(500ms)
  expect not is_switched_on(tab, "Rival") and readings(tab)[1] != "×1.00"
  expect tab.count(css(".held")) == 1
}

test "a thumb that slides off Pause doesn't pause, and a tap by itself pauses for good" {
  tab = open_phone_balcony(360, 640)
  tab.tap("Launch")
  wait(1s)
  tab.finger_down(sky, 300.0, 140.0)
  tab.finger_down("Pause", 15.0, 15.0, finger: 2)
  tab.finger_move("Pause", 15.0, -80.0, finger: 2)
  tab.finger_up(finger: 2)
  wait(500ms)
  expect readings(tab)[2] == "14.5 s"

  tab.finger_up()
  tab.tap("Pause")
  wait(1s)
  expect tab.is_visible("Paused") and readings(tab)[2] == "14.5 s"
}

// When the other finger is down, compared with the one on the button.
type Overlap = throughout | lifts_first | lands_later | only_between
type Gesture = tap | wobbly_tap | slide_off | slide_off_and_back | interrupted

fn touch_rival(tab: BrowserTab, gesture: Gesture, other: Str, overlap: Overlap) {
  is_other_first = overlap is :throughout | :lifts_first
  is_other_last = overlap is :throughout | :lands_later
  if is_other_first { tab.finger_down(other, 20.0, 10.0) }
  tab.finger_down("Rival", 15.0, 15.0, finger: 2)
  if not is_other_first { tab.finger_down(other, 20.0, 10.0) }
  if not is_other_last { tab.finger_up() }

  if gesture == :interrupted { return tab.cancel_touch() }
  if gesture == :wobbly_tap { tab.finger_move("Rival", 19.0, 18.0, finger: 2) }
  if gesture is :slide_off | :slide_off_and_back {
    tab.finger_move("Rival", -60.0, 15.0, finger: 2)
  }

  if gesture == :slide_off_and_back { tab.finger_move("Rival", 15.0, 15.0, finger: 2) }
  tab.finger_up(finger: 2)
  if is_other_last { tab.finger_up() }
}

// Rival is a switch, so two presses would show as none.
test "a tap is one press and nothing else is any, wherever and whenever another finger is down" {
  set_time_limit(180s)
  other = each(sky, "Bank left", "Turn her head", css(".strip"))
  tab = open_phone_balcony(360, 640)
  for overlap in Overlap.all {
    for gesture in Gesture.all {
      before = is_switched_on(tab, "Rival")
      touch_rival(tab, gesture, other, overlap)
      was_pressed = is_switched_on(tab, "Rival") != before
      expect (overlap, gesture, was_pressed) == (overlap, gesture, gesture is :tap | :wobbly_tap)
    }
  }
}

test "the buttons of every screen work while a thumb rests on the sky" {
  set_time_limit(120s)
  tab = open_phone(820, 1100)
  tab.finger_down(sky, 400.0, 240.0)
  work(tab, "Step onto the balcony", :other_thumb)
  work(tab, "Sound", :other_thumb)
  expect not is_switched_on(tab, "Sound")

  tab.set_storage_full(true)
  for step in ["Launch", "Dismiss"] { work(tab, step, :other_thumb) }
  expect not tab.is_visible("Dismiss")
  tab.set_storage_full(false)

  let_fall(tab, by: :other_thumb)
  work(tab, "Replay", :other_thumb)
  expect heading(tab) == "Missed" and tab.is_visible("Pause")
  work(tab, "Try again", :other_thumb)
  expect tab.is_visible("Launch") and tally(tab) == "0 caught · 1 missed"
  work(tab, "2. The other eye, 0 feathers", :other_thumb)
  expect heading(tab) == "The other eye"
}

test "a pinch that begins on a button doesn't press it" {
  tab = open_phone_balcony(360, 640)
  tab.finger_down(css(".strip"), 20.0, 10.0)
  tab.finger_down("Launch", 100.0, 15.0, finger: 2)
  tab.finger_move(css(".strip"), 20.0, -100.0)
  tab.finger_up(finger: 2)
  tab.finger_up()
  expect tab.is_visible("Launch")
}
