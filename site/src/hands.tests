import test_tabs { BrowserTab, css, wait }
import ./playing { bearing, fly_a_miss, hold, let_fall, open_game, open_phone_balcony, readings }
import ./viewport { Viewport }

with test_tabs

const sky = css("canvas")

fn drag(tab: BrowserTab) -> Text { readings(tab)[1] }

test "the mouse aims her, a click launches her, and only a later press turns her head" {
  tab = open_game()
  tab.point_at(sky, 250.0, 40.0)
  wait(200ms)
  expect 25.0 < bearing(tab) < 55.0
  tab.pointer_down()
  wait(500ms)
  expect not tab.is_visible("Launch") and drag(tab) == "×1.00"
  tab.pointer_up()

  tab.point_at(sky, 560.0, 200.0)
  tab.pointer_down()
  wait(1s)
  expect bearing(tab).abs() < 15.0 and drag(tab) > "×2.00"
  tab.pointer_up()
  wait(500ms)
  expect drag(tab) == "×1.00"
}

test "a key takes over from a mouse that's resting on the sky" {
  tab = open_game()
  tab.point_at(sky, 250.0, 40.0)
  wait(200ms)
  aimed = bearing(tab)
  hold(tab, "d", 400ms)
  wait(500ms)
  expect bearing(tab).is_near(aimed - 20.0, 0.1)
}

test "both arrows at once don't turn her, and the one that's left does" {
  tab = open_game()
  for key in ["left", "right"] { tab.key_down(key) }
  wait(1s)
  expect bearing(tab) == 0.0
  tab.key_up("right")
  wait(800ms)
  tab.key_up("left")
  expect bearing(tab).is_near(40.0, 0.1)
}

test "the right mouse button doesn't launch her" {
  tab = open_game()
  tab.right_click(sky)
  wait(500ms)
  expect tab.is_visible("Launch") and tab.stored_keys(:local).is_empty()
}

test "she can't be aimed back at the wall" {
  tab = open_game()
  hold(tab, "left", 3s)
  expect bearing(tab) == 80.0
}

test "on a phone, a finger aims without launching, and everything needed is on the screen" {
  tab = open_phone_balcony(390, 760)
  tab.finger_down(sky, 150.0, 60.0)
  wait(200ms)
  tab.finger_up()
  expect 30.0 < bearing(tab) < 60.0
  phone = Viewport { tab, width: 390, height: 760 }
  expect phone.cut_off([".panel #launch"]) == [] and phone.overflowing(["html"]) == []
}

test "two thumbs can bank and turn her head at once, and an interrupted touch lets go of both" {
  tab = open_phone_balcony(390, 760)
  tab.tap("Launch")
  tab.finger_down("Bank left", 20.0, 20.0)
  tab.finger_down("Turn her head", 20.0, 20.0, finger: 2)
  wait(300ms)
  expect bearing(tab) > 10.0 and drag(tab) != "×1.00"
  tab.cancel_touch()
  wait(500ms)
  expect tab.count(css(".held")) == 0 and drag(tab) == "×1.00"
}

test "an arrow that's pressed during a pause banks her when the dive resumes" {
  tab = open_game()
  tab.click("Launch")
  tab.press("p")
  tab.key_down("left")
  tab.press("p")
  wait(500ms)
  expect bearing(tab) > 30.0
}

// The way from the end of one dive into the middle of the next.
type Step = retry | launch | pause | resume | fly

fn take_step(tab: BrowserTab, step: Step) {
  match step {
    :retry => tab.press("r")
    :launch => tab.click("Launch")
    :pause | :resume => tab.press("p")
    :fly => wait(500ms)
  }
}

test "a key that's down works her, whenever it was pressed" {
  set_time_limit(180s)
  (key, wanted_bearing) = each(("left", 48.0), ("d", -48.0), ("space", 0.0))
  tab = open_game()
  tab.click("Launch")
  for pressed_before in Step.all {
    let_fall(tab, by: :enter_key)
    for step in Step.all {
      if step == pressed_before { tab.key_down(key) }
      take_step(tab, step)
    }

    expect bearing(tab).is_near(wanted_bearing, 2.0)
    expect (drag(tab) > "×2.00") == (key == "space")
    tab.key_up(key)
  }
}

test "an arrow that's held on the replay's slider keeps moving it" {
  tab = open_game()
  fly_a_miss(tab)
  tab.focus("Moment of the replay")
  tab.key_down("right")
  for _ in 0..2 { tab.key_repeat("right") }
  expect tab.value("Moment of the replay") == "3"
}

test "Space launches her, and doesn't turn her head as well" {
  tab = open_game()
  hold(tab, "space", 200ms)
  wait(500ms)
  expect readings(tab)[1..] == ["×1.00", "15.5 s"]
}

test "an arrow on the touch pad takes over from a finger that's resting on the sky" {
  tab = open_phone_balcony(390, 760)
  tab.finger_down(sky, 150.0, 60.0)
  wait(200ms)
  aimed = bearing(tab)
  tab.finger_down("Bank right", 20.0, 20.0, finger: 2)
  wait(400ms)
  tab.finger_up(finger: 2)
  wait(500ms)
  expect bearing(tab).is_near(aimed - 20.0, 0.1)
}

test "a finger that's on the sky goes on steering when another is lifted" {
  tab = open_phone_balcony(390, 760)
  tab.tap("Launch")
  tab.finger_down(sky, 150.0, 20.0)
  tab.finger_down(sky, 250.0, 200.0, finger: 2)
  tab.finger_up(finger: 2)
  wait(700ms)
  expect bearing(tab) > 30.0
}

type Resting = mouse | finger
type Interruption = key | arrow_button | eye_button | finger_on_sky

fn interrupt(tab: BrowserTab, interruption: Interruption) {
  match interruption {
    :key => tab.key_down("right")
    :arrow_button => tab.finger_down("Bank right", 20.0, 20.0, finger: 2)
    :eye_button => tab.finger_down("Turn her head", 20.0, 20.0, finger: 2)
    :finger_on_sky => tab.finger_down(sky, 150.0, 250.0, finger: 2)
  }

  wait(400ms)
}

// Only a finger that's still down can take her back, and only from another finger on the sky.
test "whatever interrupts a resting pointer, she ends up aimed as she was last told" {
  set_time_limit(180s)
  (resting, interruption) = (each(Resting.all), each(Interruption.all))
  tab = open_phone_balcony(390, 760)
  match resting {
    :mouse => tab.point_at(sky, 150.0, 60.0)
    :finger => tab.finger_down(sky, 150.0, 60.0)
  }

  wait(200ms)
  aimed = bearing(tab)
  interrupt(tab, interruption)
  interrupted = bearing(tab)
  expect ((interrupted - aimed).abs() > 10.0) == (interruption != :eye_button)

  if interruption == :key { tab.key_up("right") } else { tab.finger_up(finger: 2) }
  wait(500ms)
  goes_back = resting == :finger and interruption == :finger_on_sky
  expect bearing(tab).is_near(if goes_back { aimed } else { interrupted }, 1.0)
}
