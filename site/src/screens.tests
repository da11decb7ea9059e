// What's in view on each size of screen, with no scrolling by hand.
import test_tabs { BoundingBox, BrowserTab, css, open_blank_tab, open_tab, wait }
import ./flown { catch_in, store_best }
import ./playing {
  catch_by_cutting_in, catch_with_head_turned, column, fly_a_miss, go_to, headers, heading, hold,
  is_switched_on, launch_on_curve, let_fall, losses, meters_ahead, number_in, open_game,
  open_phone_balcony, record, standing, steer_until, to_go, work,
}
import ./rules/lesson { Lesson }
import ./viewport { Viewport, resize }

with test_tabs

// It's on lesson 1's balcony, where her best is 10.00 s. A scroll stops on a whole pixel, where a
// box may not, so less than a pixel may be cut off.
fn phone_with_best(width: Int, height: Int) -> Viewport {
  tab = open_phone_balcony(width, height, best: catch_in(500))
  Viewport { tab, width, height, slack: 0.99 }
}

fn turn(edit phone: Viewport) {
  (phone.width, phone.height) = (phone.height, phone.width)
  phone.tab.resize(phone.width, phone.height)
  wait(200ms)
}

fn expect_whole_dive(phone: Viewport) {
  var parts: List<Str> = ["canvas", ".touch-pad button", ".gauge", ".instruments dl > div"]
  parts.push(".panel .actions button")
  if not phone.tab.is_visible("Launch") { parts.push(".lead") }
  if phone.tab.is_visible("Paused") { parts.push(".pause-notice") }
  expect phone.cut_off(parts) == []
  expect phone.tab.bounding_box(css("canvas")).height >= 150.0
  expect phone.tab.bounding_box(css(".gauge")).width >= 200.0
  expect phone.overflowing(["html", ".strip", ".instruments dl > div", ".panel"]) == []
}

test "a short screen shows the whole dive, on a second try too, and after it's turned" {
  set_time_limit(120s)
  (width, height) = each((568, 320), (360, 512), (320, 480))
  var phone = phone_with_best(width, height)
  for is_second_try in [false, true] {
    if is_second_try {
      for step in ["Let it fall", "Try again"] { work(phone.tab, step, :tap) }
    }

    expect_whole_dive(phone)
    work(phone.tab, "Launch", :tap)
    wait(1400ms)
    expect_whole_dive(phone)
    work(phone.tab, "Pause", :tap)
    expect_whole_dive(phone)
  }

  work(phone.tab, "Resume", :tap)
  for _ in 0..2 {
    turn(edit phone)
    expect_whole_dive(phone)
  }
}

const miss = [".panel h2", ".panel .verdict"]
const balcony = [".panel h2", ".panel .record", ".panel #launch"]

// The wheel moves whichever of the panel and the page can scroll.
fn scroll_to_end(tab: BrowserTab) {
  tab.scroll_by(css(".panel"), 0.0, 2000.0)
  wait(300ms)
}

test "a miss opens on its heading and its reason, however far the last one was scrolled" {
  set_time_limit(120s)
  (width, height) = each((667, 375), (844, 390), (568, 320), (360, 512))
  phone = phone_with_best(width, height)
  for _ in 0..2 {
    fly_a_miss(phone.tab, by: :tap)
    expect heading(phone.tab) == "Missed" and phone.cut_off(miss) == []
    expect phone.tab.is_focused("Try again")
    scroll_to_end(phone.tab)
    expect phone.cut_off([".panel .legend"]) == []
    work(phone.tab, "Try again", :tap)
  }
}

test "a balcony opens on its title and her best, and a new best on its banner" {
  set_time_limit(240s)
  (width, height) = each((844, 390), (320, 480))
  phone = phone_with_best(width, height)
  expect heading(phone.tab) == "The sideways look" and record(phone.tab) == "Best 10.00 s"
  expect phone.cut_off(balcony) == []
  catch_by_cutting_in(phone.tab)
  wait(1s)
  expect heading(phone.tab) == "Caught!" and standing(phone.tab).starts_with("A new best")
  expect phone.cut_off([".panel h2", ".panel .standing.is-new"]) == []
  expect phone.tab.is_focused("Next lesson")
}

// The smallest of each way up, some common ones, and those on each side of a change of layout.
const sizes = [
  (320, 480), (320, 568), (360, 640), (375, 553), (412, 732), (656, 481), (657, 481), (600, 601),
  (480, 480), (830, 832),
  (480, 320), (568, 320), (601, 320), (640, 360), (740, 360), (932, 430), (1024, 600),
]

// The keys take each step, since a test's tap would scroll to its button first.
test "every screen opens with what it's for in view, at any size and however the last was scrolled" {
  set_time_limit(120s)
  (width, height) = each(sizes)
  phone = phone_with_best(width, height)
  for key in ["r", "enter", "p", "p"] {
    scroll_to_end(phone.tab)
    phone.tab.press(key)
    expect_whole_dive(phone)
  }

  phone.tab.press("p")
  scroll_to_end(phone.tab)
  phone.tab.press_in("Let it fall", "enter")
  expect phone.cut_off(miss) == []
  parts = ["html", ".game > header", ".strip", ".panel", ".comparison", ".comparison *"]
  expect phone.overflowing(parts) == []

  for lesson in Lesson.all {
    scroll_to_end(phone.tab)
    go_to(phone.tab, lesson, by: :enter_key)
    expect_whole_dive(phone)
    expect phone.cut_off(balcony) == [] and phone.tab.is_focused("Launch")
  }
}

test "the notice of a failed save covers nothing that she's flown by, nor the result" {
  set_time_limit(120s)
  (width, height) = each((320, 480), (480, 320), (568, 320), (900, 500))
  phone = phone_with_best(width, height)
  phone.tab.set_storage_full(true)
  work(phone.tab, "Launch", :tap)
  expect_whole_dive(phone)
  expect phone.cut_off([".save-notice"]) == []
  notice = phone.tab.bounding_box(css(".save-notice"))
  needed = phone.tab.bounding_boxes(css("nav, .sky, .strip, .actions"))
  expect not needed.any(box => box.overlaps(notice))

  let_fall(phone.tab, by: :tap)
  moved = phone.tab.bounding_box(css(".save-notice"))
  expect not phone.tab.bounding_boxes(css("h2, .verdict, .actions")).any(box => box.overlaps(moved))
}

test "the page fits phones, tablets and desktops, before and after a dive" {
  set_time_limit(120s)
  (width, height) = each((320, 640), (667, 375), (820, 1100), (1440, 900))
  tab = open_tab("/")
  window = resize(tab, width, height)
  always(
    () => window.overflowing(["html"]) == [],
    () => {
      work(tab, "Step onto the balcony", :enter_key)
      fly_a_miss(tab, by: :enter_key)
    },
  )

  expect tab.is_visible("Missed") and window.overflowing(["html", ".panel"]) == []
}

test "her watching can be read on a phone without scrolling, and leaves room for the gauge" {
  set_time_limit(120s)
  tab = open_game()
  tab.click("Launch")
  hold(tab, "space", 5500ms)
  tab.press("p")
  for (width, height) in [(320, 640), (640, 360), (667, 375), (740, 360), (844, 390), (1024, 768)] {
    window = resize(tab, width, height)
    expect window.cut_off([".watched.ready"]) == []
    expect window.overflowing([".instruments dl > div"]) == []
    expect tab.bounding_box(css(".gauge")).width >= 200.0
  }
}

// Where the gauge and the five figures are.
fn places(tab: BrowserTab) -> List<BoundingBox> {
  figures = List.filled_by(5, at => ".instruments dl > :nth-child({at + 1})")
  (figures + [".gauge"]).map(part => tab.bounding_box(css(part)))
}

fn is_above(upper: BoundingBox, lower: BoundingBox) -> Bool { upper.y + upper.height <= lower.y }

test "on a phone, either way up, every figure is in view, keeps its place and covers no button" {
  set_time_limit(180s)
  (width, height) = each((360, 640), (667, 375))
  tab = open_phone_balcony(width, height, best: catch_in(500))
  on_balcony = places(tab)
  launch_on_curve(tab)
  for time_left in ["15.8 s", "12.0 s"] {
    steer_until(tab, -37.5, time_left)
    expect places(tab) == on_balcony
  }

  expect 12.0 <= meters_ahead(tab) <= 28.0 and tab.bounding_box(css(".gauge")).width >= 200.0
  phone = Viewport { tab, width, height }
  expect phone.cut_off([".instruments dl > div", ".gauge", ".lead"]) == []
  expect phone.overflowing(["html", ".instruments dl > div"]) == []

  badge = tab.bounding_box(css(".lead"))
  tab.press("p")
  (notice, pad) = (tab.bounding_box(css(".pause-notice")), tab.bounding_box(css(".touch-pad")))
  expect is_above(badge, notice) and is_above(notice, pad)
  expect on_balcony.all(box => is_above(pad, box))
  tab.press("b")
  expect places(tab) == on_balcony
}

// Once she's clear of her own tower, she turns her back on the longest lesson's scrap.
test "four digits to go fit every screen" {
  set_time_limit(120s)
  tab = open_game()
  tab.click("7. The long stoop, 0 feathers")
  hold(tab, "left", 2s)
  tab.click("Launch")
  wait(1500ms)
  hold(tab, "left", 600ms)
  while number_in(to_go(tab)) < 1000.0 { wait(100ms) }
  tab.press("p")
  for (width, height) in [(320, 640), (360, 640), (640, 360), (667, 375), (900, 500), (1440, 900)] {
    expect resize(tab, width, height).overflowing(["html", ".strip", ".instruments dl > div"]) == []
  }
}

test "a phone reaches the rival's button without scrolling, on the balcony and in a dive" {
  tab = open_phone_balcony(360, 640)
  phone = Viewport { tab, width: 360, height: 640 }
  for is_shown in [false, true] {
    wait(1s)
    expect phone.cut_off([".panel .rival", "canvas"]) == []
    tab.tap("Rival")
    expect is_switched_on(tab, "Rival") == is_shown
    if tab.is_visible("Launch") { tab.tap("Launch") }
  }
}

test "the comparison with her best fits a phone, and a narrow panel" {
  set_time_limit(120s)
  tab = open_game()
  store_best(tab, :sideways_look, catch_in(507))
  if each(true, false) {
    catch_with_head_turned(tab)
  } else {
    hold(tab, "left", 700ms)
    tab.click("Launch")
    wait(11s)
    expect column(tab, 2)[0] == "Met a tower"
  }

  for (width, height) in [(360, 640), (320, 640), (667, 375), (1440, 900)] {
    window = resize(tab, width, height)
    expect window.overflowing(["html", ".panel", ".comparison", ".comparison *"]) == []
    expect headers(tab).last() == some("Best")
    expect window.cut_off([".comparison thead th"], may_scroll: true) == []
  }
}

// In a short window, the panel scrolls down to the button that has the focus.
fn expect_loss_in_view(key: Str, damaged: Str, notice: Str, width: Int, height: Int) {
  tab = open_blank_tab()
  window = resize(tab, width, height)
  tab.store(:local, key, damaged)
  tab.visit("/")
  wait(200ms)
  expect losses(tab) == [notice] and window.cut_off([".panel .alert"]) == []
  expect not tab.bounding_box(css(".alert")).overlaps(tab.bounding_box("Step onto the balcony"))
}

test "the notice of a lost best is in view in a small window" {
  (width, height) = each((360, 640), (667, 375))
  notice = "Lesson 1’s best couldn’t be read, and was lost."
  expect_loss_in_view("best/sideways_look", "", notice, width, height)
}

test "the notice of a lost logbook stays in view in a small window" {
  (width, height) = each((320, 640), (667, 375), (900, 500))
  notice = "Your saved logbook couldn’t be read, so a new one has begun."
  expect_loss_in_view("logbook", "not a logbook", notice, width, height)
}
