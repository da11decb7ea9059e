import json
import test_tabs { BrowserTab, css, open_blank_tab, open_tab, wait }
import ./playing { feathers_shown, is_switched_on, tally }
import ./rules/marker { seconds_to_size_up }
import ./viewport { Viewport }

with test_tabs

test "the opening flight plays unless motion is unwanted, and isn't counted" {
  is_reduced = each(false, true)
  tab = open_blank_tab()
  tab.resize(900, 500)
  tab.set_reduced_motion(is_reduced)
  tab.visit("/")
  tab.set_frame_rate(10)
  start = tab.value("Moment of the replay")
  wait(8s)
  expect (tab.value("Moment of the replay") == start) == is_reduced
  expect tally(tab) == "0 caught · 0 missed" and tab.count(css("[aria-current=step]")) == 0
}

test "the welcome and the first lesson both explain the watching, and cutting in" {
  tab = open_tab("/")
  for is_welcome in [true, false] {
    expect tab.has_text(css(".advice"), "watched it for {seconds_to_size_up} seconds in all")
    expect tab.has_text(css(".advice"), "may cut straight in")
    if is_welcome { tab.click("Step onto the balcony") }
  }
}

const lost_logbook = "Your saved logbook couldn’t be read, so a new one has begun."

fn open_with_logbook(saved: Str?) -> BrowserTab {
  tab = open_blank_tab()
  tab.resize(390, 760)
  tab.store(:local, "logbook", saved)
  tab.visit("/")
  tab
}

test "a logbook with one bad value is said to be unreadable, and without it there's no notice" {
  (value, count, feathers) = each((7, "0 caught · 0 missed", 0), (2, "2 caught · 1 missed", 5))
  tab = open_with_logbook(
    `{"ends":["caught","caught","missed"],"feathers_by_lesson":{"sideways_look":3,"other_eye":`
      + "{value}}}"
  )
  expect tally(tab) == count and feathers_shown(tab).sum() == feathers
  expect tab.is_visible(lost_logbook) == (value == 7)
}

test "the opening screen goes on with the first lesson that has no feather, or else the open sky" {
  (numbers, title) = each(("124", "A restless scrap"), ("123456789", "Open sky"))
  flown = Lesson.all.filter(lesson => numbers.contains("{lesson.number()}"))
  feathers = json.encode(Map.of(flown, lesson => ("{lesson.name}", 1)))
  tab = open_with_logbook(`{"feathers_by_lesson":` + feathers + "}")
  expect tab.texts(css(".actions button")) == ["Go on with “{title}”"]
}

test "P, R, M and B do nothing on the opening screen" {
  tab = open_with_logbook(none)
  for key in ["p", "r", "m", "b"] {
    tab.press(key)
    expect tab.is_visible("Step onto the balcony") and not tab.is_visible("Paused")
    expect is_switched_on(tab, "Sound") and tab.stored_keys(:local).is_empty()
  }
}

test "a first visit says nothing of a lost logbook" {
  expect not open_with_logbook(none).is_visible(lost_logbook)
}

const good_logbook = `{"ends":["caught","missed"],"ids":[8,9],"feathers_by_lesson":{"narrows":2}}`

// Each swaps one part of a good logbook for another. Some leave it readable.
const damage = [
  ("missed", "eaten"),
  (":2", ":-1"),
  (":2", ":null"),
  ("8,9", "7,8,9"),
  ("8,9", "9"),
  ("}}", "}"),
  ("}}", `},"newer":true}`),
  (good_logbook, ""),
  (good_logbook, "null"),
  (good_logbook, "[]"),
]

test "however a logbook is damaged, the page opens with her progress or else says in plain view that it's gone" {
  set_time_limit(120s)
  (part, replacement) = each(damage)
  saved = good_logbook.replace(part, replacement)
  tab = open_with_logbook(saved)
  is_kept = tally(tab) == "1 caught · 1 missed" and feathers_shown(tab).sum() == 2
  expect tab.is_visible(lost_logbook) == not is_kept
  if is_kept { return }
  phone = Viewport { tab, width: 390, height: 760 }
  expect phone.cut_off([".panel .alert"]) == [] and phone.overflowing(["html"]) == []

  // The new logbook is saved at its first launch, and reads like any other.
  for step in ["Step onto the balcony", "Launch"] { tab.press_in(step, "enter") }
  tab.reload()
  expect tally(tab) == "0 caught · 1 missed" and not tab.is_visible(lost_logbook)
  expect tab.stored(:local, "logbook.unread") == some(saved)
}

test "a logbook that's damaged once the page has read it isn't said to be lost, since it's still here" {
  tab = open_with_logbook(good_logbook)
  tab.store(:local, "logbook", "not a logbook")
  expect tally(tab) == "1 caught · 1 missed" and not tab.is_visible(lost_logbook)
}
