import test_tabs { BrowserTab, css }
import ./flown { catch_in, saved_text, store_best }
import ./playing {
  catch_by_cutting_in, catch_with_head_turned, column, feathers_shown, fly_a_miss, go_to, headers,
  losses, number_in, open_game, record, standing, tally,
}
import ./rules/pilot { fly_spiral }
import ./speaker { Listener, Speaker }

with test_tabs

const set_lessons = Lesson.all.filter(lesson => lesson != :open_sky)

const old_logbook =
  `{"ends":["caught","caught","missed"],"feathers_by_lesson":{"sideways_look":3,"other_eye":2}}`

test "her first catch is her best in that lesson alone, and a quicker one replaces it" {
  set_time_limit(240s)
  tab = open_game()
  expect record(tab) == "No best yet"
  catch_with_head_turned(tab)
  first = column(tab, 2)
  expect first[0] == "Caught" and 9.8 <= number_in(first[1]) <= 10.1
  expect standing(tab) == "Her first best." and headers(tab) == ["Compared", "Fledgling", "Ghost"]

  tab.reload()
  go_to(tab, :other_eye)
  expect record(tab) == "No best yet"
  go_to(tab, :sideways_look)
  expect record(tab) == "Best {first[1]}"

  catch_by_cutting_in(tab)
  second = column(tab, 2)
  expect second[0] == "Caught" and 8.6 <= number_in(second[1]) <= 9.0
  expect standing(tab)
    == "A new best, by {(number_in(first[1]) - number_in(second[1])).to_fixed(2)} s!"
  expect headers(tab) == ["Compared", "Fledgling", "Ghost", "Best"] and column(tab, 4) == first
  expect second[6] == "5.00 s" and column(tab, 3)[6] == "5.14 s"
  tab.press("r")
  expect record(tab) == "Best {second[1]}"
}

// Any catch will do for a best here, and each lesson's has a time of its own.
test "every lesson shows its own best, names its own loss, and keeps it through a miss" {
  set_time_limit(120s)
  tab = open_game()
  for lesson in set_lessons { store_best(tab, lesson, catch_in(500 + Int(lesson))) }
  for lesson in set_lessons {
    time = "10.{(2 * Int(lesson)).zero_pad(2)} s"
    go_to(tab, lesson)
    fly_a_miss(tab)
    expect column(tab, 4)[..2] == ["Caught", time] and standing(tab) == ""
    tab.click("Try again")
    expect record(tab) == "Best {time}"
  }

  for lesson in set_lessons { tab.store(:local, "best/{lesson.name}", "") }
  tab.reload()
  expect losses(tab)
    == ["The bests of lessons 1, 2, 3, 4, 5, 6, 7 and 8 couldn’t be read, and were lost."]
}

test "a logbook from before there were bests opens as it was, with none" {
  set_time_limit(120s)
  tab = open_game()
  tab.store(:local, "logbook", old_logbook)
  tab.reload()
  expect tally(tab) == "2 caught · 1 missed" and feathers_shown(tab).sum() == 5
  expect losses(tab).is_empty()
  go_to(tab, :open_sky)
  expect record(tab) == "Run 0 · Longest 0"
  for lesson in reverse set_lessons {
    go_to(tab, lesson)
    expect record(tab) == "No best yet"
  }

  catch_with_head_turned(tab)
  expect standing(tab) == "Her first best."
}

test "a quicker catch is her best though it earns fewer feathers, and the lesson keeps its three"
    with Speaker = Listener {} {
  set_time_limit(120s)
  tab = open_game()
  tab.store(:local, "logbook", old_logbook)
  store_best(tab, :sideways_look, catch_in(507))
  catch_with_head_turned(tab)
  expect tab.count(css(".goals .earned")) == 2 and feathers_shown(tab)[0] == 3
  expect tab.count(css(".standing.is-new")) == 1 and Speaker.notes.size == 10
  time = column(tab, 2)[1]
  tab.press("r")
  expect record(tab) == "Best {time}"
}

test "a catch is judged against the best that another tab has set during its dive" {
  set_time_limit(240s)
  tab = open_game()
  store_best(tab, :sideways_look, catch_in(507))
  for step in ["Launch", "Pause"] { tab.click(step) }

  other = open_game()
  catch_by_cutting_in(other)
  quickest = column(other, 2)
  other.press("r")
  other.hide()

  tab.click("Resume")
  catch_with_head_turned(tab)
  lag = number_in(column(tab, 2)[1]) - number_in(quickest[1])
  expect standing(tab) == "{lag.to_fixed(2)} s slower than her best." and column(tab, 4) == quickest
  tab.press("r")
  expect record(tab) == "Best {quickest[1]}" and record(other) == record(tab)
}

test "a slower catch leaves a best alone, and has no fanfare, even in a tab that hasn't heard of it"
    with Speaker = Listener {} {
  set_time_limit(120s)
  tab = open_game()
  tab.click("Launch")
  store_best(tab, :sideways_look, catch_in(440), is_heard: false)
  catch_with_head_turned(tab)
  expect standing(tab).ends_with(" s slower than her best.") and column(tab, 4)[1] == "8.80 s"
  expect tab.count(css(".is-new")) == 0 and Speaker.notes.size == 4
  expect tab.stored(:local, "best/sideways_look") == some(saved_text(:sideways_look, catch_in(440)))
}

test "a miss saves no best, and is compared with the newest one" {
  tab = open_game()
  fly_a_miss(tab)
  for step in ["Try again", "Launch", "Pause"] { tab.click(step) }
  expect tab.stored_keys(:local) == ["logbook"]
  store_best(tab, :sideways_look, catch_in(440), is_heard: false)
  tab.click("Let it fall")
  expect column(tab, 4)[1] == "8.80 s"
}

type Damage = cut_short | one_digit | not_a_best | another_lessons

const other_best = fly_spiral(Lesson.other_eye.course(1), 1, :left)

fn open_with_damaged_best(damage: Damage) -> BrowserTab {
  good = saved_text(:sideways_look, catch_in(440))
  tab = open_game()
  tab.store(:local, "logbook", old_logbook)
  store_best(tab, :other_eye, other_best)
  tab.store(:local, "best/sideways_look", match damage {
    :cut_short => good.first_bytes(good.size / 2)
    :one_digit => good.replace(`"ticks_watched":77}`, `"ticks_watched":78}`)
    :not_a_best => "null"
    :another_lessons => saved_text(:other_eye, other_best)
  })

  tab.reload()
  tab
}

const first_lost = "Lesson 1’s best couldn’t be read, and was lost."

test "a damaged best costs only that best, and the opening screen says which" {
  set_time_limit(120s)
  tab = open_with_damaged_best(each(Damage.all))
  expect losses(tab) == [first_lost]
  expect tally(tab) == "2 caught · 1 missed" and feathers_shown(tab)[..3] == [3, 2, 0]
  go_to(tab, :other_eye)
  expect record(tab) == "Best {other_best.seconds().to_fixed(2)} s"
  go_to(tab, :sideways_look)
  expect record(tab) == "No best yet"
}

test "two damaged bests are named together" {
  tab = open_game()
  for lesson in set_lessons { store_best(tab, lesson, other_best) }
  for key in ["best/other_eye", "best/long_stoop"] { tab.store(:local, key, "not a best") }
  tab.reload()
  expect losses(tab) == ["The bests of lessons 2 and 7 couldn’t be read, and were lost."]
}

test "the next catch takes a damaged best's place, though it's slower, and ends the notice" {
  set_time_limit(120s)
  tab = open_with_damaged_best(:cut_short)
  go_to(tab, :sideways_look)
  catch_with_head_turned(tab)
  expect standing(tab) == "Her first best."
  time = column(tab, 2)[1]
  tab.reload()
  expect losses(tab).is_empty()
  go_to(tab, :sideways_look)
  expect record(tab) == "Best {time}"
}

test "a lost logbook costs no best" {
  tab = open_game()
  store_best(tab, :sideways_look, catch_in(440))
  tab.store(:local, "logbook", "not a logbook")
  tab.reload()
  tab.click("Step onto the balcony")
  expect record(tab) == "Best 8.80 s"
}
