import random
import test_tabs { BrowserTab, css, wait }
import ./playing {
  catch_with_head_turned, feathers_shown, fly_a_miss, fly_by_gauge, go_to, headers, heading,
  launch_northward, let_fall, losses, miss_in_another_tab, open_game, record, standing, tally,
}

with test_tabs

test "a catch counts once, whatever another tab does meanwhile, and is kept with its feathers" {
  set_time_limit(180s)
  tab = open_game()
  launch_northward(tab)
  tab.press("p")

  miss_in_another_tab()
  expect tally(tab) == "0 caught · 1 missed"

  tab.click("Resume")
  fly_by_gauge(tab)
  expect tally(tab) == "1 caught · 1 missed"
  tab.click("Replay")
  tab.press("r")
  tab.reload()
  expect tally(tab) == "1 caught · 1 missed" and tab.count(css(".pips .earned")) == 3
  expect tab.is_visible("1. The sideways look, 3 feathers")
  tab.click("Go on with “The other eye”")
  expect heading(tab) == "The other eye"
}

// Turning her head for half the dive beats the ghost, but it isn't sideways sight.
test "a catch earns just the feathers that it's shown to, in its own lesson and no other" {
  set_time_limit(180s)
  tab = open_game()
  tab.store(
    :local,
    "logbook",
    `{"ends":["missed"],"feathers_by_lesson":{"narrows":1,"downtown":3}}`,
  )
  tab.click("5. The narrows, 1 feather")
  catch_with_head_turned(tab)
  expect tab.texts(css(".goals .earned")) == ["Earned: Catch the scrap", "Earned: Beat the ghost"]
  expect feathers_shown(tab) == [0, 0, 0, 0, 2, 0, 0, 3, 0]
  tab.reload()
  expect feathers_shown(tab) == [0, 0, 0, 0, 2, 0, 0, 3, 0] and tally(tab) == "1 caught · 1 missed"
}

test "a scrap isn't counted while it's in the air, and is one miss when it lands" {
  tab = open_game()
  launch_northward(tab)
  wait(1s)
  expect tally(tab) == "0 caught · 0 missed"
  wait(16s)
  expect tally(tab) == "0 caught · 1 missed"
  tab.click("Try again")
  expect tally(tab) == "0 caught · 1 missed"
}

test "every way of walking out on a dive is one miss, and leaving the balcony is none" {
  tab = open_game()
  tab.press("r")
  tab.click("5. The narrows, 0 feathers")
  expect heading(tab) == "The narrows" and tally(tab) == "0 caught · 0 missed"

  tab.click("Launch")
  tab.press("r")
  tab.click("Launch")
  tab.click("2. The other eye, 0 feathers")
  expect tally(tab) == "0 caught · 2 missed"
  tab.click("Launch")
  tab.reload()
  expect tally(tab) == "0 caught · 3 missed"
}

type Exit = retry | change_lesson | let_fall | reload

// Walks out on a dive, and ends up on a balcony.
fn walk_out(tab: BrowserTab, exit: Exit) {
  match exit {
    :retry => tab.press("r")
    :change_lesson => tab.click("2. The other eye, 0 feathers")
    :let_fall => {
      if tab.is_visible("Paused") { tab.click("Let it fall") } else { let_fall(tab) }
      tab.click(css(".actions button:first-child"))
    }
    :reload => {
      tab.reload()
      tab.click("Step onto the balcony")
    }
  }
}

// A tab counts every scrap that either has dropped, except its own while that's in the air.
test "two tabs with scraps in the air at once count each of them once" {
  set_time_limit(180s)
  tabs = [open_game(), open_game()]
  var rng = random.new(1), is_in_air = [false, false], drops = 0
  for _ in 0..30 {
    side = rng.below(2)
    if is_in_air[side] {
      walk_out(tabs[side], Exit.all[rng.below(Exit.all.size)])
    } else {
      tabs[side].click("Launch")
      drops += 1
    }

    is_in_air[side] = not is_in_air[side]
    for each_side, tab in tabs {
      expect tally(tab)
        == "0 caught · {if is_in_air[each_side] { drops - 1 } else { drops }} missed"
    }
  }
}

test "a double click on the sky drops one scrap" {
  tab = open_game()
  tab.double_click(css("canvas"))
  tab.reload()
  expect tally(tab) == "0 caught · 1 missed"
}

test "a catch is counted even if the saved logbook was cleared during its dive" {
  set_time_limit(180s)
  tab = open_game()
  tab.click("Launch")
  tab.store(:local, "logbook", none)
  catch_with_head_turned(tab)
  expect heading(tab) == "Caught!" and feathers_shown(tab)[0] == 2
  expect tally(tab) == "1 caught · 0 missed"
}

type Mishap = cleared | damaged | overwritten

const one_catch = `{"ends":["caught"]}`

// Launches with one catch in the logbook, and loses the entry that was saved for the new scrap.
fn launch_and_lose_entry(tab: BrowserTab, mishap: Mishap) {
  tab.store(:local, "logbook", one_catch)
  for step in ["Launch", "Pause"] { tab.click(step) }
  match mishap {
    :cleared => tab.store(:local, "logbook", none)
    :damaged => tab.store(:local, "logbook", "not a logbook")
    // This is what a tab would leave if it saved at the same moment.
    :overwritten => tab.store(:local, "logbook", one_catch, is_heard: false)
  }
}

test "a scrap ends as one entry of its own, however its first was lost" {
  set_time_limit(180s)
  (mishap, catches_left, other_misses) = each(
    (Mishap.cleared, 0, 0),
    (Mishap.cleared, 0, 1),
    (Mishap.damaged, 0, 1),
    (Mishap.overwritten, 1, 0),
    (Mishap.overwritten, 1, 1),
  )
  tab = open_game()
  launch_and_lose_entry(tab, mishap)
  if other_misses == 1 { miss_in_another_tab() }
  expect tally(tab) == "{catches_left} caught · {other_misses} missed"
  tab.click("Let it fall")
  tab.reload()
  expect tally(tab) == "{catches_left} caught · {other_misses + 1} missed"
}

test "a tab keeps its logbook when the saved one is damaged, and saves it at the next launch" {
  tab = open_game()
  launch_and_lose_entry(tab, :damaged)
  tab.click("Let it fall")
  expect tally(tab) == "1 caught · 1 missed"
  for step in ["Try again", "Launch"] { tab.press_in(step, "enter") }
  tab.reload()
  expect tally(tab) == "1 caught · 2 missed"
}

test "the open sky keeps a run, which another lesson leaves alone and a reload in the air ends" {
  set_time_limit(360s)
  tab = open_game()
  for run in 0..3 {
    if run == 2 {
      tab.click("1. The sideways look, 0 feathers")
      fly_a_miss(tab)
    }

    go_to(tab, :open_sky)
    expect record(tab) == "Run {run} · Longest {run}"
    catch_with_head_turned(tab, glances: true)
    expect record(tab) == "Run {run + 1} · Longest {run + 1}"
    expect standing(tab) == "" and headers(tab) == ["Compared", "Fledgling", "Ghost"]
  }

  for step in ["Another city", "Launch"] { tab.click(step) }
  tab.reload()
  go_to(tab, :open_sky)
  expect record(tab) == "Run 0 · Longest 3" and tally(tab) == "3 caught · 2 missed"

  catch_with_head_turned(tab, glances: true)
  tab.click("Another city")
  tab.click("2. The other eye, 0 feathers")
  go_to(tab, :open_sky)
  expect record(tab) == "Run 1 · Longest 3" and tab.stored_keys(:local) == ["logbook"]
}

test "every way of walking out in the open sky ends the run, and keeps the longest" {
  tab = open_game()
  tab.store(:local, "logbook", `{"ends":["caught","caught"],"open_sky_entries":[0,1]}`)
  go_to(tab, :open_sky)
  expect record(tab) == "Run 2 · Longest 2"
  tab.click("Launch")
  walk_out(tab, each(Exit.all))
  go_to(tab, :open_sky)
  expect record(tab) == "Run 0 · Longest 2"
}

test "a saved run that a late miss has split keeps its longest, and goes on from that miss" {
  set_time_limit(120s)
  tab = open_game()
  tab.store(
    :local,
    "logbook",
    """
      \{"ends":["caught","caught","missed"],"ids":[11,12,13],"feathers_by_lesson":\{"open_sky":2},
      "open_sky_entries":[0,1,2],"launch_times":[[0,100],[1,300],[2,200]],"longest_before":2}
      """,
  )
  tab.reload()
  expect losses(tab).is_empty() and tab.count(css(".save-notice")) == 0
  expect tally(tab) == "2 caught · 1 missed"
  go_to(tab, :open_sky)
  expect record(tab) == "Run 1 · Longest 2"

  catch_with_head_turned(tab, glances: true)
  expect record(tab) == "Run 2 · Longest 2" and tally(tab) == "3 caught · 1 missed"
  expect tab.is_focused("Another city") and not tab.is_visible("Next lesson")
}
