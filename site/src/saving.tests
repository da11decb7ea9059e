// Where the logbook, her bests and the switches are saved, and what a failed save leads to.
import json
import random
import test_tabs { BrowserTab, css }
import ./flown { catch_in, store_best }
import ./playing {
  catch_by_cutting_in, catch_with_head_turned, column, feathers_shown, fly_a_miss, go_to,
  is_switched_on, miss_in_another_tab, open_game, record, standing, tally,
}
import ./rules/logbook { Logbook }

with test_tabs

fn has_notice(tab: BrowserTab) -> Bool {
  tab.is_visible("Your changes couldn't be saved on this device.")
}

// A key that was renamed would lose what people have saved under it.
test "everything is read from the key that it has always had, and saved there again" {
  tab = open_game()
  saved = [
    ("is_rival_shown", "false"),
    ("is_sound_on", "false"),
    ("logbook", `{"ends":["caught"]}`),
  ]
  for (key, text) in saved { tab.store(:local, key, text) }
  tab.reload()
  tab.click("Step onto the balcony")
  expect not is_switched_on(tab, "Sound") and not is_switched_on(tab, "Rival")
  expect tally(tab) == "1 caught · 0 missed"

  for button in ["Sound", "Rival", "Launch"] { tab.click(button) }
  expect tab.stored_keys(:local) == ["is_rival_shown", "is_sound_on", "logbook"]
  expect scraps_saved(tab) == 2
  for key in ["is_rival_shown", "is_sound_on"] { expect tab.stored(:local, key) == some("true") }
}

test "the game goes on when the logbook can't be read or saved" {
  tab = open_game()
  tab.store(:local, "logbook", `{"ends":["eaten"]}`)
  tab.set_storage_full(true)
  for _ in 0..2 {
    tab.click("Launch")
    tab.press("r")
  }

  expect tally(tab) == "0 caught · 2 missed"
}

test "a tab that couldn't save a launch says so, and later adds its scrap to what another has saved since" {
  set_time_limit(120s)
  other_misses = each(0, 1)
  tab = open_game()
  tab.store(:local, "logbook", `{"ends":["caught"]}`)
  tab.set_storage_full(true)
  for step in ["Launch", "Pause"] { tab.click(step) }
  tab.set_storage_full(false)
  if other_misses == 1 { miss_in_another_tab() }

  // Until it tries to save again, it doesn't see the other's miss.
  expect has_notice(tab) and tally(tab) == "1 caught · 0 missed"
  tab.click("Let it fall")
  for _ in 0..2 {
    expect tally(tab) == "1 caught · {other_misses + 1} missed"
    tab.reload()
  }
}

test "a catch that couldn't be saved is saved with the next, and with another tab's miss" {
  set_time_limit(240s)
  tab = open_game()
  tab.set_storage_full(true)
  catch_by_cutting_in(tab)
  tab.set_storage_full(false)
  other = open_game()
  other.click("Launch")
  other.close()

  tab.click("Dismiss")
  go_to(tab, :restless_scrap)
  catch_with_head_turned(tab, glances: true)
  for _ in 0..2 {
    expect tally(tab) == "2 caught · 1 missed" and feathers_shown(tab)[..3] == [3, 0, 2]
    expect not has_notice(tab)
    tab.reload()
  }

  go_to(tab, :sideways_look)
  fly_a_miss(tab, by: :enter_key)
  tab.reload()
  expect tally(tab) == "2 caught · 2 missed"
}

test "a second catch that can't be saved brings the notice back, and both are saved with a miss" {
  set_time_limit(240s)
  tab = open_game()
  tab.set_storage_full(true)
  catch_by_cutting_in(tab)
  tab.click("Dismiss")
  tab.press("r")
  expect not has_notice(tab)
  catch_by_cutting_in(tab)
  expect has_notice(tab)

  tab.set_storage_full(false)
  tab.press("r")
  fly_a_miss(tab, by: :enter_key)
  tab.reload()
  expect tally(tab) == "2 caught · 1 missed"
}

fn scraps_saved(tab: BrowserTab) -> Int {
  tab.stored(:local, "logbook").map(text => json.decode<Logbook>(text).ends.size) else 0
}

// A tab owes the scraps that it has dropped since it last had room, and a reload forgets them.
test "whenever storage fills and empties, two tabs save each scrap once, or say that they can't" {
  set_time_limit(360s)
  var rng = random.new(each(0..3))
  tabs = [open_game(), open_game()]
  var is_in_air = [false, false], owed = [0, 0], saved = 0
  for _ in 0..30 {
    (side, is_full) = (rng.below(2), rng.below(2) == 0)
    tab = tabs[side]
    if rng.below(15) == 0 {
      tab.reload()
      tab.click("Step onto the balcony")
      is_in_air[side] = false
      owed[side] = 0
    }

    if has_notice(tab) and rng.below(2) == 0 { tab.click("Dismiss") }
    tab.set_storage_full(is_full)
    if is_in_air[side] { tab.press("r") } else { tab.press_in("Launch", "enter") }
    is_in_air[side] = not is_in_air[side]
    if is_in_air[side] { owed[side] += 1 }
    if not is_full { saved += replace(edit owed[side], 0) }

    expect scraps_saved(tab) == saved and tab.stored_keys(:local).all(key => key == "logbook")
    expect tally(tab) == "0 caught · {saved + owed[side] - Int(is_in_air[side])} missed"
    if owed[side] > 0 { expect has_notice(tab) }
    if not is_full { expect not has_notice(tab) }
  }
}

test "a best that can't be saved is said not to be, and stands in that tab" {
  set_time_limit(120s)
  tab = open_game()
  tab.set_storage_full(true)
  catch_with_head_turned(tab)
  time = column(tab, 2)[1]
  expect has_notice(tab)
  tab.press("r")
  expect record(tab) == "Best {time}"
}

// Her catch takes about 10 s, which is between the two that the other tab might save.
test "a best that couldn't be saved is saved after the next dive, unless a quicker one has been" {
  set_time_limit(120s)
  others_ticks = each(440, 507)
  tab = open_game()
  tab.set_storage_full(true)
  catch_with_head_turned(tab)
  quickest = if others_ticks == 440 { "8.80 s" } else { column(tab, 2)[1] }
  tab.set_storage_full(false)
  store_best(tab, :sideways_look, catch_in(others_ticks))

  go_to(tab, :other_eye)
  fly_a_miss(tab, by: :enter_key)
  expect not has_notice(tab)
  for _ in 0..2 {
    go_to(tab, :sideways_look)
    expect record(tab) == "Best {quickest}"
    tab.reload()
  }
}

test "a best that couldn't be saved is saved by walking out in the open sky, which has none" {
  set_time_limit(120s)
  tab = open_game()
  tab.set_storage_full(true)
  go_to(tab, :narrows)
  catch_with_head_turned(tab)
  time = column(tab, 2)[1]
  expect standing(tab) == "Her first best." and has_notice(tab)

  tab.set_storage_full(false)
  go_to(tab, :open_sky)
  tab.click("Launch")
  tab.press("r")
  expect not has_notice(tab)
  tab.reload()
  expect tally(tab) == "1 caught · 1 missed"
  go_to(tab, :narrows)
  expect record(tab) == "Best {time}"
  go_to(tab, :sideways_look)
  expect record(tab) == "No best yet"
}

// Cutting in takes about 8.8 s, and flying straight about 10 s.
test "a slower catch doesn't cost her a best that's still unsaved, even if the saved one is damaged" {
  set_time_limit(240s)
  tab = open_game()
  tab.set_storage_full(true)
  catch_by_cutting_in(tab)
  quickest = column(tab, 2)[1]
  tab.press("r")
  catch_with_head_turned(tab)
  expect standing(tab).ends_with("slower than her best.") and column(tab, 4)[1] == quickest

  tab.set_storage_full(false)
  tab.store(:local, "best/sideways_look", "not a best")
  tab.press("r")
  fly_a_miss(tab, by: :enter_key)
  tab.reload()
  go_to(tab, :sideways_look)
  expect record(tab) == "Best {quickest}"
}

test "two switches that can't be saved share one notice, which stays until both have been" {
  tab = open_game()
  tab.set_storage_full(true)
  for key in ["m", "b"] { tab.press(key) }
  expect not is_switched_on(tab, "Sound") and not is_switched_on(tab, "Rival")
  expect has_notice(tab) and tab.count(css(".save-notice")) == 1

  tab.set_storage_full(false)
  tab.press("m")
  expect is_switched_on(tab, "Sound") and has_notice(tab)
  tab.press("b")
  expect is_switched_on(tab, "Rival") and not has_notice(tab)
}

test "a switch that can't be saved brings the notice each time" {
  key = each("m", "b")
  tab = open_game()
  tab.set_storage_full(true)
  for _ in 0..2 {
    tab.press(key)
    expect has_notice(tab)
    tab.click("Dismiss")
  }
}

fn fly_in_open_sky(tab: BrowserTab, is_caught: Bool) {
  go_to(tab, :open_sky)
  if is_caught {
    catch_with_head_turned(tab, glances: true)
  } else {
    fly_a_miss(tab, by: :enter_key)
  }
}

// She has a run of two. One tab then flies a dive that it can't save, and another flies the next.
test "a scrap that's saved late takes its place in the run, and takes nothing from the longest" {
  set_time_limit(360s)
  (is_first_caught, run) = each((true, "Run 0 · Longest 3"), (false, "Run 1 · Longest 3"))
  tab = open_game()
  tab.store(:local, "logbook", `{"ends":["caught","caught"],"open_sky_entries":[0,1]}`)
  tab.set_storage_full(true)
  fly_in_open_sky(tab, is_first_caught)
  tab.set_storage_full(false)
  tab.hide()

  other = open_game()
  fly_in_open_sky(other, not is_first_caught)
  other.close()

  tab.show()
  go_to(tab, :sideways_look)
  fly_a_miss(tab, by: :enter_key)
  for _ in 0..2 {
    go_to(tab, :open_sky)
    expect record(tab) == run and tally(tab) == "3 caught · 2 missed"
    tab.reload()
  }
}

test "a late save keeps the tab's logbook if the saved one is damaged, but not if it was cleared" {
  (found, count) =
    each((some("not a logbook"), "1 caught · 2 missed"), (none, "0 caught · 2 missed"))
  tab = open_game()
  tab.store(:local, "logbook", `{"ends":["caught"]}`)
  tab.set_storage_full(true)
  fly_a_miss(tab, by: :enter_key)
  tab.set_storage_full(false)
  tab.store(:local, "logbook", found)
  tab.press("r")
  fly_a_miss(tab, by: :enter_key)
  tab.reload()
  expect tally(tab) == count and tab.stored(:local, "logbook.unread") == found
}
