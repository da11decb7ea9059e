// However the page is left, the dive pauses and everything that was held is let go.
import ./game
import ./hands

// A page can be hidden, or put by for Back and Forward, without ever losing the focus.
task stop_on_leaving {
  loop {
    await Window.wait_for(["blur", "visibilitychange", "pagehide"])
    game.set_paused(true)
    hands.let_go()
  }
}
