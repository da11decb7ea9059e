// Each screen opens at its top, and then scrolls only as far as it takes to show what it's for.
import ./game

// Upright it's the page that scrolls, and otherwise the panel.
task scroll_to_start {
  run while game.has_begun
  restart on game.balconies_visited, game.is_diving, game.is_paused

  for id in ["html", "panel"] { Window.scroll(id, 0, 0) }
  if not game.is_diving {
    Window.scroll_into_view(if game.is_perched { "launch" } else { "verdict" })
  }
}
