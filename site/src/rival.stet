// The rival is her best, as it's shown on the balcony and in a dive. The replay doesn't go by this.
import ./game
import ./saving

live switch = saving.switch("is_rival_shown")
pub live is_shown = @switch.is_on

pub live can_toggle = (game.is_perched or game.is_diving) and game.lesson.keeps_best

// The flight to draw, and to measure her lead by. It's none if she has no best, or has hidden it.
pub live flight = if not @is_shown {
  none
} else if game.is_diving {
  game.best_at_launch
} else {
  game.best
}

pub fn toggle() { @switch.toggle() }
