// Whether the rival, her path and the lead over her are shown, on the balcony and in a dive.
import storage
import ./game
import ./saving

const key = "is_rival_shown"
live saved_choice = storage.slot(key, true, shows_notice: false)
pub live is_shown = @saved_choice.value

pub live can_toggle = (game.is_perched or game.is_diving) and game.lesson != :open_sky

pub fn toggle() {
  @saved_choice.set(not @is_shown)
  saving.report(key, @saved_choice.has_failed)
}
