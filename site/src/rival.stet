// Whether the rival, her path and the lead over her are shown, on the balcony and in a dive.
import storage
import ./game

live saved_choice = storage.slot("is_rival_shown", true)
pub live is_shown = @saved_choice.value

pub live can_toggle = (game.is_perched or game.is_diving) and game.lesson != :open_sky

pub fn toggle() { @saved_choice.set(not @is_shown) }
