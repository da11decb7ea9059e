// Whether the rival, her path and the lead over her are shown, on the balcony and in a dive.
import ./game
import ./saving

live switch = saving.switch("is_rival_shown")
pub live is_shown = @switch.is_on

pub live can_toggle = (game.is_perched or game.is_diving) and game.lesson != :open_sky

pub fn toggle() { @switch.toggle() }
