// The keys that are pressed once, as against those in hands.stet, which are held.
import widgets/shortcuts
import ./game
import ./rival
import ./sound

pub type Command = pause | retry | toggle_sound | toggle_rival

pub live commands = [
  shortcuts.Command { id: Command.pause, label: "Pause or resume", keys: "p" },
  shortcuts.Command { id: Command.retry, label: "Back to the balcony", keys: "r" },
  shortcuts.Command { id: Command.toggle_sound, label: "Sound on or off", keys: "m" },
  shortcuts.Command { id: Command.toggle_rival, label: "Hide or show the rival", keys: "b" },
].filter(command => command.id != :toggle_rival or rival.can_toggle)

var listener = shortcuts.Listener()

pub fn press_key(event: KeyEvent) {
  if event.repeat or not game.has_begun { return }
  command = @listener.press(event, @commands) else return
  match command {
    :pause => game.set_paused(not game.is_paused)
    :retry => game.perch(game.lesson)
    :toggle_sound => sound.toggle()
    :toggle_rival => rival.toggle()
  }
}
