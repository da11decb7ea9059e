// What the player is holding down.
import ./game { Steering }

type Control = left | right | head

// Keys are known by where they are on the keyboard, so that Shift or Caps Lock can't strand one.
table control_for(code: Str) -> Control? {
  "ArrowLeft" or "KeyA"  => :left
  "ArrowRight" or "KeyD" => :right
  "Space"                => :head
  else                   => none
}

var held_keys = Set<Text>()

fn is_held(control: Control) -> Bool { @held_keys.any(code => control_for(code) == some(control)) }

pub fn steering() -> Steering {
  bank = (if is_held(:right) { 1.0 } else { 0.0 }) - (if is_held(:left) { 1.0 } else { 0.0 })
  Steering { bank, target: none, is_turning_head: is_held(:head) }
}

// Space only belongs to the falcon during a dive. At other times it presses buttons, as usual.
pub fn press_key(event: KeyEvent) {
  control = control_for(event.code) else return
  if event.ctrl or event.meta or event.alt { return }
  is_in_use = game.is_diving or (game.is_perched and control != :head)
  if not is_in_use and not @held_keys.has(event.code) { return }
  event.prevent_default()
  @held_keys.add(event.code)
}

// A key that's still down when the dive ends mustn't press whichever button takes the focus.
pub fn release_key(event: KeyEvent) {
  if @held_keys.has(event.code) { event.prevent_default() }
  @held_keys.swap_remove(event.code)
}

// A key that's let go in another window is never reported.
task release_on_blur {
  loop {
    await Window.wait_for(["blur"])
    @held_keys = Set<Text>()
  }
}
