// What the player is holding down, and where they're pointing.
import ./game { Steering }
import ./picture/camera { Camera }
import ./rules/vector { Vector }

pub type Control = left | right | head

// Keys are known by where they are on the keyboard, so that Shift or Caps Lock can't strand one.
table control_for(code: Str) -> Control? {
  "ArrowLeft" or "KeyA"  => :left
  "ArrowRight" or "KeyD" => :right
  "Space"                => :head
  else                   => none
}

var held_keys = Set<Text>()

// Those that she has had the use of. They don't work the page again until they've been let go.
var taken_keys = Set<Text>()

// What each finger or mouse button that's down is holding, by its pointer's id.
var held_by_pointer = Map<Int, Control>()

// The pixel of the canvas that she steers for, until a key or a button takes over.
var pointer: Vector? = none

// Where each finger on the sky is, by its pointer's id, so that one can steer on when another
// lifts.
var fingers = Map<Int, Vector>()

// Whether she has been flying within the time that it takes a person to notice that she's stopped.
var was_just_flying = false
const reaction_time = 500ms

pub fn is_held(control: Control) -> Bool {
  @held_keys.any(code => control_for(code) == some(control))
    or @held_by_pointer.any((_, held) => held == control)
}

pub fn steering(camera: Camera) -> Steering {
  bank = (if is_held(:right) { 1.0 } else { 0.0 }) - (if is_held(:left) { 1.0 } else { 0.0 })
  target = if bank == 0.0 { @pointer.map(pixel => camera.to_world(pixel)) } else { none }
  Steering { bank, target, is_turning_head: is_held(:head) }
}

pub fn press_key(event: KeyEvent) {
  control = control_for(event.code) else return
  if event.ctrl or event.meta or event.alt { return }
  @held_keys.add(event.code)
  take_over(control)

  if is_in_use(control) { @taken_keys.add(event.code) }
  if @taken_keys.has(event.code) { event.prevent_default() }
}

// Space presses buttons as usual, except in a dive. That can end at any instant, so a press that
// comes just afterward was meant for her too.
fn is_in_use(control: Control) -> Bool {
  match game.stage {
    :welcome(_) => false
    :perched(_) => control != :head
    :diving(_, _) => not game.is_paused
    :over(_) => control == :head and @was_just_flying
  }
}

task follow_flying {
  restart on game.is_flying

  if not game.is_flying { await sleep(reaction_time) }
  @was_just_flying = game.is_flying
}

// A key that's still down when the dive ends mustn't press whichever button takes the focus.
pub fn release_key(event: KeyEvent) {
  if @taken_keys.has(event.code) { event.prevent_default() }
  @held_keys.swap_remove(event.code)
  @taken_keys.swap_remove(event.code)
}

pub fn point(event: PointerEvent) {
  pixel = Vector { x: event.x, y: event.y }
  @pointer = pixel
  if event.touch { @fingers[event.id] = pixel }
}

pub fn stop_pointing(event: PointerEvent) {
  @fingers.swap_remove(event.id)
  @pointer = @fingers.values().last()
}

// Once she has been banked, whatever is resting on the sky has to move before it steers again.
fn take_over(control: Control) {
  if control == :head { return }
  @pointer = none
  @fingers = Map<Int, Vector>()
}

// A mouse can point without pressing, so its button is free to launch her and turn her head. A
// finger only steers.
pub fn press_sky(event: PointerEvent) {
  point(event)
  if event.touch or event.button != 0 { return }
  if game.is_perched { game.launch() } else { grip(event, :head) }
}

pub fn grip(event: PointerEvent, control: Control) {
  @held_by_pointer[event.id] = control
  take_over(control)
}

pub fn release(event: PointerEvent) { @held_by_pointer.swap_remove(event.id) }

// Whatever is let go in another window or page is never reported, so leaving lets go of it all.
pub fn let_go() {
  @held_keys = Set<Text>()
  @taken_keys = Set<Text>()
  @held_by_pointer = Map<Int, Control>()
  @pointer = none
  @fingers = Map<Int, Vector>()
}
