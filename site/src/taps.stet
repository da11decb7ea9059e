// A browser makes no click of a tap that shares the screen with another finger. This makes one, for
// any button on the page.
import browser

data Press { button: HTMLButtonElement, is_shared: Bool = false }

// The fingers that have stayed on a button since they came down, by their touches' ids.
var presses = Map<Int, Press>()

// These are touch events, since a browser sends no more pointer events once a finger has scrolled.
pub fn listen() {
  document.on_touchstart(event => begin(event), passive: true)
  document.on_touchmove(event => follow(event), passive: true)
  document.on_touchend(event => end(event))

  // A touch was interrupted, or has turned into a scroll or a pinch.
  document.on_touchcancel(_ => @presses = Map<Int, Press>())
  document.on_pointercancel(_ => @presses = Map<Int, Press>())
}

fn button_under(touch: Touch) -> HTMLButtonElement? {
  document.element_from_point(touch.client_x, touch.client_y)?.closest("button")
}

fn begin(event: TouchEvent) {
  for touch in event.changed_touches {
    @presses.swap_remove(touch.identifier)
    if button_under(touch) is some(button) { @presses[touch.identifier] = Press { button } }
  }

  if event.touches.size > 1 {
    for _, edit press in @presses { press.is_shared = true }
  }
}

fn follow(event: TouchEvent) {
  for touch in event.changed_touches {
    press = @presses.get(touch.identifier) else continue
    if not press.button.is_same_node(button_under(touch)) { @presses.swap_remove(touch.identifier) }
  }
}

fn end(event: TouchEvent) {
  follow(event)
  for touch in event.changed_touches {
    press = @presses.swap_remove(touch.identifier) else continue
    if not press.is_shared { continue }

    // A browser that does make this click mustn't make a second.
    if event.cancelable { event.prevent_default() }
    click(press.button)
  }
}

fn click(button: HTMLButtonElement) {
  index = document.query_selector_all("button").find_where(other => other.is_same_node(button))
  Window.click_match("button", index else panic("it was just under a finger"))
}
