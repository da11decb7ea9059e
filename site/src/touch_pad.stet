// Buttons to hold on a touch screen, in place of the keys.
import icons { Icon }
import ./hands { Control }

// It stays on the page while it's hidden, so that a finger that's still down is heard to lift.
pub view TouchPad(is_shown: Bool) {
  <div class="touch-pad" class.shown={is_shown}>
    <HoldButton control={:left} label="Bank left"><Icon name={icons.undo}/></HoldButton>
    <HoldButton control={:head} label="Turn her head"><Icon name={icons.eye}/></HoldButton>
    <HoldButton control={:right} label="Bank right"><Icon name={icons.redo}/></HoldButton>
  </div>
}

// The empty move handler keeps the button held when a finger slides off it.
view HoldButton(control: Control, label: Str, children: view()) {
  <button
    aria-label={label}
    class.held={hands.is_held(control)}
    on.pointerdown={hands.grip(event, control)}
    on.pointermove={}
    on.contextmenu.prevent={}
  >
    children()
  </button>
}
