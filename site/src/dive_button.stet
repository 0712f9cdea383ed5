// A touch screen has no key to hold, so it gets a large button.
import ./input

pub view DiveButton() {
  <button
    class.held={input.controls.holds_dive}
    on.pointerdown={input.begin_dive(event)}
    on.pointermove={}
    on.pointerup={input.end_dive(event)}
    on.pointercancel={input.end_dive(event)}
    on.contextmenu.prevent={}
  >
    "Hold to dive"
  </button>
}
