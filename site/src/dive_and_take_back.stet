// The buttons for diving and for taking a dive back.
import icons { Icon }
import ./input
import ./session

pub view DiveAndTakeBack() {
  <div id="dive-row">
    <DiveButton/>
    <TakeBackButton/>
  </div>
}

// A touch screen has no key to hold, so it gets a large button. The empty `on.pointermove` makes it
// follow a pointer that slides off it, so that it still hears that pointer let go.
view DiveButton() {
  <button
    id="dive"
    class.held={input.controls.holds_dive}
    on.pointerdown={input.begin_dive(event)}
    on.pointermove={}
    on.pointerup={input.end_dive(event)}
    on.pointercancel={input.end_dive(event)}
    on.contextmenu.prevent={}
  >
    "Hold to dive"
  </button>
}

// A tap sends no click while another finger is down, so this also hears the finger lift. Any click
// that follows finds nothing left to take back.
view TakeBackButton() {
  <button
    id="take-back"
    class="small"
    disabled={not session.can_take_back}
    on.click={session.take_back()}
    on.pointerup={if event.touch { session.take_back() }}
  >
    <Icon name={icons.undo_2}/>
    "Take back"
  </button>
}
