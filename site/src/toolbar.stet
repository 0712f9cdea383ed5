// The buttons that aren't part of play.
import icons { Icon }
import widgets/dialog
import ./session
import ./show_picker { ShowPicker }
import ./sound

action ask_to_start_over() {
  skip if running

  session.pause()
  detail = "The gong falls silent, and every prize goes back in its glass."
  if await dialog.confirm("Start over?", detail: detail, accept: "Yes, start over") {
    session.start_over()
  }
}

pub view Toolbar() {
  var is_picking_show = false

  fn pick_show() {
    session.pause()
    @is_picking_show = true
  }

  <div class="toolbar">
    <button class="small" disabled={session.phase != :playing} on.click={session.pause()}>
      <Icon name={icons.pause}/>
      "Pause"
    </button>
    <button class="small" aria-pressed={sound.is_on} on.click={sound.toggle()}>
      <Icon name={if sound.is_on { icons.volume_2 } else { icons.volume_x }}/>
      "Sound"
    </button>
    <button class="small" on.click={ask_to_start_over()}>
      <Icon name={icons.rotate_ccw}/>
      "Start over"
    </button>
    <button class="small" on.click={pick_show()}>
      <Icon name={icons.ticket}/>
      "Shows"
    </button>
  </div>
  if @is_picking_show { <ShowPicker on.close={@is_picking_show = false}/> }
  <dialog.ConfirmDialog/>
}
