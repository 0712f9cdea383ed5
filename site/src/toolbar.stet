// The buttons that aren't part of play.
import icons { Icon }
import ./sound

pub view Toolbar() {
  <div class="toolbar">
    <button class="small" aria-pressed={sound.is_on} on.click={sound.toggle()}>
      <Icon name={if sound.is_on { icons.volume_2 } else { icons.volume_x }}/>
      "Sound"
    </button>
  </div>
}
