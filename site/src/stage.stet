// The picture of the game, which also takes the pointer.
import ./camera
import ./flea_art { Acrobat }
import ./gong_art { Engraving, MotionlessLines }
import ./input
import ./session
import ./surface { Surface }

// A finger has to be down to steer, so only a mouse or a pen dives by pressing here.
fn press(event: PointerEvent) {
  input.point(event)
  if event.button == 0 and not event.touch { input.set_pointer_diving(true) }
}

fn release(event: PointerEvent) {
  if not event.touch { input.set_pointer_diving(false) }
}

pub view Stage() {
  <div class="stage">
    <Surface gong={session.game.gong}/>
    <svg
      id="scene"
      viewBox="0 0 {camera.width} {camera.height}"
      role="img"
      aria-label="A flea above a huge gong"
      on.pointermove={input.point(event)}
      on.pointerdown={press(event)}
      on.pointerup={release(event)}
      on.pointercancel={release(event)}
    >
      <MotionlessLines gong={session.game.gong} featured={none}/>
      <Engraving gong={session.game.gong}/>
      <Acrobat flea={session.game.flea}/>
    </svg>
  </div>
}
