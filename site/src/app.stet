// Flea on a Gong: the page's layout and its keys.
import widgets/toasts
import ./banner { Banner }
import ./clock
import ./dive_and_take_back { DiveAndTakeBack }
import ./finale { Finale }
import ./goal
import ./help { Help }
import ./input
import ./lights { Lights }
import ./meters { Meters }
import ./saved
import ./session
import ./shelf { Shelf }
import ./sound
import ./speaker { Speaker, WebAudio }
import ./stage { Stage }
import ./tones { tones_of }
import ./toolbar { Toolbar }

// Nothing calls these. Importing them starts their tasks.
import ./autosave
import ./frame_loop

with Speaker = WebAudio {}

// The speaker is only ever given the tones of the gong that's on the stage, as it is just then.
claim before Speaker.play(played) { played == tones_of(session.game.gong) }

// Nothing is played in a pause, or with the sound off.
claim before Speaker.play(_) { session.phase == :playing and sound.is_on }

// A tab only ever saves the show that it has on. The other two writers each set a slot of their
// own.
claim before saved.write(number, _) { number == session.game.show.number }
claim never uses Storage.set except [saved.write, saved.note_played, sound.toggle]

// The shortcuts go by the letter that's typed, so they match the help on any Latin layout. Any
// other key may be one to hold.
fn handle_key_down(event: KeyEvent) {
  if event.ctrl or event.meta or event.alt { return }
  if event.key is "p" | "P" | "Escape" {
    if not event.repeat { toggle_pause() }
  } else if event.key is "b" | "B" {
    if not event.repeat { session.take_back() }
  } else if session.phase == :playing {
    input.hold_key(event)
  }
}

fn toggle_pause() {
  if session.phase == :paused { session.play() } else { session.pause() }
}

view Page() {
  <main class="dark" on.keydown={handle_key_down(event)} on.keyup={input.release_key(event)}>
    // Nothing carries over to another show, such as a prize's sparkle or how far the panel
    // scrolled.
    <Theater key={session.show_number}/>
    <aside key={session.show_number}>
      <header>
        <h1>"Flea on a Gong"</h1>
        <span role="timer" class="muted number">{clock.format(session.game.seconds())}</span>
      </header>
      <Meters show_number={session.show_number} gong={session.game.gong} goal={goal.mixture}/>
      <DiveAndTakeBack/>
      <Shelf/>
      <Toolbar/>
      <Help/>
    </aside>
    <toasts.ToastList/>
  </main>
}

view Theater() {
  <div class="theater">
    <Lights gong={session.game.gong}/>
    <Stage
      game={session.game}
      goal={goal.prize}
      advice={goal.advice}
      shows_aids={session.phase == :playing}
    >
      if session.phase != :playing {
        <button class="call-to-play" autofocus on.click={session.play()}>
          if session.phase == :paused { "Resume" } else { "Play" }
        </button>
      }
    </Stage>
    <Banner/>
    if session.game.is_won() { <Finale/> }
  </div>
}
