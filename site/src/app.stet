// Flea on a Gong: the page's layout and its keys.
import ./banner { Banner }
import ./input
import ./meters { Meters }
import ./session
import ./shelf { Shelf }
import ./speaker { Speaker, WebAudio }
import ./stage { Stage }
import ./toolbar { Toolbar }

with Speaker = WebAudio {}

fn press_key(event: KeyEvent) {
  if event.ctrl or event.meta or event.alt { return }
  if session.phase == :playing { input.press_key(event) }
}

view Page() {
  <main class="dark" on.keydown={press_key(event)} on.keyup={input.release_key(event)}>
    <div class="theater">
      <Stage game={session.game} goal={session.goal} advice={session.advice}/>
      <Banner advice={session.advice}/>
    </div>
    <aside>
      <h1>"Flea on a Gong"</h1>
      <Meters gong={session.game.gong} goal={session.goal}/>
      <Shelf/>
      <Toolbar/>
      if session.phase != :playing {
        <button autofocus on.click={session.play()}>"Play"</button>
      }
    </aside>
  </main>
}
