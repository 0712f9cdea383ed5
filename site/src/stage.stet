// The picture of the game, which also takes the pointer.
import ./aim { Forecast, Marks, Shadow, Splash }
import ./camera
import ./flea_art { Acrobat }
import ./gong_art { Engraving, MotionlessLines, Ropes }
import ./input
import ./coach { Advice }
import ./game { Game }
import ./prize_art { HangingPrize, PrizeRing }
import ./prizes { Prize }
import ./shows { Show }
import ./surface { Surface }

// A finger has to be down to steer, so only a mouse or a pen dives by pressing here.
fn press(event: PointerEvent, show: Show) {
  input.point(event, show)
  if event.button == 0 and not event.touch { input.begin_dive(event) }
}

pub view Stage(game: Game, goal: Prize?, advice: Advice, shows_aids: Bool, children: view()) {
  <div class="stage">
    <Surface gong={game.gong}/>
    <svg
      id="scene"
      viewBox="0 0 {camera.width} {camera.height}"
      role="img"
      aria-label="A flea above a huge gong"
      on.pointermove={input.point(event, game.show)}
      on.pointerdown={press(event, game.show)}
      on.pointerup={input.end_dive(event)}
      on.pointercancel={input.end_dive(event)}
      on.contextmenu.prevent={}
    >
      <MotionlessLines gong={game.gong} featured={advice.pattern()}/>
      <Engraving gong={game.gong}/>
      <Ropes gong={game.gong}/>
      if shows_aids {
        <Marks gong={game.gong} spots={advice.marks()} pattern={advice.pattern()}/>
      }
      for prize in Prize.all {
        globe = game.show.globe(prize)
        if game.state_of(prize) == :bare { <PrizeRing globe={globe} gong={game.gong}/> }
        <HangingPrize globe={globe} state={game.state_of(prize)} is_goal={prize == goal}/>
      }
      <Shadow game={game}/>
      if game.last_landing is some(landing) {
        <Splash key={game.landings} landing={landing} gong={game.gong}/>
      }
      if shows_aids {
        <Forecast landing={game.forecast()} gong={game.gong} featured={advice.pattern()}/>
      }
      <Acrobat flea={game.flea}/>
    </svg>
    children()
  </div>
}
