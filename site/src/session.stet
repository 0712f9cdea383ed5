// The game that's being played, and the loop that runs it.
import ./coach { Advice, advise }
import ./flea { tick }
import ./game { Game }
import ./input
import ./mixtures { Mixture }
import ./prizes { Prize }
import ./saved
import ./shows { Show }
import ./speaker

// After a stall, the game skips no further ahead than this many seconds.
const longest_frame = 0.1

pub type Phase = welcome | playing | paused

pub var phase = Phase.welcome
pub var game = Game.resume(Show(1), saved.progress)
var chosen = Prize.sugar

// The prize that the player is going for. Once the chosen one is won, it's the easiest that's
// left.
pub live goal: Prize? = if @game.has(@chosen) {
  Prize.all.first_where(prize => not @game.has(prize))
} else {
  @chosen
}

// Once its glass is broken, a prize needs height and no particular mixture.
pub live wanted_mixture: Mixture? = if @goal is some(prize) and @game.stage(prize) is :in_glass(_) {
  @game.show.globe(prize).mixture
} else {
  none
}

pub live advice: Advice = if @goal is some(prize) { advise(@game, prize) } else { :play_on }

pub fn choose(prize: Prize) { @chosen = prize }

pub fn play() {
  speaker.wake()
  input.release_all()
  @phase = :playing
}

pub fn start_over() {
  @game = Game(@game.show)
  @chosen = :sugar
  play()
}

pub fn pause() {
  if @phase == :playing { @phase = :paused }
}

task run_game {
  run while @phase == :playing

  var last_frame = await Window.next_frame(), seconds_owed = 0.0
  loop {
    now = await Window.next_frame()
    seconds_owed += min((now - last_frame) / 1000.0, longest_frame)
    last_frame = now
    while seconds_owed >= tick / 2.0 {
      @game.step(input.controls)
      seconds_owed -= tick
    }
  }
}

live progress = @game.progress()

task save {
  run while @phase == :playing
  restart on @progress

  if @game.is_won() { saved.keep_win(@progress.seconds) } else { saved.keep_progress(@progress) }
}

// Every tab shows the same game. One that fell behind would save over the prizes won since.
task follow_other_tabs {
  run while saved.saves_by_other_tabs > 0
  restart on saved.saves_by_other_tabs

  pause()
  @game = Game.resume(@game.show, saved.progress)
}

// A key that's let go in another window is never reported, so leaving this one pauses the game and
// lets go of everything.
task pause_when_away {
  loop {
    await Window.wait_for(["blur", "visibilitychange"])
    pause()
    input.release_all()
  }
}
