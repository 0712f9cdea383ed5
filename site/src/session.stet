// The game that's on the stage, and whether it's being played.
import ./address
import ./flea { Controls }
import ./game { Game, Progress }
import ./goal
import ./input
import ./saved
import ./shows { Show, ShowNumber }
import ./speaker

pub type Phase = welcome(had_bad_address: Bool) | playing | paused

pub var phase = Phase.welcome(had_bad_address: address.names_bad_show())
pub var game = saved_game(address.show_named() else saved.last_played)

pub live show_number: ShowNumber = @game.show.number

pub fn play() {
  speaker.wake()
  input.release_all()
  @phase = :playing
}

pub fn pause() {
  if @phase == :playing { @phase = :paused }
}

// A key that's let go in another window is never reported, so leaving this one pauses the game and
// lets go of everything.
task pause_when_away {
  loop {
    await Window.wait_for(["blur", "visibilitychange"])
    pause()
    input.release_all()
  }
}

pub fn step(controls: Controls) { @game.step(controls) }

pub live can_take_back = @phase == :playing and @game.can_take_back()

pub fn take_back() {
  if not @can_take_back { return }
  @game.take_back()
  input.wait_for_fresh_dive()
}

// Opens another show, as a reload would.
pub fn open(number: ShowNumber) {
  if number == @show_number { return }
  saved.catch_up(number)
  swap_game(saved_game(number), keeps_choice: false)
  @phase = :welcome(had_bad_address: false)
}

pub fn start_over() {
  swap_game(Game(@game.show), keeps_choice: false)
  play()
}

// Carries on from what another tab has saved. The player here didn't ask for that, so their choice
// of prize stands, and so does a welcome.
pub fn take_up_save() {
  swap_game(saved_game(@show_number), keeps_choice: true)
  pause()
}

fn swap_game(take next: Game, keeps_choice: Bool) {
  @game = next
  if not keeps_choice { goal.forget_choice() }
}

fn saved_game(number: ShowNumber) -> Game {
  Game.resume(Show(number), saved.of(number)?.progress else Progress {})
}
