// The game that's being played, and the loop that runs it.
import router
import storage
import ./coach { Advice, advise }
import ./flea { tick }
import ./game { Game, Progress }
import ./input
import ./mixtures { Mixture }
import ./prizes { Prize }
import ./saved
import ./shows { Show, ShowNumber, last_show, parse_number }
import ./speaker

// After a stall, the game skips no further ahead than this many seconds.
const longest_frame = 0.1

pub type Phase = welcome | playing | paused

pub var phase = Phase.welcome
pub var game = saved_game(show_in_address() else saved.last_played)
var chosen = Prize.sugar

// Whether the page was opened with an address that names a show that there isn't.
pub var had_bad_address = router.query("show") is not none and show_in_address() is none

pub live show_number: ShowNumber = @game.show.number

// The prize that the player is going for. Once the chosen one is won, it's the easiest that's
// left.
pub live goal: Prize? = if @game.has(@chosen) {
  Prize.all.first_where(prize => not @game.has(prize))
} else {
  @chosen
}

// Once its glass is broken, a prize needs height and no particular mixture.
pub live wanted_mixture: Mixture? = if @goal is some(prize) and @game.stage(prize) is :in_glass(_) {
  @game.show.globe(prize).mixture
} else {
  none
}

pub live advice: Advice = if @goal is some(prize) { advise(@game, prize) } else { :play_on }

fn show_in_address() -> ShowNumber? { parse_number(try router.query("show")) }

fn saved_game(number: ShowNumber) -> Game {
  Game.resume(Show(number), saved.of(number)?.progress else Progress {})
}

// Opens another show, as a reload would.
pub fn open(number: ShowNumber) {
  if number == @show_number { return }
  saved.catch_up(number)
  @game = saved_game(number)
  @chosen = :sugar
  @phase = :welcome
  @had_bad_address = false
}

task name_show_in_address {
  restart on @show_number, router.query("show")

  router.replace("?show={@show_number}")
}

pub fn choose(prize: Prize) { @chosen = prize }

pub fn play() {
  speaker.wake()
  input.release_all()
  @phase = :playing
}

pub fn start_over() {
  @game = Game(@game.show)
  @chosen = :sugar
  play()
}

pub fn pause() {
  if @phase == :playing { @phase = :paused }
}

pub live can_take_back = @phase == :playing and @game.can_take_back()

pub fn take_back() {
  if not @can_take_back { return }
  @game.take_back()
  input.wait_for_fresh_dive()
}

task run_game {
  run while @phase == :playing

  var last_frame = await Window.next_frame(), seconds_owed = 0.0
  loop {
    now = await Window.next_frame()
    seconds_owed += min((now - last_frame) / 1000.0, longest_frame)
    last_frame = now
    while seconds_owed >= tick / 2.0 {
      @game.step(input.controls)
      seconds_owed -= tick
    }
  }
}

live progress = @game.progress()

task save {
  run while @phase == :playing
  restart on @progress

  // A tab that was frozen may not have heard of another's save.
  if saved.is_behind(@show_number) { take_up_save(@show_number) } else { saved.keep(@game) }
}

live other_tabs = storage.watch(saved.key_prefix, on.outside_change: follow_other_tabs())

fn follow_other_tabs() {
  for number in 1..=last_show {
    if saved.is_behind(number) { take_up_save(number) }
  }
}

// Tabs on the same show have the same game. One that fell behind would save over the prizes won
// since.
fn take_up_save(number: ShowNumber) {
  saved.catch_up(number)
  if number == @show_number {
    pause()
    @game = saved_game(number)
  }
}

// A key that's let go in another window is never reported, so leaving this one pauses the game and
// lets go of everything.
task pause_when_away {
  loop {
    await Window.wait_for(["blur", "visibilitychange"])
    pause()
    input.release_all()
  }
}
