// A simulated player, who plays whole games by the coach's advice.
import ./coach { Advice, advise }
import ./flea { Controls, throw_height }
import ./game { Game }
import ./patterns { Pattern }
import ./prizes { Prize }
import ./shows { Show, ShowNumber }

pub fn obey(game: Game, prize: Prize) -> Controls { follow(advise(game, prize), game, prize) }

// Does what the advice says, using only what the page shows.
pub fn follow(advice: Advice, game: Game, prize: Prize) -> Controls {
  flea = game.flea
  is_high_enough = flea.height > prize.height or (flea.climb > 0.0 and was_thrown_to(game, prize))
  if advice is :grab(_, _) and is_high_enough {
    return Controls { steering: :toward(game.show.globe(prize).spot) }
  }

  marks = advice.marks()
  mark = marks.min_by(spot => spot.distance_to(flea.spot)) else return Controls {}
  forecast = game.forecast()
  gain = match advice {
    :feed(pattern) => forecast.change(pattern)
    :damp(pattern) => -forecast.change(pattern)
    else => Pattern.all.sum(pattern => forecast.change(pattern))
  }

  is_ready = flea.spot.distance_to(mark) < 0.06 and flea.climb < 0.3 and gain >= 6
  Controls { steering: :toward(mark), holds_dive: is_ready or flea.is_diving() }
}

fn was_thrown_to(game: Game, prize: Prize) -> Bool {
  landing = game.last_landing else return false
  throw_height(landing.after, landing.spot) >= prize.height
}

// Returns the game once it's won, or after this many seconds.
pub fn played_by(
  player: fn(Game, Prize) -> Controls,
  number: ShowNumber,
  ticks_between_looks: Int,
  seconds_allowed: Int,
) -> Game {
  var game = Game(Show(number))
  for prize in Prize.all {
    while not game.has(prize) and game.seconds() < seconds_allowed {
      controls = player(game, prize)
      for _ in 0..ticks_between_looks { game.step(controls) }
    }
  }

  game
}
