import random
import ./flea { Controls, ticks_per_second }
import ./helpers { gong_at, in_show_1, shows_in_batch }
import ./mixtures { hushed, loud, middle }
import ./shows { Show, ShowNumber }

test "the coach names the pattern that's furthest out" {
  (sugar, cherry) = (in_show_1(:sugar).mixture, in_show_1(:cherry).mixture)
  expect advise_mixture(gong_at([0, 0, 0, 0]), sugar) == :feed(:halo)
  expect advise_mixture(gong_at([60, 40, 0, 0]), cherry) == :damp(:halo)
  expect advise_mixture(gong_at([35, 40, 0, 0]), cherry) == :feed(:seesaw)
  expect advise_mixture(gong_at([30, 50, 0, 0]), cherry) == :hold
}

test "the coach feeds a pattern that's under its band, and hushes one that's over" {
  (band, level, advice) = each(
    (middle, 39, Advice.feed(:clover)),
    (middle, 40, Advice.hold),
    (middle, 60, Advice.hold),
    (middle, 61, Advice.damp(:clover)),
    (loud, 69, Advice.feed(:clover)),
    (loud, 100, Advice.hold),
  )
  mixture = Mixture { bands: [hushed, hushed, band, hushed] }
  expect advise_mixture(gong_at([30, 30, level, 30]), mixture) == advice
}

test "a pattern moves well at its marks, and at most one other does" (pattern: Pattern) {
  for spot in purest_spots(pattern) {
    expect pattern.shape(spot).abs() > 0.65
    others = Pattern.all.filter(other => other != pattern and not other.is_motionless_at(spot))
    expect others == if pattern == :clover { [:seesaw] } else { [] }
  }
}

test "the quietest mixture that frees a prize of show 1 also throws her up to it" (prize: Prize) {
  gong = gong_at(Pattern.all.map(pattern => in_show_1(prize).mixture.band(pattern).low))
  expect throw_height(gong, liveliest_spot(gong)) > prize.height
}

test "the coach's words say which way to go" {
  (advice, headline, arrow) =
    each((Advice.feed(:star), "Feed Star", "▲"), (Advice.damp(:halo), "Hush Halo", "▼"))
  expect advice.headline() == headline and advice.detail().ends_with("tag shows {arrow}.")
}

fn obey(game: Game, prize: Prize) -> Controls { follow(advise(game, prize), game, prize) }

// Does what the advice says, using only what the page shows.
fn follow(advice: Advice, game: Game, prize: Prize) -> Controls {
  flea = game.flea
  is_high_enough = flea.height > prize.height or (flea.climb > 0.0 and was_thrown_to(game, prize))
  if advice is :grab(_, _) and is_high_enough {
    return Controls { steering: :toward(game.show.globe(prize).spot) }
  }

  marks = advice.marks(game.gong)
  mark = marks.min_by(spot => spot.distance_to(flea.spot)) else return Controls {}
  forecast = game.forecast()
  gain = match advice {
    :feed(pattern) => forecast.change(pattern)
    :damp(pattern) => -forecast.change(pattern)
    else => Pattern.all.sum(pattern => forecast.change(pattern))
  }

  is_ready = flea.spot.distance_to(mark) < 0.06 and flea.climb < 0.3 and gain >= 6
  Controls { steering: :toward(mark), holds_dive: is_ready or flea.is_diving() }
}

fn was_thrown_to(game: Game, prize: Prize) -> Bool {
  landing = game.last_landing else return false
  throw_height(landing.after, landing.spot) >= prize.height
}

// Returns the game once it's won, or after this many seconds.
fn played_by(
  player: fn(Game, Prize) -> Controls,
  number: ShowNumber,
  ticks_between_looks: Int,
  seconds_allowed: Int,
) -> Game {
  var game = Game(Show(number))
  for prize in Prize.all {
    while not game.has(prize) and game.seconds() < seconds_allowed {
      controls = player(game, prize)
      for _ in 0..ticks_between_looks { game.step(controls) }
    }
  }

  game
}

test "a slow player who obeys the coach wins every prize" {
  set_time_limit(2m)
  game = played_by(obey, each(1, 2, 42, 500, 999), each(15, 30, 45), 600)
  expect game.is_won() and game.prize_count() == 7 and game.seconds() < 600
}

test "every show can be won from silence" {
  set_time_limit(3m)
  for number in shows_in_batch(each(0..10)) { expect played_by(obey, number, 30, 600).is_won() }
}

test "when a freed prize is out of reach, the coach asks for more sound, and any will do" {
  var game = Game(Show(1))
  while game.stage(:sugar) != :bare { game.step(obey(game, :sugar)) }
  for _ in 0..120 * ticks_per_second { game.step(Controls {}) }
  expect advise(game, :sugar).headline() == "Louder!"

  // The cherries' mixture is Seesaw alone, which is no part of the sugar cube's.
  while game.stage(:cherry) != :bare { game.step(obey(game, :cherry)) }
  while not game.has(:sugar) {
    expect not in_show_1(:sugar).rings_with(game.gong) and game.seconds() < 300
    game.step(obey(game, :sugar))
  }
}

test "diving at random doesn't build a roar" {
  set_time_limit(2m)
  var dice = random.new(each(1, 2, 3)), game = Game(Show(1))
  while game.seconds() < 300 {
    target = Spot.polar(dice.float().sqrt(), dice.float() * tau)
    controls = Controls { steering: :toward(target), holds_dive: dice.below(2) == 0 }
    for _ in 0..ticks_per_second / 2 { game.step(controls) }
  }

  expect game.stage(:crown) == :in_glass(0)
}

// The player of the recorded games, who goes for any freed prize from the liveliest spot.
fn play_as_recorded(game: Game, prize: Prize) -> Controls {
  if game.stage(prize) != :bare { return obey(game, prize) }
  spot = liveliest_spot(game.gong)
  is_too_quiet = throw_height(game.gong, spot) < prize.height
  follow(if is_too_quiet { :get_louder } else { :grab(prize, spot) }, game, prize)
}

fn ending_of(number: ShowNumber) -> Text {
  game = played_by(play_as_recorded, number, 30, 600)
  strengths = Pattern.all.map(pattern => game.gong.strength(pattern).to_fixed(6)).join(" ")
  "{game.seconds()} s, {game.landings} landings, height {game.flea.height.to_fixed(6)}, {strengths}"
}

// These were recorded before there was a Take back.
test "a game in which nothing is taken back plays as it always has" {
  expect ending_of(1) == "136 s, 88 landings, height 1.106607, 0.640244 0.856617 0.753031 0.688617"
  expect ending_of(42) == "114 s, 72 landings, height 1.113410, 0.474782 0.549099 0.640366 0.821981"
  expect ending_of(999)
    == "122 s, 78 landings, height 1.073545, 0.553374 0.856461 0.385785 0.876074"
}
