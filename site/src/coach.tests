import random
import ./flea { Controls, ticks_per_second }
import ./helpers { gong_at, in_show_1, shows_in_batch }
import ./mixtures { hushed, loud, middle }
import ./player_helpers { obey, played_by }
import ./shows { Show }

test "the coach names the pattern that's furthest out" {
  (sugar, cherry) = (in_show_1(:sugar).mixture, in_show_1(:cherry).mixture)
  expect advise_mixture(gong_at([0, 0, 0, 0]), sugar) == :feed(:halo)
  expect advise_mixture(gong_at([60, 40, 0, 0]), cherry) == :damp(:halo)
  expect advise_mixture(gong_at([35, 40, 0, 0]), cherry) == :feed(:seesaw)
  expect advise_mixture(gong_at([30, 50, 0, 0]), cherry) == :hold
}

test "the coach feeds a pattern that's under its band, and hushes one that's over" {
  (band, level, advice) = each(
    (middle, 39, Advice.feed(:clover)),
    (middle, 40, Advice.hold),
    (middle, 60, Advice.hold),
    (middle, 61, Advice.damp(:clover)),
    (loud, 69, Advice.feed(:clover)),
    (loud, 100, Advice.hold),
  )
  mixture = Mixture { bands: [hushed, hushed, band, hushed] }
  expect advise_mixture(gong_at([30, 30, level, 30]), mixture) == advice
}

test "a pattern moves well at its marks, and at most one other does" (pattern: Pattern) {
  for spot in purest_spots(pattern) {
    expect pattern.shape(spot).abs() > 0.65
    others = Pattern.all.filter(other => other != pattern and not other.is_motionless_at(spot))
    expect others == if pattern == :clover { [:seesaw] } else { [] }
  }
}

test "the quietest mixture that frees a prize of show 1 also throws her up to it" (prize: Prize) {
  gong = gong_at(Pattern.all.map(pattern => in_show_1(prize).mixture.band(pattern).low))
  expect throw_height(gong, liveliest_spot(gong)) > prize.height
}

test "the coach's words say which way to go" {
  (advice, headline, arrow) =
    each((Advice.feed(:star), "Feed Star", "▲"), (Advice.damp(:halo), "Hush Halo", "▼"))
  expect advice.headline() == headline and advice.detail().ends_with("tag shows {arrow}.")
}

test "a slow player who obeys the coach wins every prize" {
  set_time_limit(2m)
  game = played_by(obey, each(1, 2, 42, 500, 999), each(15, 30, 45), 600)
  expect game.is_won() and game.prize_count() == 7 and game.seconds() < 600
}

test "every show can be won from silence" {
  set_time_limit(3m)
  for number in shows_in_batch(each(0..10)) { expect played_by(obey, number, 30, 600).is_won() }
}

test "when a freed prize is out of reach, the coach asks for more sound, and any will do" {
  var game = Game(Show(1))
  while game.state_of(:sugar) != :bare { game.step(obey(game, :sugar)) }
  for _ in 0..120 * ticks_per_second { game.step(Controls {}) }
  expect advise(game, :sugar).headline() == "Louder!"

  // The cherries' mixture is Seesaw alone, which is no part of the sugar cube's.
  while game.state_of(:cherry) != :bare { game.step(obey(game, :cherry)) }
  while not game.has(:sugar) {
    expect not in_show_1(:sugar).rings_with(game.gong) and game.seconds() < 300
    game.step(obey(game, :sugar))
  }
}

test "diving at random doesn't build a roar" {
  set_time_limit(2m)
  var dice = random.new(each(1, 2, 3)), game = Game(Show(1))
  while game.seconds() < 300 {
    target = Spot.polar(dice.float().sqrt(), dice.float() * tau)
    controls = Controls { steering: :toward(target), holds_dive: dice.below(2) == 0 }
    for _ in 0..ticks_per_second / 2 { game.step(controls) }
  }

  expect game.state_of(:crown) == :in_glass(0)
}
