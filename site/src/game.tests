import ./helpers { AnyGong, AnySpot, in_show_1 }

// A stretch of play with the controls held one way.
data Stretch { target: AnySpot, holds_dive: Bool, ticks: u8 }

fn played(stretches: [Stretch]) -> Game {
  var game = Game(Show(1))
  for stretch in stretches {
    controls = Controls { steering: :toward(stretch.target.spot()), holds_dive: stretch.holds_dive }
    for _ in 0..stretch.ticks { game.step(controls) }
  }

  game
}

test "the forecast is just what a dive then does" (stretches: List<Stretch>) {
  var game = played(stretches)
  while game.flea.motion == :rebounding { game.step(Controls {}) }

  (forecast, landings) = (game.forecast(), game.landings)
  while game.landings == landings { game.step(Controls { holds_dive: true }) }
  expect game.last_landing == forecast
}

test "the forecast holds in the middle of a dive, and for a new press as she rebounds" {
  var game = Game(Show(1))
  while game.landings < 3 {
    var pressed = copy game
    if pressed.flea.motion == :rebounding { pressed.flea.motion = :flying }
    while pressed.landings == game.landings { pressed.step(Controls { holds_dive: true }) }
    expect pressed.last_landing == game.forecast()
    game.step(Controls { holds_dive: true })
  }
}

test "the gong rings for just as long as the clock runs" (start: AnyGong, seen: AnySpot) {
  var game = Game { show: Show(1), gong: start.gong(), flea: Flea { height: 1.2 } }
  var alone = start.gong()
  while game.seconds() < 2 { game.step(Controls {}) }
  alone.ring(2.0)
  expect game.gong.height_at(seen.spot()).is_near(alone.height_at(seen.spot()), 1e-9)
}

test "she never falls through the gong or flies out of sight" (stretches: List<Stretch>) {
  game = played(stretches)
  expect game.gong.height_at(game.flea.spot) - 0.01 <= game.flea.height <= 1.2
}

test "diving on the center never wakes the patterns whose lines cross there" {
  var game = Game(Show(1))
  for _ in 0..20 * ticks_per_second { game.step(Controls { holds_dive: true }) }
  expect game.landings > 20 and game.gong.strength(:halo) > 0.0
  expect game.gong.strength(each(:seesaw, :clover, :star)) == 0.0
}

test "a flea who's left alone breaks no glass" {
  var game = Game(Show(1))
  for _ in 0..180 * ticks_per_second { game.step(Controls {}) }
  expect game.seconds() == 180
  expect Prize.all.all(prize => game.stage(prize) == :in_glass(0))
}

test "a prize that's touched for many ticks counts once" {
  var game = Game {
    show: Show(1),
    flea: Flea { spot: in_show_1(:key).spot, height: 0.8 },
    stages: [Stage.bare; 7],
  }

  game.step(Controls {})
  expect game.prize_count() == 0
  for _ in 0..3 * ticks_per_second { game.step(Controls {}) }
  expect game.has(:key) and game.prize_count() == 1
}

test "the clock stops when the game is won" {
  var game = Game { show: Show(1), stages: [Stage.collected; 7], ticks: 600 }
  for _ in 0..600 { game.step(Controls {}) }
  expect game.is_won() and game.seconds() == 5 and game.landings > 0
}
