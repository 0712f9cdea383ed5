import ./helpers { AnyGong, AnySpot, gong_at, in_show_1, levels_of }

// A stretch of play with the controls held one way.
data Stretch { target: AnySpot, holds_dive: Bool, ticks: u8 }

fn Stretch.controls(self) -> Controls {
  Controls { steering: :toward(@target.spot()), holds_dive: @holds_dive }
}

fn played(stretches: [Stretch]) -> Game {
  var game = Game(Show(1))
  for stretch in stretches {
    for _ in 0..stretch.ticks { game.step(stretch.controls()) }
  }

  game
}

// A game in which every prize is out of its glass.
pub fn with_prizes_free(show: Show, gong: Gong, flea: Flea = Flea {}) -> Game {
  Game { show, gong, flea, prize_states: [PrizeState.bare; 7] }
}

test "the forecast is just what a dive then does" (stretches: List<Stretch>) {
  var game = played(stretches)
  while game.flea.motion == :rebounding { game.step(Controls {}) }

  (forecast, landings) = (game.forecast(), game.landings)
  while game.landings == landings { game.step(Controls { holds_dive: true }) }
  expect game.last_landing == forecast
}

test "the forecast holds in the middle of a dive, and for a new press as she rebounds" {
  var game = Game(Show(1))
  while game.landings < 3 {
    var pressed = copy game
    if pressed.flea.motion == :rebounding { pressed.flea.motion = :flying }
    while pressed.landings == game.landings { pressed.step(Controls { holds_dive: true }) }
    expect pressed.last_landing == game.forecast()
    game.step(Controls { holds_dive: true })
  }
}

test "the gong rings for just as long as the clock runs" (start: AnyGong, seen: AnySpot) {
  var game = Game { show: Show(1), gong: start.gong(), flea: Flea { height: 1.2 } }
  var alone = start.gong()
  while game.seconds() < 2 { game.step(Controls {}) }
  alone.ring(2.0)
  expect game.gong.height_at(seen.spot()).is_near(alone.height_at(seen.spot()), 1e-9)
}

test "she never falls through the gong or flies out of sight" (stretches: List<Stretch>) {
  game = played(stretches)
  expect game.gong.height_at(game.flea.spot) - 0.01 <= game.flea.height <= 1.2
}

test "diving on the center never wakes the patterns whose lines cross there" {
  var game = Game(Show(1))
  for _ in 0..20 * ticks_per_second { game.step(Controls { holds_dive: true }) }
  expect game.landings > 20 and game.gong.strength(:halo) > 0.0
  expect game.gong.strength(each(:seesaw, :clover, :star)) == 0.0
}

test "a flea who's left alone breaks no glass" {
  var game = Game(Show(1))
  for _ in 0..180 * ticks_per_second { game.step(Controls {}) }
  expect game.seconds() == 180
  expect Prize.all.all(prize => game.state_of(prize) == :in_glass(0))
}

test "a prize that's touched for many ticks counts once" {
  var game = Game {
    show: Show(1),
    flea: Flea { spot: in_show_1(:key).spot, height: 0.8 },
    prize_states: [PrizeState.bare; 7],
  }

  game.step(Controls {})
  expect game.prize_count() == 0
  for _ in 0..3 * ticks_per_second { game.step(Controls {}) }
  expect game.has(:key) and game.prize_count() == 1
}

test "the clock stops when the game is won" {
  var game = Game { show: Show(1), prize_states: [PrizeState.collected; 7], ticks: 600 }
  for _ in 0..600 { game.step(Controls {}) }
  expect game.is_won() and game.seconds() == 5 and game.landings > 0
}

// Taking back

fn dive(edit game: Game) {
  landings = game.landings
  while game.landings == landings { game.step(Controls { holds_dive: true }) }
}

fn drift(edit game: Game, ticks: Int, toward: Spot = Spot {}) {
  for _ in 0..ticks { game.step(Controls { steering: :toward(toward) }) }
}

type Turn = play(Stretch) | take_back

// The model keeps the whole game, and knows a dive by what it does.
test "taking back agrees with a plain model" (start: AnyGong, turns: List<Turn>) {
  var game = Game { show: Show(1), gong: start.gong() }
  var kept: Game? = none
  for turn in turns {
    match turn {
      :play(stretch) => {
        for _ in 0..stretch.ticks {
          before = copy game
          game.step(stretch.controls())
          landed_dive = game.landings > before.landings and game.last_landing?.was_dive == true
          if not before.flea.is_diving() and (game.flea.is_diving() or landed_dive) {
            kept = before
          }
        }
      }
      :take_back => {
        before = copy game
        game.take_back()
        wanted = kept.take() else before
        expect game.gong == wanted.gong and game.flea == wanted.flea and game.ticks == before.ticks
        for prize in Prize.all {
          expect game.state_of(prize)
            == if before.has(prize) { :collected } else { wanted.state_of(prize) }
        }
      }
    }

    expect game.can_take_back() == (kept is not none)
  }
}

test "a dive that hushed Halo is taken back ten seconds later, and lands the same way again" {
  var game = Game { show: Show(1), gong: gong_at([35, 20, 0, 0], phase: 4.2) }
  dive(edit game)
  first = copy game.last_landing
  expect levels_of(game.gong)[0] < 30
  drift(edit game, 10 * ticks_per_second, toward: Spot { y: 1.0 })
  expect game.flea.spot.y > 0.9 and levels_of(game.gong)[1] == 16

  game.take_back()
  expect game.flea == Flea {} and game.gong == gong_at([35, 20, 0, 0], phase: 4.2)
  expect game.seconds() == 10 and game.last_landing is none
  dive(edit game)
  expect game.last_landing == first
}

test "a dive that's let go early counts, however long ago, and her own bounces don't" {
  var game = Game(Show(1))
  drift(edit game, 500, toward: Spot { x: 0.5 })
  expect game.landings > 0 and not game.can_take_back()

  before = copy game
  game.step(Controls { holds_dive: true })
  drift(edit game, 300 * ticks_per_second)
  game.take_back()
  expect game.flea == before.flea and game.gong == before.gong and not game.can_take_back()
}

test "a dive that lands in its first tick counts" {
  var game = Game { show: Show(1), flea: Flea { height: 0.01 } }
  game.step(Controls { holds_dive: true })
  expect game.landings == 1
  game.take_back()
  expect game.flea == Flea { height: 0.01 } and game.gong == Gong {}
}

test "when the key stays down, it's the dive from the top of the last bounce that's taken back" {
  var game = Game(Show(1))
  for _ in 0..2 { dive(edit game) }
  second = copy game.last_landing
  game.take_back()
  expect levels_of(game.gong) == [14, 0, 0, 0] and -0.02 < game.flea.climb <= 0.0
  dive(edit game)
  expect game.last_landing == second
}

fn ticks_to_free_sugar(edit game: Game) -> Int {
  start = game.ticks
  while game.state_of(:sugar) != :bare { game.step(Controls {}) }
  game.ticks - start
}

test "glass that has shattered since is whole, and takes its full time to shatter again" {
  var game = Game {
    show: Show(1),
    gong: gong_at([35, 0, 0, 0], phase: 1.3),
    flea: Flea { height: 0.29 },
  }

  for _ in 0..2 {
    dive(edit game)

    // The tick of the landing was the first of the 90.
    expect levels_of(game.gong) == [50, 0, 0, 0] and ticks_to_free_sugar(edit game) == 89
    game.take_back()
    expect levels_of(game.gong) == [35, 0, 0, 0] and game.state_of(:sugar) == :in_glass(0)
  }
}

test "glass that was ringing as the dive began rings on, and a prize that was free stays free" {
  var game = Game { show: Show(1), gong: gong_at([90, 0, 0, 0]) }
  drift(edit game, 60)
  dive(edit game)
  _ = ticks_to_free_sugar(edit game)
  game.take_back()
  expect ticks_to_free_sugar(edit game) == 30
  dive(edit game)
  game.take_back()
  expect game.state_of(:sugar) == :bare
}

test "a prize that was collected since the dive stays collected, and so a win stands" {
  var prize_states = [PrizeState.collected; 7]
  prize_states[Int(Prize.sugar)] = each(PrizeState.bare, PrizeState.in_glass(0))
  var game = Game { show: Show(1), gong: gong_at([70, 0, 0, 0], phase: 1.3), prize_states }
  dive(edit game)
  drift(edit game, 100)
  drift(edit game, 600, toward: in_show_1(:sugar).spot)
  expect game.is_won()

  progress = game.progress()
  game.take_back()
  expect levels_of(game.gong) == [70, 0, 0, 0] and game.flea == Flea {}
  drift(edit game, 600)
  expect game.is_won() and game.progress() == progress
}
