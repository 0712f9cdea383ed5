// Doing as the coach says when it says "Grab".
import ./coach { advise }
import ./flea { Controls, Flea, Steering }
import ./game { Game, with_prizes_free }
import ./gong { Gong }
import ./helpers { gong_at }
import ./prizes { Prize }
import ./shows { Show }
import ./spot { Spot }

// Holds each arrow until she's nearly level with the ring.
fn arrows_toward(ring: Spot, flea: Flea) -> Steering {
  gap = ring - flea.spot
  :along(Spot { x: arrow(gap.x), y: arrow(gap.y) })
}

fn arrow(gap: F64) -> F64 {
  if gap.abs() < 0.04 { 0.0 } else if gap > 0.0 { 1.0 } else { -1.0 }
}

// Bounces on a spot, and says whether she takes the prize before her next landing.
fn is_taken_from(spot: Spot, show: Show, gong: Gong, prize: Prize) -> Bool {
  var game = with_prizes_free(show, gong, flea: Flea { spot, height: gong.height_at(spot) })
  while game.landings == 0 { game.step(Controls {}) }
  while game.landings == 1 and not game.has(prize) {
    game.step(Controls { steering: arrows_toward(show.globe(prize).spot, game.flea) })
  }

  game.has(prize)
}

test "a bounce on the cross gets her to the prize by keys" {
  (number, prize, levels) = each(
    (96, Prize.sugar, [0, 43, 0, 0]),
    (96, Prize.sugar, [0, 37, 0, 0]),
    (998, Prize.sugar, [0, 43, 0, 0]),
    (47, Prize.cherry, [0, 0, 0, 50]),
    (1, Prize.key, [50, 0, 0, 50]),
    (1, Prize.sugar, [43, 0, 0, 0]),
  )
  (show, gong) = (Show(number), gong_at(levels, phase: each(0.0, 1.6, 3.1, 4.7)))
  advice = advise(with_prizes_free(show, gong), prize)
  expect advice.headline() == "Grab the {prize.title.lower_ascii()}"
  expect not advice.marks(gong).is_empty()
  for cross in advice.marks(gong) { expect is_taken_from(cross, show, gong, prize) }
}

test "with Seesaw at 30, the coach asks for more before show 96's sugar cube" {
  expect advise(with_prizes_free(Show(96), gong_at([0, 30])), :sugar).headline() == "Louder!"
}

test "with Halo alone, the cross for show 1's sugar cube is at the center" {
  gong = gong_at([each(35, 43, 70, 100)])
  advice = advise(with_prizes_free(Show(1), gong), :sugar)
  expect advice.headline() == "Grab the sugar cube" and advice.marks(gong) == [Spot {}]
}
