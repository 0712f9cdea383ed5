// Doing as the coach says when it says "Grab".
import test_tabs { becomes_true, css, wait }
import ./camera
import ./coach { advise }
import ./flea { Controls, Flea, Steering, throw_height, ticks_per_second }
import ./game { Game, with_prizes_free }
import ./gong { Gong }
import ./helpers { AnyGong, AnySpot, gong_at, shows_in_batch }
import ./page_helpers { advice, is_rising, levels, place_of, shatter_glass, start_game }
import ./prizes { Prize }
import ./shows { Show, ShowNumber }
import ./spot { Spot }

// How someone steers for the ring, and how long after the bounce they begin.
data Player { uses_keys: Bool = true, ticks_late: Int = 0 }

// By keys, each arrow is held until she's nearly level with the ring.
fn Player.steering(self, flea: Flea, ring: Spot) -> Steering {
  gap = ring - flea.spot
  if @uses_keys { :along(Spot { x: arrow(gap.x), y: arrow(gap.y) }) } else { :toward(ring) }
}

fn arrow(gap: F64) -> F64 {
  if gap.abs() < 0.04 { 0.0 } else if gap > 0.0 { 1.0 } else { -1.0 }
}

// Bounces on a spot, and says whether she takes the prize before her next landing.
fn Player.takes_from(self, spot: Spot, show: Show, gong: Gong, prize: Prize) -> Bool {
  var game = with_prizes_free(show, gong, flea: Flea { spot, height: gong.height_at(spot) })
  while game.landings == 0 { game.step(Controls {}) }
  for _ in 0..@ticks_late { game.step(Controls {}) }
  while game.landings == 1 and not game.has(prize) {
    game.step(Controls { steering: @steering(game.flea, show.globe(prize).spot) })
  }

  game.has(prize)
}

test "a bounce on the cross gets her to the prize by keys" {
  (number, prize, levels) = each(
    (96, Prize.sugar, [0, 43, 0, 0]),
    (96, Prize.sugar, [0, 37, 0, 0]),
    (998, Prize.sugar, [0, 43, 0, 0]),
    (47, Prize.cherry, [0, 0, 0, 50]),
    (1, Prize.key, [50, 0, 0, 50]),
    (1, Prize.sugar, [43, 0, 0, 0]),
  )
  (show, gong) = (Show(number), gong_at(levels, phase: each(0.0, 1.6, 3.1, 4.7)))
  advice = advise(with_prizes_free(show, gong), prize)
  expect advice.headline() == "Grab the {prize.title.lower_ascii()}"
  expect not advice.marks().is_empty()
  for cross in advice.marks() { expect Player {}.takes_from(cross, show, gong, prize) }
}

test "as Seesaw fades, Grab by show 96's sugar cube turns to Louder on the other side" {
  (level, headline, across) = each((40, "Grab the sugar cube", 112.8), (30, "Louder!", 887.2))
  gong = gong_at([0, level])
  advice = advise(with_prizes_free(Show(96), gong), :sugar)
  [cross] = advice.marks() else panic("there's one cross")
  expect advice.headline() == headline and camera.project(cross).x.is_near(across, 0.01)
}

test "with Halo alone, the cross for show 1's sugar cube is at the center" {
  gong = gong_at([each(35, 43, 70, 100)])
  advice = advise(with_prizes_free(Show(1), gong), :sugar)
  expect advice.headline() == "Grab the sugar cube" and advice.marks() == [Spot {}]
}

// Lets the gong fade, and tries each cross until the coach stops saying "Grab". The player is a
// quarter of a second late, and lands beside the cross by `miss`.
fn expect_grab_to_work(show: Show, take gong: Gong, prize: Prize, miss: Spot) {
  loop {
    advice = advise(with_prizes_free(show, gong), prize)
    if advice is :get_louder(_) { return }
    expect not advice.marks().is_empty()
    for cross in advice.marks() {
      for uses_keys in [true, false] {
        player = Player { uses_keys, ticks_late: ticks_per_second / 4 }
        expect player.takes_from(cross + miss, show, gong, prize)
      }
    }

    gong.ring(1.0)
  }
}

test "whenever the coach says Grab, a bounce on the cross reaches the prize, by keys or pointer" (
  number: ShowNumber,
  start: AnyGong,
  miss: AnySpot,
) {
  set_time_limit(2m)
  for prize in Prize.all {
    expect_grab_to_work(Show(number), start.gong(), prize, miss.spot() * 0.03)
  }
}

test "in every show, Grab works as each prize's own mixture fades" {
  set_time_limit(3m)
  for number in shows_in_batch(each(0..10)) {
    show = Show(number)
    for prize in Prize.all {
      levels = show.globe(prize).mixture.bands.map(band => band.low)
      miss = Spot.polar(0.03, F64(number))
      expect_grab_to_work(show, gong_at(levels, phase: F64(number)), prize, miss)
    }
  }
}

fn is_easy_from(spot: Spot, show: Show, gong: Gong, prize: Prize) -> Bool {
  throw_height(gong, spot) >= prize.height + 0.05
    and Player { ticks_late: ticks_per_second }.takes_from(spot, show, gong, prize)
}

test "the coach doesn't say Louder when a bounce would easily do" (
  number: ShowNumber,
  start: AnyGong,
  at: AnySpot,
) {
  (show, gong, spot) = (Show(number), start.gong(), at.spot() * 0.88)
  for prize in Prize.all {
    if is_easy_from(spot, show, gong, prize) {
      expect advise(with_prizes_free(show, gong), prize) is not :get_louder(_)
    }
  }
}

// A cross that moved while she was on her way to it would cost her a bounce.
test "fading doesn't move a cross that would still easily do" (number: ShowNumber, start: AnyGong) {
  // On their own, Halo and Star make two of the spots equally lively.
  (show, gong) = (Show(number), each(start.gong(), gong_at([80, 0, 0, 80])))
  for prize in Prize.all {
    advice = advise(with_prizes_free(show, gong), prize)
    :grab(_, cross) = advice else continue
    var faded = copy gong
    for _ in 0..10 {
      faded.ring(1.0)
      if not is_easy_from(cross, show, faded, prize) { break }
      expect advise(with_prizes_free(show, faded), prize) == advice
    }
  }
}

test "on the page, a bounce on the cross and the arrows take her to show 96's sugar cube"
    with test_tabs {
  set_time_limit(2m)
  tab = start_game("/?show=96")
  shatter_glass(tab)

  // She waits on Seesaw's line, which leaves it to fade.
  tab.point_at(css("#scene"), 500.0, 610.0)
  while levels(tab)[1] > 43 { wait(100ms) }
  expect advice(tab) == "Grab the sugar cube"
  cross = place_of(tab, ".mark")
  tab.point_at(css("#scene"), cross.x, cross.y)
  wait(1s)
  expect becomes_true(5s, () => not is_rising(tab))
  expect becomes_true(5s, () => is_rising(tab))

  // The cube's ring is at 178.8, 564.2.
  while tab.texts(css("#count")) == ["0 of 7 prizes"] {
    shadow = place_of(tab, "#shadow")
    keys = [
      ("left", shadow.x > 205.0),
      ("right", shadow.x < 153.0),
      ("up", shadow.y > 580.0),
    ].filter(((_, is_needed)) => is_needed)
    for (key, _) in keys { tab.key_down(key) }
    was_falling = not is_rising(tab)
    wait(100ms)
    for (key, _) in keys { tab.key_up(key) }
    expect not (was_falling and is_rising(tab))
  }
}
