import ./helpers { AnyGong, AnySpot, gong_at }

const dive = Controls { holds_dive: true }

fn fly_for(edit flea: Flea, ticks: Int, controls: Controls) {
  for _ in 0..ticks { flea.fly(controls) }
}

// Drops her on the center of a silent gong, and returns Halo's level afterward.
fn level_after_landing(take flea: Flea, controls: Controls) -> Int {
  var gong = Gong {}
  while not flea.has_reached(gong) { flea.fly(controls) }
  flea.bounce(edit gong)
  gong.level(:halo)
}

fn peak_of_throw(take gong: Gong, spot: Spot) -> F64 {
  var flea = Flea { spot }
  flea.bounce(edit gong)
  while flea.climb > 0.0 { flea.fly(Controls {}) }
  flea.height
}

test "a longer dive lands harder, up to a limit" {
  expect level_after_landing(Flea { height: 1.0 }, Controls {}) == 1
  expect level_after_landing(Flea { height: 0.25 }, dive) == 13
  expect level_after_landing(Flea { height: 0.6 }, dive) == 27
  expect level_after_landing(Flea { height: 1.2 }, dive) == 27
}

test "a dive that's let go lands lightly" {
  var flea = Flea { height: 1.0 }
  fly_for(edit flea, 30, dive)
  expect level_after_landing(flea, Controls {}) == 1
}

test "she's thrown as high as the metal under her vibrates" {
  expect peak_of_throw(Gong {}, Spot {}).is_near(0.26, 0.01)
  expect peak_of_throw(gong_at([80]), Spot {}).is_near(0.74, 0.01)
  expect peak_of_throw(gong_at([0, 100, 100, 100]), Spot {}).is_near(0.26, 0.01)
  expect peak_of_throw(gong_at([100, 100, 100, 100]), Spot { x: 0.8, y: 0.45 }).is_near(1.2, 0.01)
}

test "any landing throws her by the swing that it leaves at that spot" (
  start: AnyGong,
  at: AnySpot,
) {
  var gong = start.gong(), flea = Flea { spot: at.spot() }
  flea.bounce(edit gong)
  while flea.climb > 0.0 { flea.fly(Controls {}) }
  expect flea.height.is_near(min(0.26 + 0.6 * gong.swing_at(at.spot()), 1.2), 0.01)
}

test "she settles over the spot that she's steered to" {
  var flea = Flea {}
  target = Spot { x: -0.5, y: 0.3 }
  fly_for(edit flea, 120, Controls { steering: :toward(target) })
  expect flea.spot.distance_to(target) < 0.005
}

test "she can't be steered off the gong" (x: i8, y: i8) {
  far = Spot { x: F64(x), y: F64(y) }
  var flea = Flea {}
  fly_for(edit flea, 300, Controls { steering: each(:toward(far), :along(far)) })
  expect flea.spot.length() < 0.95
}

test "a dive goes straight down" {
  var flea = Flea { height: 1.0, drift: Spot { x: 1.0 } }
  fly_for(edit flea, 20, Controls { steering: :along(Spot { y: 1.0 }), holds_dive: true })
  expect flea.spot == Spot {}
}

test "a key that's kept down dives again from the top, and a new press dives at once" {
  var gong = Gong {}, kept = Flea {}
  kept.bounce(edit gong)
  var pressed = copy kept

  while not kept.is_diving() { kept.fly(dive) }
  expect kept.height > 0.22

  pressed.fly(Controls {})
  pressed.fly(dive)
  expect pressed.is_diving()
}
