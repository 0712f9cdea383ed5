import math { pi, tau }
import ./helpers { AnyGong, AnySpot, gong_at }
import ./gong { Wave }
import ./outlines { on_metal }
import ./patterns { Pattern }

// The sizes here are those of the drawings with their outlines: a row is 60 wide for each tag and
// runs from 1.5 above its place to 41.5 below, and her shadow is 36 by 16.
fn expect_clear_and_in_view(gong: Gong, spot: Spot) {
  shadow = on_metal(gong, spot)
  for scale in [1.0, phone_scale] {
    for count in 1..=4 {
      at = place(gong, spot, count, scale)
      (left, right) = (at.x - 30.0 * F64(count) * scale, at.x + 30.0 * F64(count) * scale)
      (top, foot) = (at.y - 1.5 * scale, at.y + 41.5 * scale)
      expect top >= shadow.y + 8.0 or left >= shadow.x + 18.0 or right <= shadow.x - 18.0
      expect left >= 0.0 and right <= 1000.0 and top >= 0.0 and foot <= 860.0
    }
  }
}

test "the tags are clear of her shadow and in view, on any gong" (any_gong: AnyGong, at: AnySpot) {
  expect_clear_and_in_view(any_gong.gong(), at.spot())
}

// The moment when every pattern has taken this spot as low as it goes.
fn sunk_at(spot: Spot, level: Int) -> Gong {
  var gong = Gong {}
  for pattern in Pattern.all {
    phase = if pattern.shape(spot) > 0.0 { pi } else { 0.0 }
    gong.waves[Int(pattern)] = Wave { strength: F64(level) / 100.0, phase }
  }

  gong
}

test "the tags are clear of her shadow and in view, wherever the metal is at its lowest" {
  level = each(0, 25, 50, 75, 100)
  for ring in 0..=50 {
    for step in 0..120 {
      spot = Spot.polar(F64(ring) / 50.0, tau * F64(step) / 120.0)
      expect_clear_and_in_view(sunk_at(spot, level), spot)
    }
  }
}

fn is_placed_at(at: Point, x: F64, y: F64) -> Bool { at.x.is_near(x, 0.1) and at.y.is_near(y, 0.1) }

test "the tags hold still, 30 under the lowest that her shadow sinks" {
  expect is_placed_at(place(Gong {}, Spot {}, 1, 1.0), 500.0, 640.0)

  // Halo at 50 swings the center by 9.
  gong = gong_at([50], phase: each(0.0, 1.0, pi))
  expect is_placed_at(place(gong, Spot {}, 1, 1.0), 500.0, 649.0)
}

test "at the front edge, the tags only go beside her shadow when there's no room under it" {
  (loud, front) = (gong_at([70, 70, 70, 70]), Spot { y: 0.94 })
  expect is_placed_at(place(loud, front, 2, 1.0), 500.0, 818.0)
  expect is_placed_at(place(Gong {}, front, 2, phone_scale), 500.0, 788.6)
  expect is_placed_at(place(loud, front, 2, phone_scale), 632.0, 788.6)
  expect is_placed_at(place(loud, Spot { x: 0.25, y: 0.9 }, 4, phone_scale), 376.0, 788.6)
}
