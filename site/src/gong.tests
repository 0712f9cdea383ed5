import math { pi }
import ./helpers { AnyGong, AnySpot, gong_at }

const going_down = pi / 2.0

fn levels(gong: Gong) -> List<Int> { Pattern.all.map(pattern => gong.level(pattern)) }

test "a landing feeds sinking metal, and damps rising metal" {
  (phase, level) = each((going_down, 70), (-going_down, 30))
  var gong = gong_at([50], phase: phase)
  gong.strike(Spot {}, 0.2)
  expect levels(gong) == [level, 0, 0, 0]
}

test "one landing feeds one pattern and damps another" {
  // On the right rim, Seesaw's shape is 1 and Halo's is -0.7. The other two have a line there.
  var gong = gong_at([50, 50, 50, 50], phase: going_down)
  gong.strike(Spot { x: 1.0 }, 0.2)
  expect levels(gong) == [36, 70, 50, 50]
}

test "a landing wakes every silent pattern that has no line there" (any_spot: AnySpot) {
  var gong = Gong {}
  gong.strike(any_spot.spot(), 0.2)
  for pattern in Pattern.all {
    expect (gong.strength(pattern) == 0.0) == pattern.is_motionless_at(any_spot.spot())
  }
}

test "a landing never makes the surface jump" (start: AnyGong, struck: AnySpot, seen: AnySpot) {
  var gong = start.gong()
  gong.strike(struck.spot(), 0.3)
  expect gong.height_at(seen.spot()).is_near(start.gong().height_at(seen.spot()), 1e-9)
}

test "a pattern stops at full strength" {
  var gong = gong_at([95], phase: going_down)
  gong.strike(Spot {}, 0.3)
  expect gong.level(:halo) == 100
}

test "a pattern halves in 35 seconds" {
  var gong = gong_at([80, 60, 40, 0])
  gong.ring(35.0)
  expect levels(gong) == [40, 30, 20, 0]
}

test "the metal moves 400 times slower than its tone" {
  var gong = gong_at([100])
  expect gong.height_at(Spot {}).is_near(0.05, 1e-9)
  gong.ring(400.0 / 146.83 / 4.0)
  expect gong.height_at(Spot {}).is_near(0.0, 1e-9)
  expect gong.wave(:halo).sinking() > 0.98
}

test "the voice goes from a whisper to a roar" {
  gongs = [[0, 0, 0, 0], [9, 0, 0, 30], [40, 0, 0, 0], [50, 0, 0, 50], [60, 60, 60, 0], [70; 4]]
  expect gongs.map(mixture => "{gong_at(mixture).voice()}")
    == ["Silence", "A whisper", "A murmur", "A hum", "A clamor", "A roar"]
}
