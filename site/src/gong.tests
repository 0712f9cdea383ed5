import math { pi, tau }
import ./helpers { AnyGong, AnySpot, gong_at, levels_of }

const going_down = pi / 2.0

test "a landing feeds sinking metal, and damps rising metal" {
  (phase, level) = each((going_down, 70), (-going_down, 30))
  var gong = gong_at([50], phase: phase)
  gong.strike(Spot {}, 0.2)
  expect levels_of(gong) == [level, 0, 0, 0]
}

test "one landing feeds one pattern and damps another" {
  // On the right rim, Seesaw's shape is 1 and Halo's is -0.7. The other two have a line there.
  var gong = gong_at([50, 50, 50, 50], phase: going_down)
  gong.strike(Spot { x: 1.0 }, 0.2)
  expect levels_of(gong) == [36, 70, 50, 50]
}

test "a landing wakes every silent pattern that has no line there" (any_spot: AnySpot) {
  var gong = Gong {}
  gong.strike(any_spot.spot(), 0.2)
  for pattern in Pattern.all {
    expect (gong.strength(pattern) == 0.0) == pattern.is_motionless_at(any_spot.spot())
  }
}

test "a landing never makes the surface jump" (start: AnyGong, struck: AnySpot, seen: AnySpot) {
  var gong = start.gong()
  gong.strike(struck.spot(), 0.3)
  expect gong.height_at(seen.spot()).is_near(start.gong().height_at(seen.spot()), 1e-9)
}

test "a pattern stops at full strength" {
  var gong = gong_at([95], phase: going_down)
  gong.strike(Spot {}, 0.3)
  expect gong.level(:halo) == 100
}

test "a pattern halves in 35 seconds" {
  var gong = gong_at([80, 60, 40, 0])
  gong.ring(35.0)
  expect levels_of(gong) == [40, 30, 20, 0]
}

test "the metal moves 400 times slower than its tone" {
  var gong = gong_at([100])
  expect gong.height_at(Spot {}).is_near(0.05, 1e-9)
  gong.ring(400.0 / 146.83 / 4.0)
  expect gong.height_at(Spot {}).is_near(0.0, 1e-9)
  expect gong.wave(:halo).sinking() > 0.98
}

test "the voice goes from a whisper to a roar" {
  gongs = [[0, 0, 0, 0], [9, 0, 0, 30], [40, 0, 0, 0], [50, 0, 0, 50], [60, 60, 60, 0], [70; 4]]
  expect gongs.map(mixture => "{gong_at(mixture).voice()}")
    == ["Silence", "A whisper", "A murmur", "A hum", "A clamor", "A roar"]
}

// A plain model of the gong. Each pattern is a spring, with a place and a downward speed. It has
// its own numbers and formulas, so that a slip in the code isn't in it too.
data Spring { place: F64, speed: F64 }

type Step = wait(fiftieths: u8) | land(at: AnySpot, thousandths: u8)

const model_hertz = [146.83, 174.61, 220.0, 261.63]

// The rim has one, two and three waves, which die away toward the center.
fn model_shapes(spot: Spot) -> [F64; 4] {
  (r, angle) = (spot.x.hypot(spot.y), spot.y.atan2(spot.x))
  reach = r * (1.2 / (0.2 + r * r)).sqrt()
  [
    (1.0 - r * r / 0.3844) / (1.0 + 1.3 * r * r),
    reach * angle.cos(),
    -reach.powi(2) * (2.0 * angle).sin(),
    -reach.powi(3) * (3.0 * angle).sin(),
  ]
}

fn model_is_on_line(index: Int, spot: Spot) -> Bool {
  (r, angle) = (spot.x.hypot(spot.y), spot.y.atan2(spot.x))
  diameters: List<List<F64>> = [[], [90.0], [0.0, 90.0], [0.0, 60.0, 120.0]]
  to_diameters = diameters[index].map(degrees => r * (angle - degrees.to_radians()).sin().abs())
  distance = to_diameters.min() else (r - 0.62).abs()

  // At the very edge of a line, rounding decides, and either answer is right.
  if distance.is_near(0.02, 1e-9) {
    Pattern.all[index].is_motionless_at(spot)
  } else {
    distance < 0.02
  }
}

fn Spring.after(self, hertz: F64, seconds: F64) -> Spring {
  (turn, kept) = (tau * hertz / 400.0 * seconds, (0.5).pow(seconds / 35.0))
  Spring {
    place: kept * (@place * turn.cos() - @speed * turn.sin()),
    speed: kept * (@place * turn.sin() + @speed * turn.cos()),
  }
}

fn Spring.pushed(self, push: F64) -> Spring {
  fastest = max(1.0 - @place * @place, 0.0).sqrt()
  Spring { place: @place, speed: (@speed + push).clamp(-fastest, fastest) }
}

test "the gong agrees with four plain springs" (start: AnyGong, steps: List<Step>, seen: AnySpot) {
  var gong = start.gong()
  var springs = gong.waves.map(wave => Spring {
    place: wave.strength * wave.phase.cos(),
    speed: wave.strength * wave.phase.sin(),
  })

  for step in steps {
    match step {
      :wait(fiftieths) => {
        seconds = F64(fiftieths) / 50.0
        gong.ring(seconds)
        for i in 0..4 { springs[i] = springs[i].after(model_hertz[i], seconds) }
      }
      :land(at, thousandths) => {
        (spot, force) = (at.spot(), F64(thousandths) / 1000.0)
        gong.strike(spot, force)
        for i, shape in model_shapes(spot) {
          if not model_is_on_line(i, spot) { springs[i] = springs[i].pushed(force * shape) }
        }
      }
    }

    var height = 0.0, swing = 0.0
    for i, shape in model_shapes(seen.spot()) {
      strength = springs[i].place.hypot(springs[i].speed)
      expect gong.strength(Pattern.all[i]).is_near(strength, 1e-6)
      height += 0.05 * springs[i].place * shape
      swing += strength * shape.abs()
    }

    expect gong.height_at(seen.spot()).is_near(height, 1e-6)
    expect gong.swing_at(seen.spot()).is_near(swing, 1e-6)
  }
}
