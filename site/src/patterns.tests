import math { tau }

fn moving_at(spot: Spot) -> List<Pattern> {
  Pattern.all.filter(pattern => not pattern.is_motionless_at(spot))
}

test "a pattern doesn't move anywhere along its lines" (pattern: Pattern, step: u8) {
  along = F64(step) / 255.0
  for line in pattern.lines() {
    spot = match line {
      :ring(radius) => Spot.polar(radius, along * tau)
      :diameter(end) => end * (2.0 * along - 1.0)
    }

    expect pattern.is_motionless_at(spot)
    expect pattern.shape(spot).abs() < 1e-12
  }
}

test "no pattern swings further than 1" (pattern: Pattern, radius: u8, angle: u8) {
  spot = Spot.polar(F64(radius) / 255.0, F64(angle) / 256.0 * tau)
  expect pattern.shape(spot).abs() <= 1.0 + 1e-12
}

test "the rim has one, two and three waves, as a round plate's does" (step: u8) {
  angle = F64(step) / 256.0 * tau
  spot = Spot.polar(1.0, angle)
  expect Pattern.seesaw.shape(spot).is_near(angle.cos(), 1e-9)
  expect Pattern.clover.shape(spot).is_near(-(2.0 * angle).sin(), 1e-9)
  expect Pattern.star.shape(spot).is_near(-(3.0 * angle).sin(), 1e-9)
}

test "Halo's center and rim move opposite ways" {
  expect Pattern.halo.shape(Spot {}).is_near(1.0, 1e-12)
  expect Pattern.halo.shape(Spot { x: 1.0 }).is_near(-0.696, 0.001)
}

test "where lines cross, one pattern moves alone" {
  expect moving_at(Spot {}) == [:halo]
  expect moving_at(Spot { x: -0.62 }) == [:seesaw]
  expect moving_at(Spot { y: 0.62 }) == [:star]
  expect moving_at(Spot { x: 0.7, y: 0.5 }) == [:halo, :seesaw, :clover, :star]
}

test "a line has the same width on both sides" {
  side = each(-1.0, 1.0)
  expect Pattern.seesaw.is_motionless_at(Spot { x: 0.019 * side, y: 0.4 })
  expect not Pattern.seesaw.is_motionless_at(Spot { x: 0.021 * side, y: 0.4 })
}
