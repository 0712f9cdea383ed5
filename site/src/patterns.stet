// The four patterns in which the gong vibrates. Each one's shape is built from its motionless
// lines, so the lines that are drawn are the ones where the metal stays still.
import ./spot { Spot }

// A line is as wide as the flea's feet, so that a player can really land on it.
pub const line_half_width = 0.02

pub const halo_radius = 0.62

const sine_of_60 = 0.8660254037844386

// `scale` brings the pattern's largest swing to 1.
pub table Pattern | title: Str | hertz: F64 | scale: F64 {
  halo            | "Halo"     | 146.83     | 1.0
  seesaw          | "Seesaw"   | 174.61     | 1.0
  clover          | "Clover"   | 220.0      | 2.0
  star            | "Star"     | 261.63     | 4.0
}

// A diameter runs through the center, from `end` on the rim to the opposite spot.
pub type Line = ring(radius: F64) | diameter(end: Spot)

const across = Line.diameter(Spot { x: 1.0 })
const front_to_back = Line.diameter(Spot { y: 1.0 })
const leaning_left = Line.diameter(Spot { x: 0.5, y: sine_of_60 })
const leaning_right = Line.diameter(Spot { x: -0.5, y: sine_of_60 })

pub fn Pattern.lines(self) -> List<Line> {
  match self {
    :halo => [:ring(halo_radius)]
    :seesaw => [front_to_back]
    :clover => [across, front_to_back]
    :star => [across, leaning_left, leaning_right]
  }
}

// The distance from the line, which is negative on one side of it.
fn Line.offset(self, spot: Spot) -> F64 {
  match self {
    :ring(radius) => radius - spot.length()
    :diameter(end) => spot.x * end.y - spot.y * end.x
  }
}

// How the metal bends about this line. It's zero on the line, and levels off far from it.
fn Line.bend(self, spot: Spot) -> F64 {
  spec distance = @offset(spot).abs()
  claim if is_in_square(spot)
      and distance <= 2.0
      and (self is :diameter(_) or self == :ring(0.62)) {
    0.4 * distance - 1e-12 <= result.abs() <= 6.0 * distance + 1e-12
  }

  r = spot.length()
  @offset(spot) * match self {
    :ring(radius) => (radius + r) / (radius * radius * (1.0 + 1.3 * r * r))
    :diameter(_) => (1.2 / (0.2 + r * r)).sqrt()
  }
}

// How far this pattern moves a spot, from -1 to 1. Spots with opposite signs move opposite ways.
pub fn Pattern.shape(self, spot: Spot) -> F64 {
  // The metal stands still on the pattern's lines, and nowhere else.
  claim if is_in_square(spot) and is_within(1e-12, self, spot) { result.abs() <= 1e-7 }
  claim if is_in_square(spot) and not @is_motionless_at(spot) { result.abs() > 1e-7 }

  lines = @lines()
  proof offsets_are_distances(1e-12, self, spot)
  prove if is_in_square(spot) {
    every line in lines { line.offset(spot).abs() <= 2.0 }
  }

  var shape = @scale
  for i, line in lines {
    // Each of up to three bends is under 13. It's almost 0 on its line, and over 0.007 off it.
    invariant if is_in_square(spot) { shape.abs() <= [4.0, 52.0, 676.0, 8788.0][i] }
    invariant if is_in_square(spot) and lines[..i].any(done => done.offset(spot).abs() <= 2e-12) {
      shape.abs() <= [0.0, 1e-10, 2e-9, 3e-8][i]
    }

    invariant if is_in_square(spot) and not @is_motionless_at(spot) {
      shape.abs() >= [1.0, 7e-3, 4e-5, 2e-7][i]
    }

    prove if is_in_square(spot) { line.bend(spot).abs() <= 13.0 }
    shape *= line.bend(spot)
  }

  shape
}

pub fn Pattern.is_motionless_at(self, spot: Spot) -> Bool {
  // A spot is on a line if it's within 2% of the gong's radius of it, give or take a rounding.
  claim if is_in_square(spot) and is_within(0.02 - 1e-9, self, spot) { result }
  claim if is_in_square(spot) and result { is_within(0.02 + 1e-9, self, spot) }

  proof offsets_are_distances(0.02 - 1e-9, self, spot)
  @lines().any(line => line.offset(spot).abs() <= line_half_width)
}

const root_of_3 = 1.7320508075688772

// The square around the gong. A claim about rounding needs a limit on its numbers.
spec fn is_in_square(spot: Spot) -> Bool { spot.x.abs() <= 1.0 and spot.y.abs() <= 1.0 }

// Whether a spot is within `reach` of one of the pattern's lines. This is for the claims, and
// shares nothing with the code, so that one slip can't move the lines in both.
spec fn is_within(reach: F64, pattern: Pattern, spot: Spot) -> Bool {
  (x, y) = (spot.x, spot.y)
  match pattern {
    :halo => (radius_of(spot) - 0.62).abs() <= reach
    :seesaw => x.abs() <= reach
    :clover => x.abs() <= reach or y.abs() <= reach
    :star => y.abs() <= reach
      or (root_of_3 * x - y).abs() <= 2.0 * reach
      or (root_of_3 * x + y).abs() <= 2.0 * reach
  }
}

spec fn radius_of(spot: Spot) -> F64 { (spot.x * spot.x + spot.y * spot.y).sqrt() }

proof fn offsets_are_distances(reach: F64, pattern: Pattern, spot: Spot) {
  claim if is_in_square(spot) and 0.0 <= reach <= 0.1 and is_within(reach, pattern, spot) {
    pattern.lines().any(line => line.offset(spot).abs() <= reach + 1e-12)
  }

  prove if is_in_square(spot) {
    (Line.ring(halo_radius).offset(spot) - (0.62 - radius_of(spot))).abs() <= 1e-13
  }

  prove if is_in_square(spot) { (front_to_back.offset(spot) - spot.x).abs() <= 1e-13 }
  prove if is_in_square(spot) { (across.offset(spot) + spot.y).abs() <= 1e-13 }
  prove if is_in_square(spot) {
    (2.0 * leaning_left.offset(spot) - (root_of_3 * spot.x - spot.y)).abs() <= 1e-13
  }

  prove if is_in_square(spot) {
    (2.0 * leaning_right.offset(spot) - (root_of_3 * spot.x + spot.y)).abs() <= 1e-13
  }
}
