// The four patterns in which the gong vibrates. Each one's shape is built from its motionless
// lines, so the lines that are drawn are the ones where the metal stays still.
import ./spot { Spot }

// A line is as wide as the flea's feet, so that a player can really land on it.
pub const line_half_width = 0.02

pub const halo_radius = 0.62

const sine_of_60 = 0.8660254037844386

// `scale` brings the pattern's largest swing to 1.
pub table Pattern | title: Str | hertz: F64 | scale: F64 {
  halo            | "Halo"     | 146.83     | 1.0
  seesaw          | "Seesaw"   | 174.61     | 1.0
  clover          | "Clover"   | 220.0      | 2.0
  star            | "Star"     | 261.63     | 4.0
}

// A diameter runs through the center, from `end` on the rim to the opposite spot.
pub type Line = ring(radius: F64) | diameter(end: Spot)

const across = Line.diameter(Spot { x: 1.0 })
const front_to_back = Line.diameter(Spot { y: 1.0 })
const leaning_left = Line.diameter(Spot { x: 0.5, y: sine_of_60 })
const leaning_right = Line.diameter(Spot { x: -0.5, y: sine_of_60 })

pub fn Pattern.lines(self) -> List<Line> {
  match self {
    :halo => [:ring(halo_radius)]
    :seesaw => [front_to_back]
    :clover => [across, front_to_back]
    :star => [across, leaning_left, leaning_right]
  }
}

// The distance from the line, which is negative on one side of it.
fn Line.offset(self, spot: Spot) -> F64 {
  match self {
    :ring(radius) => radius - spot.length()
    :diameter(end) => spot.x * end.y - spot.y * end.x
  }
}

// How the metal bends about this line. It's zero on the line, and levels off far from it.
fn Line.bend(self, spot: Spot) -> F64 {
  r = spot.length()
  @offset(spot) * match self {
    :ring(radius) => (radius + r) / (radius * radius * (1.0 + 1.3 * r * r))
    :diameter(_) => (1.2 / (0.2 + r * r)).sqrt()
  }
}

// How far this pattern moves a spot, from -1 to 1. Spots with opposite signs move opposite ways.
pub fn Pattern.shape(self, spot: Spot) -> F64 {
  var shape = @scale
  for line in @lines() { shape *= line.bend(spot) }
  shape
}

pub fn Pattern.is_motionless_at(self, spot: Spot) -> Bool {
  @lines().any(line => line.offset(spot).abs() <= line_half_width)
}
