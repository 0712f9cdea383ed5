// Where things in the game appear in the picture. There's no perspective, so whatever hangs over a
// spot is drawn straight above it.
import ./prizes { Prize }
import ./spot { Spot }

// page.css's --stage-shape follows these, and its --gong-center follows `center`.
pub const width = 1000.0
pub const height = 860.0

// One radius of the gong is this long in the picture: across it, into it and upward.
pub const across = 440.0
pub const deep = 176.0
pub const tall = 360.0

// A pointer that's nearer than this to the middle of a globe is pointing at it.
pub const globe_reach = 50.0

pub data Point { x: F64, y: F64 }

pub fn Point.distance_to(self, other: Point) -> F64 {
  (right, down) = (other.x - @x, other.y - @y)
  (right * right + down * down).sqrt()
}

const center = Point { x: 500.0, y: 610.0 }

pub fn project(spot: Spot, lift: F64 = 0.0) -> Point {
  Point { x: center.x + spot.x * across, y: center.y + spot.y * deep - lift * tall }
}

// The spot of the resting gong that's drawn at a point.
pub fn spot_at(point: Point) -> Spot {
  Spot { x: (point.x - center.x) / across, y: (point.y - center.y) / deep }
}

// The rules measure the height of a prize to its foot, as they do the flea's.
pub fn middle_of(prize: Prize, spot: Spot) -> Point { project(spot, lift: prize.height + 0.06) }

// The SVG transform that moves a drawing to this point.
pub fn Point.translation(self) -> Text { "translate({@x.to_fixed(1)} {@y.to_fixed(1)})" }
