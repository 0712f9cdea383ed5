// Where the row of tags goes in the picture.
import ./camera { Point }
import ./gong { Gong, greatest_lift }
import ./spot { Spot }

// The room for one tag and its outline, before it's scaled.
pub const spacing = 60.0
const outline = 1.5
const height = 42.0

// A phone draws the picture small, so its tags are this much larger.
pub const phone_scale = 1.7

// From the middle of her shadow, the row is usually this far, and never nearer than the least.
const usual_gap = 30.0
const least_gap = 10.0

// The middle of the row's top edge, while she's over `spot`. It goes by the lowest that her shadow
// can sink there, so that the tags hold still to be read.
pub fn place(gong: Gong, spot: Spot, count: Int, scale: F64) -> Point {
  lowest = camera.project(spot, lift: -greatest_lift * gong.swing_at(spot))
  half_width = scale * F64(count) * spacing / 2.0
  y = min(lowest.y + usual_gap, camera.height - scale * height)
  if y - scale * outline >= lowest.y + least_gap {
    return Point { x: lowest.x.clamp(half_width, camera.width - half_width), y }
  }

  // There's no room under her shadow, so the row goes beside it. It changes sides off the center,
  // where it won't flicker as she follows the front-to-back line.
  side = if spot.x > 0.1 { -1.0 } else { 1.0 }
  Point { x: lowest.x + side * (usual_gap + half_width), y }
}
