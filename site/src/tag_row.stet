// Where the row of tags goes in the picture.
import ./camera { Point }
import ./gong { Gong }
import ./spot { Spot }

// The room for one tag, before it's scaled.
pub const spacing = 60.0

// A phone draws the picture small, so its tags are this much larger.
pub const small_screen_scale = 1.7

// The middle of the row's top edge, while she's over `spot`.
pub fn place(_gong: Gong, spot: Spot, count: Int, _scale: F64) -> Point {
  ground = camera.project(spot)
  margin = small_screen_scale * F64(count) * spacing / 2.0
  Point { x: ground.x.clamp(margin, camera.width - margin), y: ground.y + 30.0 }
}
