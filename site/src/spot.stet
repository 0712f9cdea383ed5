// Places on the gong. Every length in the rules is measured in radii of the gong.

// The center is at 0, 0. x runs to the right, and y runs toward the player.
pub data Spot { x: F64 = 0.0, y: F64 = 0.0 }
pub Spot is vector

pub fn Spot.polar(radius: F64, angle: F64) -> Spot {
  Spot { x: radius * angle.cos(), y: radius * angle.sin() }
}

pub fn Spot.length(self) -> F64 { (@x * @x + @y * @y).sqrt() }

pub fn Spot.distance_to(self, other: Spot) -> F64 { (self - other).length() }

// Returns the nearest spot that's within `radius` of the center.
pub fn Spot.limited_to(self, radius: F64) -> Spot {
  claim if @fits(1e9) and 0.5 <= radius <= 2.0 {
    result.fits(radius + 0.01)
      and result.x * result.x + result.y * result.y <= radius * radius + 1e-9
  }

  length = @length()
  prove if @fits(1e9) and length <= radius and 0.5 <= radius <= 2.0 {
    @x * @x + @y * @y <= radius * radius + 1e-10
  }

  if length > radius { self * (radius / length) } else { self }
}

// Whether both of its numbers are within this limit, as a claim about rounding needs them to be.
pub spec fn Spot.fits(self, limit: F64) -> Bool { @x.abs() <= limit and @y.abs() <= limit }
