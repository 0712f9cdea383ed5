// Paints the gong's surface, a pixel at a time. The metal is lifted and lit by its waves, and glows
// in a pattern's color wherever that pattern is sinking, which is where a landing would feed it.
import ./camera { Point }
import ./colors { Rgb, rgb_of }
import ./gong { Gong }
import ./patterns { Pattern }
import ./spot { Spot }

// The pixels cover the picture from `top` to its foot. Shading is smooth, so they can be coarse.
pub const top = 350.0
pub const columns = 500
pub const rows = 255
const pixel_size = camera.width / F64(columns)

// A short step toward the lamp, over which slopes are measured.
const toward_lamp = Spot { x: -0.0006, y: -0.0008 }

// What never changes about one pixel's worth of metal. The lists have an item for each pattern.
data Grain { row: F64, polish: F64, shapes: List<F64>, slopes: List<F64> }

// Each column's grains run from the back of the gong to the front.
pub type Metal { grains: List<List<Grain>> }

pub fn Metal.new() -> Metal { Metal { grains: List.filled_by(columns, column_of_grains) } }

fn column_of_grains(column: Int) -> List<Grain> {
  var grains = List<Grain>()
  for row in 0..rows {
    point = Point { x: (F64(column) + 0.5) * pixel_size, y: top + (F64(row) + 0.5) * pixel_size }
    spot = camera.spot_at(point)
    if spot.length() > 1.0 { continue }
    grains.push(Grain {
      row: F64(row) + 0.5,
      polish: polish_at(spot),
      shapes: Pattern.all.map(pattern => pattern.shape(spot)),
      slopes: Pattern.all.map(pattern => slope_at(pattern, spot)),
    })
  }

  grains
}

fn slope_at(pattern: Pattern, spot: Spot) -> F64 {
  (pattern.shape(spot) - pattern.shape(spot + toward_lamp)) / toward_lamp.length()
}

// The resting metal's brightness: the sheen of a spun disc, a dark band, and the hammer's dents.
fn polish_at(spot: Spot) -> F64 {
  (radius, angle) = (spot.length(), spot.y.atan2(spot.x))
  sheen = 0.34 * (angle - 1.0).cos().powi(8) + 0.16 * (angle + 0.6).cos().powi(14)
  band = (-((radius - 0.9) / 0.06).powi(6)).exp()
  dents = (spot.x * 52.0 + 2.0 * (spot.y * 19.0).sin()).sin()
    * (spot.y * 47.0 + 2.0 * (spot.x * 23.0).sin()).sin()
  0.33 + sheen * min(radius * 5.0, 1.0) - 0.13 * band + 0.028 * dents
}

// What one wave is doing in this frame.
data Beat { lift: F64, glow: F64, color: Rgb }

fn beat_of(gong: Gong, pattern: Pattern) -> Beat {
  wave = gong.wave(pattern)

  // The square root keeps a whisper visible.
  Beat { lift: wave.lift(), glow: wave.strength.sqrt() * wave.phase.sin(), color: rgb_of(pattern) }
}

// `pixels` has red, green, blue and opacity for each pixel, a row at a time.
pub fn Metal.paint(self, gong: Gong, edit pixels: [u8]) {
  beats = Pattern.all.map(pattern => beat_of(gong, pattern))
  pixels.fill(0)
  for column, grains in @grains {
    var next_row = rows
    for grain in grains {
      row = grain.lifted_row(beats)
      color = grain.color(beats)

      // Metal that's tilted toward the player covers more than one row.
      for covered in min(next_row, row)..=row {
        put(edit pixels, covered * columns + column, color)
      }

      next_row = row + 1
    }
  }
}

fn Grain.lifted_row(self, beats: [Beat]) -> Int {
  var lift = 0.0
  for i, beat in beats { lift += beat.lift * @shapes[i] }
  (@row - lift * camera.tall / pixel_size).to_int_clamped(0, rows - 1)
}

fn Grain.color(self, beats: [Beat]) -> Rgb {
  var light = @polish
  for i, beat in beats { light += 1.5 * beat.lift * @slopes[i] }
  light = max(light, 0.0)

  // This is a weighted average of bronze and the colors that are glowing here.
  var red = 26.0 + 275.0 * light, green = 14.0 + (155.0 + 85.0 * light) * light
  var blue = 8.0 + 150.0 * light * light, total = 1.0
  for i, beat in beats {
    glow = beat.glow * @shapes[i]
    if glow <= 0.0 { continue }
    weight = 11.0 * glow * glow
    shine = weight * (0.5 + 0.8 * light + 0.3 * glow + 0.2 * contour(glow))
    red += shine * beat.color.red
    green += shine * beat.color.green
    blue += shine * beat.color.blue
    total += weight
  }

  Rgb { red: red / total, green: green / total, blue: blue / total }
}

// Bright bands at even steps of the glow, which spread and shrink like a map's contour lines.
fn contour(glow: F64) -> F64 {
  steps = 7.0 * glow
  nearness = (2.0 * (steps - steps.floor()) - 1.0).abs()
  nearness * nearness * nearness
}

fn put(edit pixels: [u8], index: Int, color: Rgb) {
  pixels[4 * index] = u8(color.red.to_int_clamped(0, 255))
  pixels[4 * index + 1] = u8(color.green.to_int_clamped(0, 255))
  pixels[4 * index + 2] = u8(color.blue.to_int_clamped(0, 255))
  pixels[4 * index + 3] = 255
}
