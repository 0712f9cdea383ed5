import math { pi, tau }
import ./gong { Wave }
import ./helpers { alone, gong_at }
import ./outlines { on_metal }

fn painted(gong: Gong) -> List<u8> {
  var pixels = List.filled(4 * columns * rows, u8(7))
  Metal().paint(gong, edit pixels)
  pixels
}

fn pixel_at(pixels: [u8], point: Point) -> [u8] {
  row = ((point.y - top) / pixel_size).to_int_clamped()
  start = 4 * (row * columns + (point.x / pixel_size).to_int_clamped())
  pixels[start..start + 4]
}

test "the painted metal ends where the rules put the rim, and has no holes" {
  gong = gong_at([90, 40, 70, 100], phase: each(0.4, 3.0))
  pixels = painted(gong)
  for x in [-0.8, -0.3, 0.0, 0.5] {
    (back, front) = (Spot { x, y: -(1.0 - x * x).sqrt() }, Spot { x, y: (1.0 - x * x).sqrt() })
    first = camera.project(back, lift: gong.height_at(back))
    last = camera.project(front, lift: gong.height_at(front))
    for row in 0..rows {
      y = top + (F64(row) + 0.5) * pixel_size
      opacity = pixel_at(pixels, Point { x: first.x, y })[3]
      if first.y + 4.0 < y < last.y - 4.0 { expect opacity == 255 }
      if y < first.y - 4.0 or y > last.y + 4.0 { expect opacity == 0 }
    }
  }
}

test "the metal glows just where a landing would feed the pattern" {
  gong = gong_at([60], phase: each(pi / 2.0, -pi / 2.0))
  pixels = painted(gong)
  for spot in [Spot {}, Spot { x: 0.95 }] {
    var struck = copy gong
    struck.strike(spot, 0.2)
    pixel = pixel_at(pixels, camera.project(spot))

    // Bronze has more red than green, and Halo's color has less.
    expect (pixel[1] > pixel[0]) == (struck.level(:halo) > 60)
  }
}

// Spots all over the gong, in six rings.
const spread: List<Spot> = List.filled_by(
  6 * 24,
  i => Spot.polar(0.15 + 0.16 * F64(i / 24), tau * (F64(i % 24) + 0.5) / 24.0),
)

// The patterns' colors on their meters, and plain bronze.
table color_seen(pattern: Pattern?) -> Rgb {
  some(:halo)   => Rgb { red: 69.0, green: 220.0, blue: 255.0 }
  some(:seesaw) => Rgb { red: 255.0, green: 98.0, blue: 168.0 }
  some(:clover) => Rgb { red: 125.0, green: 240.0, blue: 105.0 }
  some(:star)   => Rgb { red: 169.0, green: 140.0, blue: 255.0 }
  none          => Rgb { red: 150.0, green: 100.0, blue: 40.0 }
}

// How far a pixel is from a color, however brightly each is lit.
fn difference(pixel: [u8], color: Rgb) -> F64 {
  (red, green, blue) = (F64(pixel[0]), F64(pixel[1]), F64(pixel[2]))
  (light, other) = (red + green + blue, color.red + color.green + color.blue)
  (red / light - color.red / other).hypot(blue / light - color.blue / other)
}

fn gain_from_landing(gong: Gong, spot: Spot, pattern: Pattern) -> F64 {
  var struck = copy gong
  struck.strike(spot, 0.01)
  struck.strength(pattern) - gong.strength(pattern)
}

test "every pattern glows where it sinks, which is where a landing feeds it" {
  pattern = each(Pattern.all)

  // The last two are just after the metal turns, and just before it does.
  (level, phase) = each((10, 0.9), (10, 2.4), (90, 0.9), (90, 2.4), (90, 0.3), (90, pi - 0.3))

  // These two have the same shape and light. Wherever one is sinking, the other is rising.
  gongs = [alone(pattern, level, phase), alone(pattern, level, -phase)]
  pictures = gongs.map(gong => painted(gong))
  lively = spread.filter(spot => pattern.shape(spot).abs() > 0.3)
  expect lively.size > 50
  for spot in lively {
    var later = copy gongs[0]
    later.ring(0.001)
    (sinking, rising) = if later.height_at(spot) < gongs[0].height_at(spot) {
      (0, 1)
    } else {
      (1, 0)
    }

    expect gain_from_landing(gongs[sinking], spot, pattern) > 0.0
    expect gain_from_landing(gongs[rising], spot, pattern) < 0.0

    point = on_metal(gongs[0], spot)
    differences = pictures.map(pixels => difference(pixel_at(pixels, point), color_seen(pattern)))
    expect differences[sinking] < differences[rising]
  }
}

test "loud metal has the color of the one pattern that a landing would feed, or else is bronze" {
  tints: List<Pattern?> = [none, :halo, :seesaw, :clover, :star]
  var seen = Set<Pattern?>()
  for phases in [[1.2, 1.9, -1.3, 1.4], [-1.2, 1.3, 1.8, -1.9], [-1.9, 1.2, -1.4, -1.3]] {
    var gong = Gong {}
    for i, phase in phases { gong.waves[i] = Wave { strength: 0.9, phase } }
    pixels = painted(gong)
    for spot in spread {
      fed = Pattern.all.filter(pattern => gain_from_landing(gong, spot, pattern) >= 0.0)
      if fed.size > 1 or fed.any(pattern => pattern.shape(spot).abs() < 0.5) { continue }
      pixel = pixel_at(pixels, on_metal(gong, spot))
      expect tints.min_by(tint => difference(pixel, color_seen(tint))) == some(fed.first())
      seen.add(fed.first())
    }
  }

  expect seen.size == tints.size
}

test "a stronger pattern glows more deeply" {
  pattern = each(Pattern.all)
  spot = spread.max_by(it => pattern.shape(it)) else panic("there are spots")
  var last = 1.0
  for level in [0, 3, 10, 30, 90] {
    pixel = pixel_at(painted(alone(pattern, level, pi / 2.0)), camera.project(spot))
    expect difference(pixel, color_seen(pattern)) < last
    last = difference(pixel, color_seen(pattern))
  }
}
