import math { pi }
import ./helpers { gong_at }

fn painted(gong: Gong) -> List<u8> {
  var pixels = List.filled(4 * columns * rows, u8(7))
  Metal().paint(gong, edit pixels)
  pixels
}

fn pixel_at(pixels: [u8], point: Point) -> [u8] {
  row = ((point.y - top) / pixel_size).to_int_clamped()
  start = 4 * (row * columns + (point.x / pixel_size).to_int_clamped())
  pixels[start..start + 4]
}

test "the painted metal ends where the rules put the rim, and has no holes" {
  gong = gong_at([90, 40, 70, 100], phase: each(0.4, 3.0))
  pixels = painted(gong)
  for x in [-0.8, -0.3, 0.0, 0.5] {
    (back, front) = (Spot { x, y: -(1.0 - x * x).sqrt() }, Spot { x, y: (1.0 - x * x).sqrt() })
    first = camera.project(back, lift: gong.height_at(back))
    last = camera.project(front, lift: gong.height_at(front))
    for row in 0..rows {
      y = top + (F64(row) + 0.5) * pixel_size
      opacity = pixel_at(pixels, Point { x: first.x, y })[3]
      if first.y + 4.0 < y < last.y - 4.0 { expect opacity == 255 }
      if y < first.y - 4.0 or y > last.y + 4.0 { expect opacity == 0 }
    }
  }
}

test "the metal glows just where a landing would feed the pattern" {
  gong = gong_at([60], phase: each(pi / 2.0, -pi / 2.0))
  pixels = painted(gong)
  for spot in [Spot {}, Spot { x: 0.95 }] {
    var struck = copy gong
    struck.strike(spot, 0.2)
    pixel = pixel_at(pixels, camera.project(spot))

    // Bronze has more red than green, and Halo's color has less.
    expect (pixel[1] > pixel[0]) == (struck.level(:halo) > 60)
  }
}
