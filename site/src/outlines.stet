// Curves that lie on the moving metal, as SVG paths.
import math { tau }
import ./camera
import ./gong { Gong }
import ./patterns { Line }
import ./spot { Spot }

const ring_steps = 72
const diameter_steps = 24

pub fn outline(gong: Gong, line: Line) -> Text {
  match line {
    :ring(radius) => {
      spots = List.filled_by(ring_steps, i => Spot.polar(radius, tau * F64(i) / F64(ring_steps)))
      path_through(gong, spots) + "Z"
    }
    :diameter(end) => {
      spots =
        List.filled_by(diameter_steps + 1, i => end * (2.0 * F64(i) / F64(diameter_steps) - 1.0))
      path_through(gong, spots)
    }
  }
}

pub fn on_metal(gong: Gong, spot: Spot) -> camera.Point {
  camera.project(spot, lift: gong.height_at(spot))
}

fn path_through(gong: Gong, spots: [Spot]) -> Text {
  points = spots.map(spot => on_metal(gong, spot))
  "M" + points.map(point => "{point.x.to_fixed(1)} {point.y.to_fixed(1)}").join("L")
}
