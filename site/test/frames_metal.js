// A model of the metal, which tells from the rim where every other spot has to be in a frame.

// How far each pattern moves a spot, up to a factor. A spot is in radii from the center.
const shapes = [
  (x, y, r) => (0.62 ** 2 - r ** 2) / (1 + 1.3 * r ** 2),
  (x, y, r) => x / (0.2 + r ** 2) ** 0.5,
  (x, y, r) => x * y / (0.2 + r ** 2),
  (x, y, r) => y * (3 * x ** 2 - y ** 2) / (0.2 + r ** 2) ** 1.5,
]

const shapeAt = (shape, spot) => shape(spot.x, spot.y, Math.hypot(spot.x, spot.y))

// Returns a function from a spot to its place in this frame. Around the rim, no pattern's shape has
// any part of another's, so each one's share of the rim's motion can be measured alone.
function seeMetal() {
  const corners = curvesOf(find(".rim"))[0].slice(0, -1)
  const spots = corners.map((_, i) => polar(1, 2 * Math.PI * i / corners.length))
  const shares = shapes.map(shape =>
    sum(spots.map((spot, i) => shapeAt(shape, spot) * (corners[i].y - atRest(spot).y)))
      / sum(spots.map(spot => shapeAt(shape, spot) ** 2)))

  return spot => {
    const { x, y } = atRest(spot)
    return point(x, y + sum(shapes.map((shape, i) => shares[i] * shapeAt(shape, spot))))
  }
}

// The spot of the metal that's seen at a point.
function spotSeenAt(seen, placeOf) {
  const spot = point((seen.x - 500) / 440, 0)
  for (let step = 1; step > 1e-5; step /= 2) spot.y += placeOf(spot).y < seen.y ? step : -step
  return spot
}

// Every shape in the picture counts as being on the metal, unless it's listed here.
const inTheAir = "#flea, .prize, .tags"
const drawingsOnMetal = () =>
  findAll("#scene :not(g)").filter(drawing => !drawing.closest(inTheAir))

// The points that hold a drawing to the metal: the middle of a symbol, or each corner of a curve.
function pinsOf(drawing) {
  const symbol = drawing.closest("g[transform]")
  if (symbol) return [originOf(symbol)]

  // The rim's side and glint are copies of it, a little lower and higher.
  const offset = drawing.transform.baseVal[0]?.matrix.f ?? 0
  return curvesOf(drawing).flat().map(corner => point(corner.x, corner.y - offset))
}

// Where the paint begins and ends in the canvas's column at `x`.
function paintedEdges(x) {
  const canvas = find("canvas"), box = canvas.getBoundingClientRect()
  const fromScreen = find("#scene").getScreenCTM().inverse()
  const column = canvas.getContext("2d").getImageData(x * canvas.width / 1000, 0, 1, canvas.height)
  const opacities = [...column.data].filter((_, i) => i % 4 == 3)
  return [opacities.indexOf(255), opacities.lastIndexOf(255) + 1]
    .map(row => point(0, box.top + row * box.height / canvas.height).matrixTransform(fromScreen).y)
}
