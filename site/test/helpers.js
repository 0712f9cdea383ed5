// Steps and questions that the cases share. chromium.py runs this in the page, before the game.

// Cases

const cases = []
const worstMisses = new Map()

function test(title, play, size = [1280, 800]) {
  cases.push({ title, play, size })
}

// Returns a line for each thing that was wrong.
async function runCase(index) {
  await skip(0.1)
  find(".call-to-play").click()
  const thrown = await cases[index].play().then(() => [], error => [error.stack ?? `${error}`])
  return [...worstMisses].map(([what, miss]) => `${what}: ${miss.toFixed(1)} out`).concat(thrown)
}

// A case reports to chromium.py when it needs a DevTools call, and when it's over.
let sendReport, giveAnswer

function startCase(index) {
  runCase(index).catch(error => [`${error}`]).then(faults => sendReport({ faults }))
  return new Promise(resolve => { sendReport = resolve })
}

function askChromium(method, params = {}) {
  sendReport({ method, params })
  return new Promise(resolve => { giveAnswer = resolve })
}

function resumeCase(answer) {
  giveAnswer(answer)
  return new Promise(resolve => { sendReport = resolve })
}

function expectWithin(allowed, miss, what) {
  if (miss <= allowed) return
  worstMisses.set(what, Math.max(miss, worstMisses.get(what) ?? 0))
}

function expect(condition, what) {
  if (!condition) throw new Error(`expected that ${what}`)
}

// Time. The game's clock moves by a fixed step in each frame, so it plays the same on any machine.
// CSS keeps the real clock.

const requestRealFrame = requestAnimationFrame.bind(window)
const frameRequests = new Map()
let lastRequest = 0, milliseconds = 0

window.requestAnimationFrame = callback => frameRequests.set(++lastRequest, callback) && lastRequest
window.cancelAnimationFrame = request => frameRequests.delete(request)

function runFrame(step) {
  milliseconds += step
  const callbacks = [...frameRequests.values()]
  frameRequests.clear()
  for (const callback of callbacks) callback(milliseconds)
}

async function playFrame(step) {
  runFrame(step)
  await scheduler.postTask(() => {})
}

// Plays on without waiting for the screen.
async function skip(seconds) {
  for (let frame = 0; frame < Math.round(seconds * 10); frame++) await playFrame(100)
}

async function skipUntil(condition) {
  for (let tenths = 0; !condition(); tenths++) {
    expect(tenths < 200, `within 20 seconds, ${condition}`)
    await skip(0.1)
  }
}

// Plays consecutive frames on the screen, and calls `look` just before each one is painted.
async function watch(seconds, look) {
  for (let frame = 0; frame < Math.round(seconds * 20); frame++) {
    requestRealFrame(() => runFrame(50))
    await new Promise(requestRealFrame)
    look()
  }
}

// Seeing. A point is in units of the picture, and comes from the styles in force, not the markup.

const find = selector => document.querySelector(selector)
const findAll = selector => [...document.querySelectorAll(selector)]
const point = (x, y) => new DOMPoint(x, y)
const distance = (a, b) => Math.hypot(a.x - b.x, a.y - b.y)
const atRest = spot => point(500 + 440 * spot.x, 610 + 176 * spot.y)
const polar = (radius, angle) => point(radius * Math.cos(angle), radius * Math.sin(angle))
const sum = numbers => numbers.reduce((a, b) => a + b, 0)
const toPicture = element => find("#scene").getScreenCTM().inverse().multiply(element.getScreenCTM())
const originOf = element => point(0, 0).matrixTransform(toPicture(element))

// The corners of each curve in a path. A ring ends on the corner where it began.
function curvesOf(path) {
  const matrix = toPicture(path)
  return getComputedStyle(path).d.split("M").slice(1).map(curve => {
    const corners = [...curve.matchAll(/([-\d.]+) ([-\d.]+)/g)]
      .map(([, x, y]) => point(x, y).matrixTransform(matrix))
    return curve.includes("Z") ? [...corners, corners[0]] : corners
  })
}

function distanceToCurve(from, curve) {
  return Math.min(...curve.slice(1).map((end, i) => {
    const start = curve[i], dx = end.x - start.x, dy = end.y - start.y
    const along = ((from.x - start.x) * dx + (from.y - start.y) * dy) / (dx * dx + dy * dy)
    const part = Math.max(0, Math.min(along, 1))
    return distance(from, point(start.x + part * dx, start.y + part * dy))
  }))
}

function boxBetween(matrix, left, top, right, bottom) {
  const first = point(left, top).matrixTransform(matrix), last = point(right, bottom).matrixTransform(matrix)
  return new DOMRect(first.x, first.y, last.x - first.x, last.y - first.y)
}

// The box around a shape and its outline.
function outlinedBox(shape) {
  const { x, y, width, height } = shape.getBBox(), edge = parseFloat(getComputedStyle(shape).strokeWidth) / 2
  return boxBetween(toPicture(shape), x - edge, y - edge, x + width + edge, y + height + edge)
}

// What isn't cut off by the theater's edges or the window's.
function visibleBox() {
  const { left, top, right, bottom } = find(".theater").getBoundingClientRect()
  return boxBetween(find("#scene").getScreenCTM().inverse(),
    Math.max(left, 0), Math.max(top, 0), Math.min(right, innerWidth), Math.min(bottom, innerHeight))
}

const patterns = ["halo", "seesaw", "clover", "star"]
const dashesOf = pattern => curvesOf(find(`.lines[data-pattern=${pattern}]`))
const levelOf = pattern => Number(find(`.meter[data-pattern=${pattern}] .level`).textContent)

// Playing

localStorage.clear()

function sendKey(type, key, code) {
  find("main").dispatchEvent(new KeyboardEvent(type, { key, code, bubbles: true }))
}

async function click(label) {
  findAll("button").find(button => button.textContent == label).click()
  await skip(0.1)
}

// A page test sends these two events together, but a browser may send only one.
const waysToLeave = [
  ["leaving the window", () => window.dispatchEvent(new FocusEvent("blur"))],
  ["hiding the page", () => document.dispatchEvent(new Event("visibilitychange", { bubbles: true }))],
]

async function steerTo(target) {
  const { x, y } = target.matrixTransform(find("#scene").getScreenCTM())
  find("#scene").dispatchEvent(new PointerEvent("pointermove", { clientX: x, clientY: y, bubbles: true }))
  await skip(1.2)
}

async function dive() {
  sendKey("keydown", " ", "Space")
  do await skip(0.1); while (find("#flea").dataset.pose == "diving")
  sendKey("keyup", " ", "Space")
}

// Where the other patterns' lines cross.
const feedingSpots = {
  halo: point(500, 610),
  seesaw: point(772.8, 610),
  clover: point(636.4, 704.5),
  star: point(500, 719.1),
}

// Dives whenever the pattern's tag promises a good gain, until it has reached this level.
async function feed(pattern, level) {
  if (levelOf(pattern) >= level) return
  await steerTo(feedingSpots[pattern])
  while (levelOf(pattern) < level) {
    const gain = Number(find(`.tag[data-pattern=${pattern}] .change`).textContent.replace("▲", ""))
    await (gain >= 6 ? dive() : skip(0.1))
  }
}

async function feedAll(level) {
  while (patterns.some(pattern => levelOf(pattern) < level)) {
    for (const pattern of ["clover", "star", "seesaw", "halo"]) await feed(pattern, 90)
  }
}

// Feeds a pattern, and lets it fade to just this level.
async function sound(pattern, level) {
  await feed(pattern, level + 1)
  while (levelOf(pattern) > level) await skip(0.1)
}
