// What the player sees in consecutive frames. frames.py runs these.

const straightDashes = () => ["seesaw", "clover", "star"].flatMap(dashesOf)
const leftToRight = () => dashesOf("clover")[0]
const rim = () => curvesOf(find(".rim"))[0]

function expectSameCurves(curves, others, what) {
  expect(curves.length == others.length, `${what} has ${others.length} curves`)
  curves.forEach((curve, i) => {
    curve.forEach((corner, j) => expectWithin(1, distance(corner, others[i][j]), what))
  })
}

function expectSwing(heights, swing, what) {
  expectWithin(1, Math.abs(Math.min(...heights) - (610 - swing)), `the top of ${what}'s swing`)
  expectWithin(1, Math.abs(Math.max(...heights) - (610 + swing)), `the foot of ${what}'s swing`)
}

function expectAllAtLeast(level) {
  expect(patterns.every(pattern => levelOf(pattern) >= level), `every level is ${level} or more`)
}

test("a silent gong's lines run from rim to rim", async () => {
  await watch(0.5, () => {
    const ends = dashesOf("clover").map(line => [line[0], line.at(-1)])
    const expected = [[point(60, 610), point(940, 610)], [point(500, 434), point(500, 786)]]
    expectSameCurves(ends, expected, "the lines' ends")
  })
})

test("with Seesaw at 70, the left-to-right dashes swing with the rim and her shadow", async () => {
  const ownLine = dashesOf("seesaw"), ends = [], shadows = []
  await sound("seesaw", 70)
  await watch(2.5, () => {
    const end = leftToRight().at(-1), shadow = originOf(find(".shadow"))
    ends.push(end.y)
    shadows.push(shadow.y)
    expectWithin(1, distance(end, rim()[0]), "the dashes' right end, from the rim's")
    expectSameCurves(dashesOf("seesaw"), ownLine, "Seesaw's own line")
    expectWithin(1, Math.abs(shadow.x - 772.8), "her shadow, from the crossing")
    for (const line of [leftToRight(), dashesOf("star")[0], dashesOf("halo")[0]]) {
      expectWithin(1, distanceToCurve(shadow, line), "the dashes, from her shadow")
    }
  })
  expectSwing(ends, 12.6, "the right end")
  expectSwing(shadows, 11.2, "her shadow")
  await dive()
  expect(["halo", "clover", "star"].every(pattern => levelOf(pattern) == 0), "the rest are silent")
})

test("with Halo at 40, the straight dashes cross on the swinging center", async () => {
  const ownRing = dashesOf("halo"), centers = []
  await sound("halo", 40)
  await watch(3, () => {
    const center = originOf(find(".shadow"))
    centers.push(center.y)
    expectWithin(1, Math.abs(center.x - 500), "her shadow, from the center")
    for (const line of straightDashes()) {
      expectWithin(1, distance(center, line[(line.length - 1) / 2]), "the dashes, from the center")
    }
    expectSameCurves(dashesOf("halo"), ownRing, "Halo's own ring")
  })
  expectSwing(centers, 7.2, "the center")
})

test("on a loud gong the dashes lie on their bands, and a pause doesn't move them", async () => {
  await feedAll(60)
  await watch(5, () => {
    expectAllAtLeast(50)
    expectSameCurves(patterns.flatMap(dashesOf), curvesOf(find(".line-bed")), "the dashes, from their bands")
    for (const end of straightDashes().flatMap(line => [line[0], line.at(-1)])) {
      expectWithin(1, distanceToCurve(end, rim()), "a line's end, from the rim")
    }
  })

  let firstPaused
  sendKey("keydown", "p", "KeyP")
  await watch(0.05, () => { firstPaused = patterns.flatMap(dashesOf) })
  expect(find(".call-to-play").textContent == "Resume", "the game is paused")
  await new Promise(resolve => setTimeout(resolve, 1000))
  await watch(0.05, () => expectSameCurves(patterns.flatMap(dashesOf), firstPaused, "the paused dashes"))
})

// Watches every drawing keep to the spot of the metal where it was first seen, and the paint keep to
// the rim. She has to hover, since her shadow moves when she does. Returns the classes that it saw.
async function watchMetal(seconds) {
  const firstSpots = new Map(), classes = new Set()
  let lastAdvice
  await watch(seconds, () => {
    // New advice puts the crosses in new places.
    const advice = find("#advice h2").textContent
    if (advice != lastAdvice) findAll(".mark *").forEach(drawing => firstSpots.delete(drawing))
    lastAdvice = advice

    const placeOf = seeMetal()
    for (const drawing of drawingsOnMetal()) {
      const pins = pinsOf(drawing), name = drawing.closest("[class]").classList[0]
      if (!firstSpots.has(drawing)) firstSpots.set(drawing, pins.map(pin => spotSeenAt(pin, placeOf)))
      const spots = firstSpots.get(drawing)
      pins.forEach((pin, i) => expectWithin(1, distance(pin, placeOf(spots[i])), `.${name}, from its spot`))
      classes.add(name)
    }

    // The canvas's pixels are 2 units high.
    for (const x of [201, 401, 601, 801]) {
      const across = (x - 500) / 440, front = Math.sqrt(1 - across ** 2)
      const [top, foot] = paintedEdges(x)
      expectWithin(3, Math.abs(top - placeOf(point(across, -front)).y), "the paint, from the back rim")
      expectWithin(3, Math.abs(foot - placeOf(point(across, front)).y), "the paint, from the front rim")
    }
  })
  return [...classes]
}

test("everything on the gong moves with the metal, from a whisper to a roar", async () => {
  const seen = []
  for (let i = 0; i < 5; i++) {
    // Halo alone frees the sugar cube, which puts its ring on the metal.
    await (i == 0 ? feed("halo", 45) : feedAll(15 * i))

    // The golden angle spreads her landings around the gong.
    await steerTo(atRest(polar(0.3 + 0.15 * i, 2.4 * i)))
    await dive()
    seen.push(...await watchMetal(2))
  }

  for (const name of ["lines", "groove", "rope", "mark", "prize-ring", "shadow", "flash", "outcome"]) {
    expect(seen.includes(name), `.${name} was watched`)
  }
})

for (const [width, height] of [[1280, 800], [390, 800]]) {
  test(`a loud gong's tags are clear of her shadow and in view, at ${width} by ${height}`, async () => {
    // The last two are on the front edge. Around the first of them, her shadow sinks lowest.
    for (const place of [point(830, 660), point(580, 783), point(500, 786)]) {
      await feedAll(60)
      await steerTo(place)
      await watch(5, () => {
        expectAllAtLeast(50)
        const shadow = outlinedBox(find(".shadow")), view = visibleBox()
        expect(findAll(".tag rect").length >= 2, "there are tags")
        for (const tag of findAll(".tag rect").map(outlinedBox)) {
          const overlap = Math.min(
            shadow.right - tag.left, tag.right - shadow.left, shadow.bottom - tag.top, tag.bottom - shadow.top)
          const overhang = Math.max(
            view.left - tag.left, tag.right - view.right, view.top - tag.top, tag.bottom - view.bottom)
          expectWithin(0, overlap, `a tag, over her shadow at ${place.x}, ${place.y}`)
          expectWithin(0, overhang, `a tag, out of view at ${place.x}, ${place.y}`)
        }
      })
    }
  }, [width, height])
}
