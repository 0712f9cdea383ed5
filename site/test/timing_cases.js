// When the game runs, and how fast. timing.py runs these.

for (const [way, leave] of waysToLeave) {
  test(`${way} freezes the game each time, and lets go of the keys`, async () => {
    const picture = () => JSON.stringify([originOf(find("#flea")), curvesOf(find(".rim"))])
    await feed("seesaw", 30)
    for (let visit = 0; visit < 2; visit++) {
      // The key is let go in the other window, so the page never hears of it.
      sendKey("keydown", "ArrowLeft", "ArrowLeft")
      leave()
      await skip(0.1)
      expect(find("#advice h2").textContent == "Paused", "the game is paused")
      const frozen = picture(), { x } = originOf(find("#flea"))
      await skip(2)
      expect(picture() == frozen, "the flea and the metal are frozen")

      await click("Resume")
      await skip(1)
      expect(picture() != frozen, "they move again")
      expectWithin(20, Math.abs(originOf(find("#flea")).x - x), "the flea, from where she was left")
    }
  })
}

// She floats down 0.17 radii in a second, which is 61.2 units of the picture.
async function fallDuring(frameCount, millisecondsEach) {
  await skip(0.4)
  const before = originOf(find("#flea")).y
  for (let frame = 0; frame < frameCount; frame++) await playFrame(millisecondsEach)
  return originOf(find("#flea")).y - before
}

for (const rate of [25, 60, 144]) {
  test(`the game runs at its usual speed at ${rate} frames a second`, async () => {
    expectWithin(0.2, Math.abs(await fallDuring(rate, 1000 / rate) - 61.2), "her fall in a second")
  })
}

test("a stall moves the game on by only a tenth of a second", async () => {
  expectWithin(0.2, Math.abs(await fallDuring(1, 5000) - 6.1), "her fall in the stall")
})
