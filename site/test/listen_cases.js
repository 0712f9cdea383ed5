// What the player hears, beside what the meters show. listen.py runs these.

// D, F, A and C.
const pitches = { halo: 146.83, seesaw: 174.61, clover: 220, star: 261.63 }

// A note's amplitude at level 100.
const fullAmplitude = 0.206

// Once the levels add up to more than this, the compressor may turn every note down alike.
const loudestUncompressed = 90
const lowestGain = 0.65

const heardLevel = (hertz, samples) => 100 * amplitudeAt(hertz, samples) / fullAmplitude

async function expectMetersHeard(when) {
  const samples = await listen()
  const notes = patterns.map(pattern => heardLevel(pitches[pattern], samples))
  const total = sum(patterns.map(levelOf))
  const gain = total <= loudestUncompressed ? 1 : Math.max(lowestGain, Math.min(sum(notes) / total, 1))
  expect(peakOf(samples) < 1, `${when}, the sound doesn't clip`)

  patterns.forEach((pattern, i) => {
    // A meter rounds, and the sizzle's noise adds a little at every pitch.
    const level = levelOf(pattern), allowed = 0.6 + level / 60
    expectWithin(allowed, Math.abs(notes[i] / gain - level), `${when}, ${pattern}'s note`)

    // This is the strongest overtone. It grows with the square of the level.
    const overtone = heardLevel(2.76 * pitches[pattern], samples) / gain
    expectWithin(allowed, Math.abs(overtone - 0.24 * level ** 2 / 100), `${when}, ${pattern}'s overtone`)
  })
}

async function expectSilence(when) {
  const peak = peakOf(await listen())
  expect(peak < 1e-4, `${when}, there's silence (${peak})`)
}

test("a silent gong makes no sound", async () => {
  await skip(0.2)
  await expectSilence("before she lands")
})

for (const pattern of patterns) {
  test(`${pattern} is heard at its own pitch, as loudly as its meter says`, async () => {
    await feed(pattern, 30)
    await expectMetersHeard("once it's fed")
  })
}

test("the sound follows every dive from a whisper to a roar, and fades with the meters", async () => {
  // The golden angle spreads her landings around the gong, so they damp as well as feed.
  for (let i = 0; i < 12; i++) {
    if (i % 4 == 3) await feedAll(7 * i)
    await steerTo(atRest(polar(0.8, 2.4 * i)))
    await dive()
    await expectMetersHeard(`after dive ${i}`)
  }

  await feedAll(75)
  await expectMetersHeard("at a roar")
  await skip(35)
  await expectMetersHeard("after it has faded")
})

test("landings, breaking glass and a prize add no sound of their own", async () => {
  await skip(0.2)
  const sourcesAtFirst = sourcesStarted
  await feed("halo", 50)
  await skipUntil(() => find(".prize-ring"))
  await expectMetersHeard("as the glass breaks")

  await skipUntil(() => find("#flea").dataset.pose == "leaping")
  await steerTo(originOf(find(".prize-ring")))
  await skipUntil(() => find(".taken"))
  await expectMetersHeard("as she takes the prize")
  expect(sourcesStarted == sourcesAtFirst, "nothing has started to sound since the first note")
})

test("taking a dive back brings back the sound from before it", async () => {
  await dive()
  await expectMetersHeard("after the first dive")
  await click("Take back")
  await expectSilence("once that's taken back")

  await feedAll(50)
  await dive()
  await click("Take back")
  await expectMetersHeard("once a dive on a loud gong is taken back")
})

const waysToSilence = [
  ["pausing", () => click("Pause"), () => click("Resume")],
  ...waysToLeave.map(([way, leave]) => [way, leave, () => click("Resume")]),
  ["the sound switch", () => click("Sound"), () => click("Sound")],
]

for (const [way, silence, bringBack] of waysToSilence) {
  test(`${way} silences a loud gong, until it's undone`, async () => {
    await feedAll(50)
    await expectMetersHeard("at first")
    await silence()
    await skip(0.5)
    await expectSilence("afterward")
    await bringBack()
    await expectMetersHeard("once it's undone")
  })
}

const waysBackIntoPlay = [
  ["Resume", () => click("Resume")],
  ["the P key", () => sendKey("keydown", "p", "KeyP")],
  ["starting over", () => click("Start over").then(() => click("Yes, start over"))],
]

for (const [way, playOn] of waysBackIntoPlay) {
  test(`${way} brings back the sound after a phone has suspended it`, async () => {
    await feed("halo", 30)
    await click("Pause")
    await contexts[0].suspend()
    await playOn()
    await feed("halo", 30)
    await expectMetersHeard("back in play")
  })
}

// Playing for seven prizes would take too long, so they arrive as if from another tab.
async function reachFinale() {
  const collected = ["sugar", "cherry", "key", "feather", "gem", "moon", "crown"]
  localStorage.setItem("game", JSON.stringify({ progress: { collected, seconds: 250 } }))
  await skipUntil(() => find("#finale"))
  await click("Resume")
}

test("Play again brings back the sound after a phone has suspended it at the finale", async () => {
  await reachFinale()
  await contexts[0].suspend()
  await click("Play again")
  await feed("halo", 30)
  await expectMetersHeard("in the next game")
})

test("Next show silences a loud gong, and Play brings the sound back", async () => {
  await reachFinale()
  await feed("halo", 60)
  await expectMetersHeard("at the finale")
  await click("Next show")
  await skip(0.5)
  await expectSilence("in the next show")
  await contexts[0].suspend()
  await click("Play")
  await feed("halo", 30)
  await expectMetersHeard("once it's played")
})
