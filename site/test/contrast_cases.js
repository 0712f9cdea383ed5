// What can be seen in a high-contrast theme. contrast.py runs these.

async function forceColors(theme) {
  const features = [{ name: "forced-colors", value: "active" }, { name: "prefers-color-scheme", value: theme }]
  await askChromium("Emulation.setEmulatedMedia", { features })
}

function luminance([red, green, blue]) {
  const linear = part => part <= 10 ? part / 255 / 12.92 : ((part / 255 + 0.055) / 1.055) ** 2.4
  return 0.2126 * linear(red) + 0.7152 * linear(green) + 0.0722 * linear(blue)
}

// Takes a picture, and returns a function that says whether a pixel is plain to see against the
// page. That takes a contrast of 3 to 1, which is what WCAG asks of graphics.
async function seeScreen() {
  for (const animation of document.getAnimations()) {
    if (animation.effect.getComputedTiming().endTime < Infinity) animation.finish()
  }

  const { data } = await askChromium("Page.captureScreenshot")
  const picture = await createImageBitmap(new Blob([Uint8Array.from(atob(data), it => it.charCodeAt(0))]))
  const pen = new OffscreenCanvas(picture.width, picture.height).getContext("2d", { willReadFrequently: true })
  pen.drawImage(picture, 0, 0)
  const page = luminance(getComputedStyle(find("aside")).backgroundColor.match(/\d+/g).map(Number))
  return (x, y) => {
    const pixel = luminance(pen.getImageData(Math.floor(x), Math.floor(y), 1, 1).data)
    return (Math.max(pixel, page) + 0.05) / (Math.min(pixel, page) + 0.05) >= 3
  }
}

const range = (from, to) => Array.from({ length: Math.ceil(to - from) }, (_, i) => from + i)
const boxOf = selector => find(selector).getBoundingClientRect()

// The bar is plain from the start of its meter to its level, and nothing but an outline is after it.
function expectBar(isPlain, pattern) {
  const track = boxOf(`[data-pattern=${pattern}] .track`), y = track.top + track.height / 2
  const end = track.left + track.width * levelOf(pattern) / 100
  expect(range(track.left + 2, end - 2).every(x => isPlain(x, y)), `${pattern}'s bar runs to ${levelOf(pattern)}`)
  expect(range(end + 2, track.right - 2).filter(x => isPlain(x, y)).length <= 3, `${pattern}'s bar stops there`)
}

// The top of the box is plain all along, and has a gap under it to set it off from the bar.
function expectBox(isPlain, pattern) {
  const box = boxOf(`[data-pattern=${pattern}] .band`), top = Math.round(box.top)
  expect(range(box.left + 5, box.right - 5).every(x => isPlain(x, top) && !isPlain(x, top + 1)), `${pattern} has a box`)
}

// Whether a circle can be seen all the way round a prize, where its glass would be.
function hasGlobe(isPlain, prize) {
  const toScreen = prize.getScreenCTM()
  return range(0, 24).every(step => [33, 34, 35, 36, 37].some(radius => {
    const { x, y } = polar(radius, step * Math.PI / 12).matrixTransform(toScreen)
    return isPlain(x, y)
  }))
}

const globesSeen = isPlain => findAll(".prize").filter(it => hasGlobe(isPlain, it)).map(it => it.dataset.prize)

for (const theme of ["dark", "light"]) {
  test(`in a ${theme} theme, Halo's bar is seen short of its box at 28, and inside it at 43`, async () => {
    await forceColors(theme)
    for (const level of [28, 43]) {
      // Seesaw keeps the glass from shattering, which would take the box away.
      if (level == 43) await feed("seesaw", 60)
      await sound("halo", level)
      const isPlain = await seeScreen()
      expectBar(isPlain, "halo")
      expectBox(isPlain, "halo")
    }
  })

  test(`in a ${theme} theme, six globes are seen once the sugar cube is free`, async () => {
    await forceColors(theme)
    await feed("halo", 45)
    await skip(1)
    const seen = globesSeen(await seeScreen())
    expect(`${seen}` == "cherry,key,feather,gem,moon,crown", `the globes are those six, and not [${seen}]`)
  })
}

for (const theme of ["dark", "light"]) {
  for (const [width, height] of [[1280, 800], [320, 454], [320, 256]]) {
    test(`every bar, box and globe is seen in a ${theme} theme, at ${width} by ${height}`, async () => {
      await forceColors(theme)

      // The crown's glass outlasts all of these sounds, so its boxes stay.
      find("[aria-label='Go for the crown']").click()
      for (const [fed, level] of [["halo", 0], ["seesaw", 60], ["star", 90], ["clover", 30], ["halo", 20]]) {
        await feed(fed, level)
        await skip(1)
        const isPlain = await seeScreen()
        for (const pattern of patterns) {
          expectBar(isPlain, pattern)
          expectBox(isPlain, pattern)
        }

        const inGlass = findAll(".prize:has(.glass)").map(it => it.dataset.prize), seen = globesSeen(isPlain)
        expect(`${seen}` == `${inGlass}`, `the globes are [${inGlass}], and not [${seen}]`)
      }

      expect(findAll(".glass").length < 7, "a prize was freed")
    }, [width, height])
  }

  test(`in a ${theme} theme, each bar on the shelf stands out from its button`, async () => {
    await forceColors(theme)
    const isPlain = await seeScreen()
    const bars = findAll(".least").map(it => it.getBoundingClientRect()).filter(bar => bar.height > 0)
    expect(bars.length == 14, "show 1 has 14 bars")
    for (const bar of bars) {
      // The chosen prize's button has a color of its own, which shows above its bars.
      const isButtonPlain = isPlain(bar.left, bar.bottom - 25)
      const row = range(bar.left - 1, bar.right + 1).map(x => isPlain(x, bar.top + bar.height / 2))
      expect(row.some(it => it != isButtonPlain), `the bar at ${bar.left.toFixed()} is seen`)
    }
  })
}
