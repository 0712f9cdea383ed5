// An ear for listen_cases.js. The browser's own Web Audio renders whatever the game builds, but only
// when a case listens, so it sounds the same on any machine.

const sampleRate = 24000
const sampleCount = 16384

// The time that a change of volume is given to arrive, and that's then listened to.
const settlingSeconds = 0.1
const listeningSeconds = sampleCount / sampleRate

const contexts = []
let sourcesStarted = 0

window.AudioContext = class extends OfflineAudioContext {
  #ear = new AnalyserNode(this, { fftSize: sampleCount })
  #hasBegun = false
  #isSuspended = false

  constructor() {
    super(1, 300 * sampleRate, sampleRate)
    this.#ear.connect(super.destination)
    contexts.push(this)
  }

  get destination() { return this.#ear }

  // A phone suspends sound for a call, until the page resumes it.
  async suspend() { this.#isSuspended = true }
  async resume() { this.#isSuspended = false }

  async render(seconds) {
    const samples = new Float32Array(sampleCount)
    if (this.#isSuspended) return samples

    const stopped = super.suspend(this.currentTime + seconds)
    if (this.#hasBegun) super.resume(); else super.startRendering()
    this.#hasBegun = true
    await stopped
    this.#ear.getFloatTimeDomainData(samples)
    return samples
  }
}

for (const { prototype } of [AudioScheduledSourceNode, AudioBufferSourceNode]) {
  const start = prototype.start
  prototype.start = function (...times) {
    sourcesStarted++
    start.apply(this, times)
  }
}

// Returns the samples of what's sounding now. The game stands still meanwhile.
async function listen() {
  await scheduler.postTask(() => {})
  expect(contexts.length == 1, `the page has one AudioContext, and not ${contexts.length}`)
  return contexts[0].render(settlingSeconds + listeningSeconds)
}

const peakOf = samples => samples.reduce((peak, sample) => Math.max(peak, Math.abs(sample)), 0)

// The amplitude at one frequency. The Hann window keeps out any that's more than 4 Hz away.
function amplitudeAt(hertz, samples) {
  let real = 0, imaginary = 0
  samples.forEach((sample, i) => {
    const weighted = sample * (1 - Math.cos(2 * Math.PI * i / sampleCount))
    real += weighted * Math.cos(2 * Math.PI * hertz * i / sampleRate)
    imaginary += weighted * Math.sin(2 * Math.PI * hertz * i / sampleRate)
  })
  return 2 * Math.hypot(real, imaginary) / sampleCount
}
