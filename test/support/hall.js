// Runs in the page before the game does. It hands out the frames, and has Chromium's own Web Audio
// render the page's sound in step with them, so that a busy machine hears just what an idle one does.

const sampleRate = 48000
const longestRecording = 90

// Web Audio renders 128 samples at a time, and this is a whole number of those.
const frameMs = 40

function expect(condition, what) {
  if (!condition) throw Error(`expected ${what}`)
}

// Every run gets the same furniture.
let draws = 0
crypto.getRandomValues = array => array.fill(++draws)

// The frames

let clockMs = 0
let awaitingFrame = []
window.requestAnimationFrame = callback => awaitingFrame.push(callback)

// Lets the page finish whatever it has begun.
const settle = () => scheduler.postTask(() => {}, { priority: "background" })

async function frame() {
  clockMs += frameMs
  await speaker?.render(frameMs)
  for (const callback of awaitingFrame.splice(0)) callback(clockMs)
  await settle()
}

async function wait(seconds) {
  for (let ms = 0; ms < Math.round(seconds * 1000); ms += frameMs) await frame()
}

async function pageIsReady() {
  while (!button("Take the stage") || awaitingFrame.length === 0) await new Promise(setTimeout)
  await wait(0.2)
}

// The player

const textOf = selector => document.querySelector(selector)?.textContent
const button = label => [...document.querySelectorAll("button")].find(it => it.textContent === label)

async function click(label) {
  button(label).click()
  await settle()
}

// At this size of window, a meter is 100 pixels and the middle of the row is at 600.
async function setDown(x) {
  const stage = document.querySelector(".stage")
  stage.dispatchEvent(new PointerEvent("pointermove", { clientX: 600 + 100 * x, clientY: 160 }))
  stage.dispatchEvent(new KeyboardEvent("keydown", { key: " " }))
  await settle()
}

async function startOver() {
  await click("Pause")
  await click("Start over")
  await wait(0.2)
}

// The first piece goes on the five-drum and the six-drum, so it makes no noise before count five.
async function beginShow() {
  await click("Take the stage")
  await wait(0.2)
  await setDown(1.5)
}

// The sound

let speaker = null

window.AudioContext = class extends OfflineAudioContext {
  #state = "suspended"
  #renderedMs = 0
  #recording = null

  constructor() {
    super(2, longestRecording * sampleRate, sampleRate)
    speaker = this

    // Rendering stops at every frame, which is none of the page's business.
    this.addEventListener("statechange", event => event.isTrusted && event.stopImmediatePropagation())
  }

  get state() { return this.#state }

  async resume() {
    await null
    this.become("running")
  }

  become(state) {
    if (state === this.#state) return
    this.#state = state
    this.dispatchEvent(new Event("statechange"))
  }

  // As in a browser, the sound's clock moves only while the sound is running.
  async render(ms) {
    if (this.#state !== "running") return
    this.#renderedMs += ms
    const reached = super.suspend((this.#renderedMs * sampleRate / 1000 - 1) / sampleRate)
    if (this.#recording) super.resume()
    else this.#recording = this.startRendering()
    await reached
  }

  // Ends the recording, and returns what reached the output.
  async finish() {
    if (this.#recording) super.resume()
    return new Recording(await (this.#recording ?? this.startRendering()))
  }
}

// Times are in seconds by the sound's clock.
class Recording {
  constructor(buffer) { this.channels = [buffer.getChannelData(0), buffer.getChannelData(1)] }

  samples(from, to, channel = 0) {
    return this.channels[channel].subarray(Math.round(from * sampleRate), Math.round(to * sampleRate))
  }

  peak(from, to, channel = 0) {
    return this.samples(from, to, channel).reduce((most, it) => Math.max(most, Math.abs(it)), 0)
  }

  // A strike's peak, the seconds that it takes to fall 40 dB from that, and the share of its energy
  // that's above about 3 kHz.
  strikeAt(time) {
    const [samples, peak] = [this.samples(time, time + 1), this.peak(time, time + 1)]
    const energy = values => values.reduce((sum, it) => sum + it * it, 0)
    return {
      peak,
      seconds: samples.findLastIndex(it => Math.abs(it) > peak / 100) / sampleRate,
      highShare: energy(highPass(highPass(highPass(samples)))) / energy(samples),
    }
  }
}

function highPass(samples) {
  let low = 0
  return samples.map(it => it - (low += 0.33 * (it - low)))
}

async function recording() {
  expect(speaker, "the page to have asked for sound")
  return speaker.finish()
}
