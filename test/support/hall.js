// Runs in the page before the game does. It hands out the frames, and has Chromium's own Web Audio
// render the page's sound in step with them, so that a busy machine hears just what an idle one does.

const sampleRate = 48000
const longestRecording = 150

// Web Audio renders 128 samples at a time, and this is a whole number of those.
const frameMs = 40

function expect(condition, what) {
  if (!condition) throw Error(`expected ${what}`)
}

// Every run gets the same furniture.
let draws = 0
crypto.getRandomValues = array => array.fill(++draws)

// Gives the first show this seed, which is its draw modulo a million.
function chooseSeed(seed) { draws = 1_000_000 + seed - 1 }

// The frames

let clockMs = 0
let awaitingFrame = []
window.requestAnimationFrame = callback => awaitingFrame.push(callback)

// Lets the page finish whatever it has begun.
const settle = () => scheduler.postTask(() => {}, { priority: "background" })

async function frame(ms = frameMs) {
  clockMs += ms
  await speaker?.render(ms)
  for (const callback of awaitingFrame.splice(0)) callback(clockMs)
  await settle()
}

async function wait(seconds) {
  for (let ms = 0; ms < Math.round(seconds * 1000); ms += frameMs) await frame()
}

async function pageIsReady() {
  while (!button("Rehearsal") || awaitingFrame.length === 0) await new Promise(setTimeout)
  await wait(0.2)
}

// The first frame after five seconds away is that long.
async function pageIsBack() {
  expect(clockMs > 0, "the browser to have kept the page")
  while (document.hidden) await new Promise(setTimeout)
  await frame(5000)
}

async function resize(width, height) {
  askForScreen(JSON.stringify({ width, height }))
  while (innerWidth !== width || innerHeight !== height) await new Promise(setTimeout)
}

// The picture

// Painting is most of a frame's time, so it's left out except for a picture.
let isPainted = () => false
for (const method of ["fill", "fillRect", "fillText", "stroke", "strokeText", "clip"]) {
  const paint = CanvasRenderingContext2D.prototype[method]
  CanvasRenderingContext2D.prototype[method] = function (...args) {
    if (isPainted(method)) paint.apply(this, args)
  }
}

async function paintOnly(filter) {
  isPainted = filter
  await frame(0)
  isPainted = () => false
}

async function picture() {
  await paintOnly(() => true)
  return document.querySelector(".stage").toDataURL()
}

// Where in the window the latest frame put this point of the stage, which is in meters.
function inWindow(x, y) {
  const stage = document.querySelector(".stage")
  const [box, at] = [stage.getBoundingClientRect(), stage.getContext("2d").getTransform().transformPoint({ x, y })]
  return { x: box.x + at.x * box.width / stage.width, y: box.y + at.y * box.width / stage.width }
}

// Unlike the scenery, the drums and the furniture are each painted between a save and a restore.
let saves = 0
spyOn(CanvasRenderingContext2D, "save", () => saves++)
spyOn(CanvasRenderingContext2D, "restore", () => saves--)

// The box in the window around the drums and all the furniture that's level with them or higher.
async function boxOfDrumsAndFurniture() {
  const stage = document.querySelector(".stage")
  const pen = stage.getContext("2d")
  pen.reset()
  await paintOnly(method => saves > 0 && !method.endsWith("Text"))
  const { top, width } = stage.getBoundingClientRect()
  const [step, bottom] = [width / stage.width, inWindow(0, -0.62).y]
  const { data } = pen.getImageData(0, 0, stage.width, Math.floor((bottom - top) / step))
  const box = { left: Infinity, top: Infinity, right: -Infinity, bottom }
  for (let pixel = 0; pixel < data.length / 4; pixel++) {
    if (data[4 * pixel] === 0) continue
    const [x, y] = [(pixel % stage.width + 0.5) * step, top + (Math.floor(pixel / stage.width) + 0.5) * step]
    Object.assign(box, { left: Math.min(box.left, x), top: Math.min(box.top, y), right: Math.max(box.right, x) })
  }

  expect(box.left < inWindow(-2.2, 0).x && box.right > inWindow(2.2, 0).x, "the drums to be painted")
  return box
}

// The player

const textOf = selector => document.querySelector(selector)?.textContent
const button = label => [...document.querySelectorAll("button")].find(it => it.textContent === label)

const count = () => Number(textOf(".dial span"))
const isPaused = () => Boolean(button("Carry on"))
const isOver = () => Boolean(button("Encore"))

// Plays without a pause, in long frames unless it's told otherwise, since that's quick.
async function playUntil(condition, ms = 6 * frameMs) {
  for (let frames = 0; !condition(); frames++) {
    expect(frames < 500, `the show to get on, but the count is ${count()}`)
    await frame(ms)
    expect(!isPaused(), `no pause, but the band is holding at ${count()}`)
  }
}

async function click(label) {
  button(label).click()
  await settle()
}

// Lowers the piece from the top of the window, this many meters right of the middle.
async function setDown(x) {
  const stage = document.querySelector(".stage")
  stage.dispatchEvent(new PointerEvent("pointermove", { clientX: inWindow(x, 0).x, clientY: 0 }))
  stage.dispatchEvent(new KeyboardEvent("keydown", { key: " " }))
  await settle()
}

async function startOver() {
  await click("Pause")
  await click("Start over")
  await wait(0.2)
}

// The first piece goes on the five-drum and the six-drum, so it makes no noise before count five.
async function beginShow(kind = "Rehearsal") {
  await click(kind)
  await wait(0.2)
  await setDown(1.5)
}

// The sound

const RealAudioContext = AudioContext
let speaker = null

// What the browser does when it's asked for sound: "agree", "refuse" or "ignore".
let answer = "agree"

window.AudioContext = class extends OfflineAudioContext {
  #state = "suspended"
  #renderedMs = 0
  #recording = null

  constructor() {
    super(2, longestRecording * sampleRate, sampleRate)
    speaker = this

    // Rendering stops at every frame, which is none of the page's business.
    this.addEventListener("statechange", event => event.isTrusted && event.stopImmediatePropagation())
  }

  get state() { return this.#state }

  async resume() {
    await null
    if (answer === "refuse") throw new DOMException("No sound for now", "InvalidStateError")
    if (answer === "ignore") await new Promise(() => {})
    this.become("running")
  }

  become(state) {
    if (state === this.#state) return
    this.#state = state
    this.dispatchEvent(new Event("statechange"))
  }

  // As in a browser, the sound's clock moves only while the sound is running.
  async render(ms) {
    if (this.#state !== "running" || ms === 0) return
    this.#renderedMs += ms
    const reached = super.suspend((this.#renderedMs * sampleRate / 1000 - 1) / sampleRate)
    if (this.#recording) super.resume()
    else this.#recording = this.startRendering()
    await reached
  }

  // Ends the recording, and returns what reached the output.
  async finish() {
    if (this.#recording) super.resume()
    return new Recording(await (this.#recording ?? this.startRendering()))
  }
}

// Every note that the page has started, with its time by the sound's clock.
const notes = []

function spyOn(type, method, spy) {
  const real = type.prototype[method]
  type.prototype[method] = function (...args) {
    spy(this, ...args)
    return real.apply(this, args)
  }
}

// A wind-up and a strike are each known by the pitch of their main tone.
function nameOf(pitch) {
  for (const period of [2, 3, 4, 5, 6]) {
    if (Math.abs(pitch - 1.8 * 588 / period) < 0.01) return `wind-up ${period}`
    if (Math.abs(pitch - 1.1 * 588 / period) < 0.01) return `strike ${period}`
  }
}

spyOn(AudioParam, "setValueAtTime", (param, value) => param.firstValue ??= value)
for (const type of [OscillatorNode, AudioBufferSourceNode]) {
  spyOn(type, "start", (source, time) => {
    notes.push({ name: nameOf(source.frequency?.firstValue), time, state: source.context.state })
  })
}

// Has the browser stop the sound, and returns when it did so by the sound's clock.
async function stopSound(state = "suspended") {
  speaker.become(state)
  await settle()
  return speaker.currentTime
}

async function restoreSound() {
  speaker.become("running")
  await settle()
}

// Expects just these beats to have been played since the sound stopped at this time, with nothing
// ahead of them at the output. Returns their notes.
async function expectBeatsSince(time, names) {
  const beats = notes.filter(note => note.name && note.time >= time)
  const found = beats.map(note => note.name).join(", ")
  expect(found === names.join(", "), `${names.join(", ")}, but got ${found}`)
  const output = await recording()
  expect(output.isSilent(time, beats[0].time), "nothing to be left over from before the stop")
  expect(!output.isSilent(beats[0].time, beats.at(-1).time), "the wind-up to reach the output")
  return beats
}

// Times are in seconds by the sound's clock.
class Recording {
  constructor(buffer) { this.channels = [buffer.getChannelData(0), buffer.getChannelData(1)] }

  samples(from, to, channel = 0) {
    return this.channels[channel].subarray(Math.round(from * sampleRate), Math.round(to * sampleRate))
  }

  peak(from, to, channel = 0) {
    return this.samples(from, to, channel).reduce((most, it) => Math.max(most, Math.abs(it)), 0)
  }

  isSilent(from, to) { return this.peak(from, to, 0) + this.peak(from, to, 1) === 0 }

  // A strike's peak, the seconds that it takes to fall 40 dB from that, and the share of its energy
  // that's above about 3 kHz.
  strikeAt(time) {
    const [samples, peak] = [this.samples(time, time + 1), this.peak(time, time + 1)]
    const energy = values => values.reduce((sum, it) => sum + it * it, 0)
    return {
      peak,
      seconds: samples.findLastIndex(it => Math.abs(it) > peak / 100) / sampleRate,
      highShare: energy(highPass(highPass(highPass(samples)))) / energy(samples),
    }
  }
}

function highPass(samples) {
  let low = 0
  return samples.map(it => it - (low += 0.33 * (it - low)))
}

async function recording() {
  expect(speaker, "the page to have asked for sound")
  return speaker.finish()
}
