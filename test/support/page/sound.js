// Has Chromium's own Web Audio render the page's sound in step with the frames, and listens to it.

const sampleRate = 48000
const longestRecording = 150

const RealAudioContext = AudioContext
let speaker = null

// What the browser does when it's asked for sound: "agree", "refuse" or "ignore".
let answer = "agree"

window.AudioContext = class extends OfflineAudioContext {
  #state = "suspended"
  #renderedMs = 0
  #recording = null

  constructor() {
    super(2, longestRecording * sampleRate, sampleRate)
    speaker = this

    // Rendering stops at every frame, which is none of the page's business.
    this.addEventListener("statechange", event => event.isTrusted && event.stopImmediatePropagation())
  }

  get state() { return this.#state }

  async resume() {
    await null
    if (answer === "refuse") throw new DOMException("No sound for now", "InvalidStateError")
    if (answer === "ignore") await new Promise(() => {})
    this.become("running")
  }

  become(state) {
    if (state === this.#state) return
    this.#state = state
    this.dispatchEvent(new Event("statechange"))
  }

  // As in a browser, the sound's clock moves only while the sound is running.
  async render(ms) {
    if (this.#state !== "running" || ms === 0) return
    this.#renderedMs += ms
    const reached = super.suspend((this.#renderedMs * sampleRate / 1000 - 1) / sampleRate)
    if (this.#recording) super.resume()
    else this.#recording = this.startRendering()
    await reached
  }

  // Ends the recording, and returns what reached the output.
  async finish() {
    if (this.#recording) super.resume()
    return new Recording(await (this.#recording ?? this.startRendering()))
  }
}

// Every note that the page has started, with its time by the sound's clock.
const notes = []

// A wind-up and a strike are each known by the pitch of their main tone.
function nameOf(pitch) {
  for (const period of [2, 3, 4, 5, 6]) {
    if (Math.abs(pitch - 1.8 * 588 / period) < 0.01) return `wind-up ${period}`
    if (Math.abs(pitch - 1.1 * 588 / period) < 0.01) return `strike ${period}`
  }
}

spyOn(AudioParam, "setValueAtTime", (param, value) => param.firstValue ??= value)
for (const type of [OscillatorNode, AudioBufferSourceNode]) {
  spyOn(type, "start", (source, time) => {
    notes.push({ name: nameOf(source.frequency?.firstValue), time, state: source.context.state })
  })
}

// Has the browser stop the sound, and returns when it did so by the sound's clock.
async function stopSound(state = "suspended") {
  speaker.become(state)
  await settle()
  return speaker.currentTime
}

async function restoreSound() {
  speaker.become("running")
  await settle()
}

// Expects just these beats to have been played since the sound stopped at this time, with nothing
// ahead of them at the output. Returns their notes.
async function expectBeatsSince(time, names) {
  const beats = notes.filter(note => note.name && note.time >= time)
  const found = beats.map(note => note.name).join(", ")
  expect(found === names.join(", "), `${names.join(", ")}, but got ${found}`)
  const output = await recording()
  expect(output.isSilent(time, beats[0].time), "nothing to be left over from before the stop")
  expect(!output.isSilent(beats[0].time, beats.at(-1).time), "the wind-up to reach the output")
  return beats
}

// Times are in seconds by the sound's clock.
class Recording {
  constructor(buffer) { this.channels = [buffer.getChannelData(0), buffer.getChannelData(1)] }

  samples(from, to, channel = 0) {
    return this.channels[channel].subarray(Math.round(from * sampleRate), Math.round(to * sampleRate))
  }

  peak(from, to, channel = 0) {
    return this.samples(from, to, channel).reduce((most, it) => Math.max(most, Math.abs(it)), 0)
  }

  isSilent(from, to) { return this.peak(from, to, 0) + this.peak(from, to, 1) === 0 }

  // A strike's peak, the seconds that it takes to fall 40 dB from that, and the share of its energy
  // that's above about 3 kHz.
  strikeAt(time) {
    const [samples, peak] = [this.samples(time, time + 1), this.peak(time, time + 1)]
    const energy = values => values.reduce((sum, it) => sum + it * it, 0)
    return {
      peak,
      seconds: samples.findLastIndex(it => Math.abs(it) > peak / 100) / sampleRate,
      highShare: energy(highPass(highPass(highPass(samples)))) / energy(samples),
    }
  }
}

function highPass(samples) {
  let low = 0
  return samples.map(it => it - (low += 0.33 * (it - low)))
}

async function recording() {
  expect(speaker, "the page to have asked for sound")
  return speaker.finish()
}
