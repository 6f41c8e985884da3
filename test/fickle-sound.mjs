#!/usr/bin/env node
// Draws what the browser and the player do to the built page's sound, and checks what's heard. The
// arguments choose other seeds: the first, and how many.
import { runTests, test } from "./support/chromium.mjs"

async function playFickleShow(seed) {
  const below = bound => (seed = (seed * 48271 + 11) % 2147483647) % bound
  const pick = choices => choices[below(choices.length)]
  const isOn = () => speaker.state === "running"
  const isMuted = () => Boolean(button("Unmute"))

  // For each stop, its time by the sound's clock and how many notes had been started.
  const stops = []

  // Whether a loss since the last frame may pause the show, and whether it must.
  let mayPause = false
  let mustPause = false

  // How long the show has played with unbroken sound, and whether a loss has ever paused it.
  let heardMs = 0
  let hasBeenPaused = false

  async function checkedFrame() {
    const [wasPaused, lastCount, earlier] = [isPaused(), count(), notes.length]
    await frame()
    if (isPaused() && !wasPaused) {
      expect(mayPause, "a pause only for a new loss in an unmuted show")
      hasBeenPaused = true
    }

    if (mustPause) expect(isPaused(), "a loss to pause the show")
    if (isPaused()) expect(count() === lastCount, "the band to hold")
    if (count() > lastCount && isOn() && !isMuted()) {
      const struck = notes.slice(earlier).filter(note => note.name?.startsWith("strike"))
      const due = [2, 3, 4, 5, 6].filter(period => count() % period === 0)
      expect(struck.length === due.length, `every strike on ${count()} to be heard`)
    }

    if (isOn() && !isPaused()) heardMs += frameMs
    mayPause = mustPause = false
  }

  async function stop() {
    if (isOn()) {
      stops.push({ time: speaker.currentTime, earlier: notes.length })
      const isNoticed = !isPaused() && !isMuted()
      mayPause ||= isNoticed
      mustPause ||= isNoticed && (hasBeenPaused ? heardMs >= 400 : heardMs > 0)
    }

    heardMs = 0
    await stopSound(pick(["suspended", "interrupted"]))
  }

  // The player's buttons are pressed at any time but within a frame of a loss that calls for a pause.
  async function press(label) {
    if (mayPause) await checkedFrame()
    if (!button(label) || isPaused() !== (label === "Carry on")) return
    await click(label)
    if (answer === "agree" && ["Carry on", "Unmute"].includes(label)) {
      expect(isOn(), `${label} to ask for the sound`)
    }
  }

  const steps = [
    stop,
    restoreSound,
    () => answer = pick(["agree", "agree", "refuse", "ignore"]),
    () => press(pick(["Mute", "Unmute", "Unmute"])),
    () => press(pick(["Pause", "Hurry"])),
    () => press("Carry on"),
    () => press("Carry on"),
    () => setDown(below(5) - 2),
  ]
  await beginShow()
  for (let step = 0; step < 150 && count() < 55; step++) {
    await pick(steps)()
    for (let frames = pick([0, 0, 1, 1, 2, 5, 12]); frames > 0; frames--) await checkedFrame()
  }

  // No note is played for a moment that passed while the sound was stopped.
  expect(notes.every(note => note.state === "running"), "no note to be left waiting for the sound")
  const end = speaker.currentTime
  const output = await recording()
  for (const { time, earlier } of stops) {
    expect(output.isSilent(time, notes[earlier]?.time ?? end), `no old note after ${time} s`)
  }

  // Every strike that's heard was heard coming, with no break in the sound.
  for (const [index, strike] of notes.entries()) {
    if (!strike.name?.startsWith("strike")) continue
    const since = stops.findLast(it => it.earlier <= index)?.earlier ?? 0
    const name = strike.name.replace("strike", "wind-up")
    const windUp = notes.slice(since, index).findLast(note => note.name === name)
    const lead = strike.time - windUp?.time
    expect(lead >= 0.125 && lead < 0.6, `a wind-up for the strike at ${strike.time} s`)
  }

  expect(stops.length > 0 && notes.some(note => note.name), "the show to have lost and had sound")
}

const [first = 1, seeds = 8] = process.argv.slice(2).map(Number)
for (let seed = first; seed < first + seeds; seed++) {
  test(`whatever the browser does to the sound, I hear just what's due (seed ${seed})`, playFickleShow, seed)
}

await runTests()
