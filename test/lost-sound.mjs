#!/usr/bin/env node
// Has the browser stop and restore the built page's sound.
import { runTests, test } from "./support/chromium.mjs"

for (const state of ["suspended", "interrupted"]) {
  test(`the band holds when the sound is ${state}, and carries on with a wind-up`, async state => {
    await beginShow()
    await wait(3.2)
    const before = await picture()
    const stopped = await stopSound(state)
    await wait(10)
    expect(textOf("dialog p") === "The band is holding at 3.", "the band to hold at 3")
    expect(count() === 3 && await picture() === before, "the count and the stage to be unchanged")
    await click("Carry on")
    await wait(1)
    expect(await picture() !== before, "the show to go on")
    await expectBeatsSince(stopped, ["wind-up 2", "wind-up 4", "strike 2", "strike 4"])
  }, state)
}

test("a muted show goes on, and Unmute brings the sound back without what was missed", async () => {
  await beginShow()
  await wait(1)
  await click("Mute")
  await wait(2.2)
  const stopped = await stopSound()
  await wait(10)
  expect(!isPaused() && count() === 13, "the show to have gone on to 13")
  await click("Unmute")
  await wait(1)
  expect(!isPaused() && count() === 14, "the show to have gone on to 14")
  await expectBeatsSince(stopped, ["wind-up 2", "strike 2"])
})

for (const moment of [19.72, 19.96]) {
  test(`sound that comes back by itself at ${moment} gives the wind-up again`, async moment => {
    await beginShow()
    await wait(3.2)
    answer = "refuse"
    const stopped = await stopSound()
    await wait(1)
    expect(isPaused(), "a pause")
    await click("Carry on")
    await wait(moment - 3.2)
    expect(!isPaused() && count() === 19, "the show to have gone on to 19")
    await restoreSound()
    await wait(0.4)
    const drums = [2, 4, 5]
    const names = [...drums.map(it => `wind-up ${it}`), ...drums.map(it => `strike ${it}`)]
    const beats = await expectBeatsSince(stopped, names)
    expect(beats[3].time - beats[2].time >= 0.125, "the strikes to wait for their wind-up")
  }, moment)
}

test("the rest of a fanfare that was cut off isn't played at the encore", async () => {
  await beginShow()
  await playUntil(isOver)
  await frame()
  const stopped = await stopSound()
  await wait(1)
  await click("Encore")
  await wait(1)
  expect((await recording()).isSilent(stopped, stopped + 1), "silence before the first piece")
})

test("a loss pauses the show even if the sound is back by the next frame", async () => {
  await beginShow()
  await stopSound()
  await restoreSound()
  await frame()
  expect(isPaused(), "a pause")
})

// A page that's out of sight has no frames in which to notice a loss.
for (const [before, after] of [["Pause", "Carry on"], ["Pause", "Start over"], ["Mute", "Unmute"]]) {
  test(`a loss between ${before} and ${after} doesn't pause the show`, async ([before, after]) => {
    await beginShow()
    await click(before)
    await stopSound()
    await click(after)
    await wait(0.2)
    expect(!isPaused() && speaker.state === "running", "the show to go on, with its sound")
  }, [before, after])
}

test("a flash that fell due in the frame before the sound came back isn't heard", async () => {
  await beginShow()
  await click("Mute")
  await playUntil(() => count() === 59)
  await stopSound()
  answer = "ignore"
  await click("Unmute")
  await playUntil(() => count() === 60, frameMs)
  await wait(0.2)
  await restoreSound()
  await frame(6 * frameMs)
  expect(phase() === "frozen", "the flash to have gone off")
  expect(notes.length === 2, "no note but the two of the first piece's knock")
})

// This one runs in real time, so it waits for each thing and doesn't say when it must happen.
test("the browser's own context is heard, pauses the show, and is heard again", async () => {
  let meter
  window.AudioContext = class extends RealAudioContext {
    get destination() { return meter ??= new AnalyserNode(this, { fftSize: 2048 }) }
  }

  function isAudible() {
    const samples = new Float32Array(meter.fftSize)
    meter.getFloatTimeDomainData(samples)
    return samples.some(it => Math.abs(it) > 0.03)
  }

  async function listenUntil(condition, what) {
    for (let frames = 0; frames < 500; frames++) {
      await frame()
      await new Promise(done => setTimeout(done, frameMs))
      if (condition()) return
    }

    expect(false, what)
  }

  await beginShow()
  await listenUntil(isAudible, "to hear the band")
  await meter.context.suspend()
  await frame()
  expect(isPaused(), "a pause")
  await click("Carry on")
  await listenUntil(() => !isAudible(), "the sound to run again")
  await listenUntil(isAudible, "to hear the band again")
  expect(!isPaused(), "no second pause")
})

await runTests()
