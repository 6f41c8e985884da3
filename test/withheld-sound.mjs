#!/usr/bin/env node
// Plays the built page in browsers that give it little or no sound.
import { runTests, test } from "./support/chromium.mjs"

for (const lack of ["has no Web Audio", "can't open its sound", "ignores requests", "refuses"]) {
  test(`a show is played to its score without a pause in a browser that ${lack}`, async lack => {
    if (lack === "has no Web Audio") delete window.AudioContext
    if (lack === "can't open its sound") {
      window.AudioContext = function () { throw new DOMException("No device", "NotSupportedError") }
    }

    answer = lack === "refuses" ? "refuse" : "ignore"
    await beginShow()
    await playUntil(isOver)
  }, lack)
}

test("a browser that takes the sound away as soon as it's given pauses the show once", async () => {
  await beginShow()
  await wait(1.96)
  await stopSound()
  await frame()
  await click("Carry on")
  await wait(0.08)
  await stopSound()
  await playUntil(isOver)
})

test("a muted show isn't held up by sound that flickers", async () => {
  await beginShow()
  await click("Mute")
  for (let flickers = 0; flickers < 30; flickers++) {
    await stopSound()
    await restoreSound()
    await wait(0.08)
  }

  expect(!isPaused() && count() === 2, "the show to have gone on to 2")
})

test("the moment that sound takes to start is no loss", async () => {
  answer = "ignore"
  await beginShow()
  await wait(1)
  await restoreSound()
  await wait(1.2)
  expect(!isPaused() && count() === 2, "the show to have gone on to 2")
  await expectBeatsSince(0, ["wind-up 2", "strike 2"])
})

await runTests()
