#!/usr/bin/env node
// Listens to the built page's sound output, which a page test can't hear.
import { runTests, test } from "./support/chromium.mjs"

test("on a fresh page, the two-drum is heard winding up, and then striking louder", async () => {
  await beginShow()
  const start = speaker?.currentTime
  await wait(2.4)
  const output = await recording()
  const peak = (from, to, channel) => output.peak(start + from, start + to, channel)
  const [windUp, strike] = [peak(1.5, 2), peak(2, 2.1)]
  expect(peak(0.5, 1.5) === 0, "silence before the wind-up")
  expect(windUp > 0.03, `a wind-up that can be heard, but its peak is ${windUp}`)
  expect(windUp > 2 * peak(1.5, 2, 1), "the wind-up to come from the left, where the two-drum is")
  expect(strike > 2 * windUp, `a louder strike, but its peak is ${strike} against ${windUp}`)
})

test("under the piano, the two-drum is quieter, shorter and duller", async () => {
  async function strikeWithPianoAt(x, load) {
    do await startOver(); while (!textOf(".waiting li").startsWith("piano"))
    await setDown(x)
    await wait(1.96)
    expect(textOf(".loads li") === `Drum 2: ${load} kg`, `${load} kg on the two-drum`)
    await wait(0.04)
    const time = speaker.currentTime
    await click("Mute")
    await wait(2)
    await click("Unmute")
    return time
  }

  // Muting keeps later notes out of a strike's tail, and doesn't cut that short.
  await click("Rehearsal")
  const times = [await strikeWithPianoAt(1.5, 0), await strikeWithPianoAt(-2.25, 110)]
  const output = await recording()
  const [bare, laden] = times.map(time => output.strikeAt(time))
  const found = `, but got ${JSON.stringify({ bare, laden })}`

  // Each margin is wider than what the other two changes bring about by themselves.
  expect(laden.peak < 0.85 * bare.peak, "a quieter strike" + found)
  expect(laden.seconds < 0.8 * bare.seconds, "a shorter strike" + found)
  expect(laden.highShare < 0.7 * bare.highShare, "a duller strike" + found)
})

await runTests()
