#!/usr/bin/env node
// Listens to the built page's sound output, which a page test can't hear.
import { runCases } from "./support/chromium.mjs"

const cases = []
const test = (title, body, input) => cases.push({ title, body, input })

test("on a fresh page, the two-drum is heard winding up, and then striking louder", async () => {
  await beginShow()
  const start = speaker?.currentTime
  await wait(2.4)
  const output = await recording()
  const peak = (from, to, channel) => output.peak(start + from, start + to, channel)
  const [windUp, strike] = [peak(1.5, 2), peak(2, 2.1)]
  expect(peak(0.5, 1.5) === 0, "silence before the wind-up")
  expect(windUp > 0.03, `a wind-up that can be heard, but its peak is ${windUp}`)
  expect(windUp > 2 * peak(1.5, 2, 1), "the wind-up to come from the left, where the two-drum is")
  expect(strike > 2 * windUp, `a louder strike, but its peak is ${strike} against ${windUp}`)
})

await runCases(cases)
