#!/usr/bin/env node
// Leaves the built page by the browser's Back, and comes Forward to it again.
import { runCases } from "./support/chromium.mjs"

const cases = []
const test = (title, body, onReturn, input) => cases.push({ title, body, onReturn, input })

for (const isMuted of [false, true]) {
  test(`a${isMuted ? " muted" : ""} show that was left as six struck is holding at 6`, async isMuted => {
    if (isMuted) await click("Mute")
    await beginShow("Opening night")
    await wait(6.04)
    window.left = { time: speaker.currentTime, piece: textOf(".waiting .first") }
  }, async isMuted => {
    await wait(2)
    expect(textOf("dialog[open] p") === "The band is holding at 6.", "the band to hold at 6")
    expect(textOf(".waiting .first") === left.piece, "the piece to be in hand")
    expect(textOf(".lost-property .nothing"), "nothing to be lost")
    await click("Carry on")
    await wait(0.92)
    expect(textOf(".lost-property .nothing"), "the piece to have the rest of its time")
    await wait(0.04)
    expect(count() === 7 && textOf(".lost-property li"), "the piece to be withdrawn on 7")
    const output = await recording()
    expect(output.isSilent(left.time - 0.04, left.time) === isMuted, "six to have been heard unless muted")
    expect(output.isSilent(left.time, speaker.currentTime), "the rest of six's strike not to be played")
  }, isMuted)
}

await runCases(cases)
