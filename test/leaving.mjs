#!/usr/bin/env node
// Leaves the built page by the browser's Back, and comes Forward to it again.
import { runTests, test } from "./support/chromium.mjs"

for (const isMuted of [false, true]) {
  test(`a${isMuted ? " muted" : ""} show that was left as six struck is holding at 6`, {
    beforeLeaving: async isMuted => {
      if (isMuted) await click("Mute")
      await beginShow("Opening night")
      await wait(6.04)
      window.left = { time: speaker.currentTime, piece: textOf(".waiting .first") }
    },
    onReturn: async isMuted => {
      await wait(2)
      expect(textOf("dialog[open] p") === "The band is holding at 6.", "the band to hold at 6")
      expect(textOf(".waiting .first") === left.piece, "the piece to be in hand")
      expect(textOf(".lost-property .nothing"), "nothing to be lost")
      await click("Carry on")
      await wait(0.92)
      expect(textOf(".lost-property .nothing"), "the piece to have the rest of its time")
      await wait(0.04)
      expect(count() === 7 && textOf(".lost-property li"), "the piece to be withdrawn on 7")
      const output = await recording()
      expect(output.isSilent(left.time - 0.04, left.time) === isMuted, "six to have been heard unless muted")
      expect(output.isSilent(left.time, speaker.currentTime), "the rest of six's strike not to be played")
    },
  }, isMuted)
}

const moments = ["the start", "a wind-up", "a hurry", "a pause", "the leap", "the freeze", "the fall", "the end"]
for (const moment of moments) {
  test(`left at ${moment}, nothing goes on unasked, and no note is taken up again`, {
    beforeLeaving: async moment => {
      await (moment === "the start" ? click("Opening night") : beginShow("Opening night"))
      if (moment === "a hurry") await wait(1.2).then(() => click("Hurry"))
      await wait(moment === "a pause" ? 2.04 : 1.8)
      if (moment === "a pause") await click("Pause")
      const target = { "the leap": "leaping", "the freeze": "frozen", "the fall": "falling", "the end": "over" }[moment]
      if (target) await playUntil(() => count() === 59).then(() => playUntil(() => phase() === target, frameMs))
      window.standing = () => [count(), textOf(".tally"), phase()].join()
      window.left = { time: speaker.currentTime, notes: notes.length, standing: standing() }
    },
    onReturn: async moment => {
      await wait(6)
      expect(moment === "the end" ? isOver() : isPaused(), "the Interval card, unless the show is over")
      expect(standing() === left.standing, `${left.standing}, but got ${standing()}`)
      const asked = speaker.currentTime
      expect(notes.length === left.notes, "no new note")
      if (isPaused()) await click("Carry on")
      await wait(1)
      expect(!isPaused(), "the show to go on")
      const firstNew = notes[left.notes]?.time ?? asked + 1
      expect((await recording()).isSilent(left.time, firstNew), "silence until a new note is played")
    },
  }, moment)
}

// A phone may do this when its owner changes to another app.
test("a page that goes out of sight with no blur is paused too", async () => {
  await beginShow()
  Object.defineProperties(document, { hidden: { value: true }, visibilityState: { value: "hidden" } })
  document.dispatchEvent(new Event("visibilitychange", { bubbles: true }))
  await settle()
  expect(isPaused(), "a pause")
})

await runTests()
