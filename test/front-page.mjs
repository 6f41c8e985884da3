#!/usr/bin/env node
// Builds towers in the built page, and measures what the front page covers.
import { runCases } from "./support/chromium.mjs"

const cases = []
const test = (title, input) => cases.push({ title, body: playShow, input })

// A move is a count and a place to set the piece down. The show is played in the first window, and
// its result is looked at in each of them.
async function playShow({ kind, opening, moves, score, windows }) {
  const boxOf = selector => document.querySelector(selector).getBoundingClientRect()
  const overlap = (a, b) => a.left < b.right && b.left < a.right && a.top < b.bottom && b.top < a.bottom
  const isIn = (a, b) => a.left >= b.left && a.top >= b.top && a.right <= b.right && a.bottom <= b.bottom

  async function expectAllInView() {
    for (const animation of document.getAnimations()) animation.finish()
    await frame(0)
    const [tower, paper, stage] = [await boxOfDrumsAndFurniture(), boxOf(".newspaper"), boxOf(".stage")]
    const found = `, at ${innerWidth} by ${innerHeight}: ${JSON.stringify({ tower, paper })}`
    expect(!overlap(tower, paper), "the front page to be clear of the drums and the furniture" + found)
    expect(isIn(paper, boxOf(".hall")) && paper.width >= 80, "to see the front page" + found)
    expect(!overlap(paper, boxOf(".result")) && !overlap(tower, boxOf(".result")), "the result to be clear" + found)
    expect(tower.left > 4 && tower.right < stage.right - 4 && tower.top > stage.top + 4, "to see it all" + found)
    expect(inWindow(2.5, 0).x - inWindow(-2.5, 0).x >= 60, "the drums not to be tiny" + found)
  }

  // An opening night names its pieces only as they're about to arrive.
  async function hasOpening() {
    for (const [place, piece] of opening.entries()) {
      if (place === 2) await setDown(moves[0][1]).then(() => wait(1))
      if (place === 3) await wait(6)
      if (!textOf(`.waiting li:nth-child(${place === 0 ? 1 : 2})`).startsWith(piece)) return false
    }

    return true
  }

  await resize(...windows[0])
  await click("Mute")
  await click(kind)
  await wait(0.2)
  while (!await hasOpening()) await startOver()
  if (count() === 0) await setDown(moves[0][1])
  let now = count()
  for (const [time, x] of moves.slice(1)) {
    for (; now < time; now += 0.25) await frame(250)
    await setDown(x)
  }

  await playUntil(isOver)
  expect(textOf(".result .height") === score, `${score}, but got ${textOf(".result .height")}`)

  // The camera closes in once the critics' line has gone.
  await wait(3)
  for (const size of windows) {
    await resize(...size)
    await expectAllInView()
  }
}

for (const [drum, x] of [["two", -2], ["six", 2]]) {
  test(`four pieces on the ${drum}-drum, the five drums and the front page can all be seen`, {
    kind: "Opening night",
    opening: ["trunk", "piano", "table", "chair"],
    moves: [0, 52.5, 54.5, 56.5].map(time => [time, x]),
    score: "3.68 m",
    windows: [[390, 664], [320, 568], [390, 844], [667, 331], [1200, 705]],
  })
}

await runCases(cases)
