#!/usr/bin/env node
// Builds towers in the built page, and measures what the front page covers.
import { runCases } from "./support/chromium.mjs"

const cases = []
const test = (title, input) => cases.push({ title, body: playShow, input })

// A move is a count and a place to set the piece down. The whole fall is watched in the first
// window, and the result is looked at in each of them.
async function playShow({ kind, opening, moves, score, windows }) {
  const boxOf = selector => document.querySelector(selector).getBoundingClientRect()
  const overlap = (a, b) => a.left < b.right && b.left < a.right && a.top < b.bottom && b.top < a.bottom
  const isIn = (a, b) => a.left >= b.left && a.top >= b.top && a.right <= b.right && a.bottom <= b.bottom

  async function expectAllInView() {
    for (const animation of document.getAnimations()) animation.finish()
    await frame(0)
    const [tower, paper, stage] = [await boxOfDrumsAndFurniture(), boxOf(".newspaper"), boxOf(".stage")]
    const found = `, at ${innerWidth} by ${innerHeight}: ${JSON.stringify({ tower, paper })}`
    expect(!overlap(tower, paper), "the front page to be clear of the drums and the furniture" + found)
    expect(isIn(paper, boxOf(".hall")) && paper.width >= 80, "to see the front page" + found)
    if (!isOver()) return
    expect(!overlap(paper, boxOf(".result")) && !overlap(tower, boxOf(".result")), "the result to be clear" + found)
    expect(tower.left > 4 && tower.right < stage.right - 4 && tower.top > stage.top + 4, "to see it all" + found)
    expect(inWindow(2.5, 0).x - inWindow(-2.5, 0).x >= 60, "the drums not to be tiny" + found)
  }

  // An opening night names its pieces only as they're about to arrive.
  async function hasOpening() {
    for (const [place, piece] of opening.entries()) {
      if (place === 2) await setDown(moves[0][1]).then(() => wait(1))
      if (place === 3) await wait(6)
      if (!textOf(`.waiting li:nth-child(${place === 0 ? 1 : 2})`).startsWith(piece)) return false
    }

    return true
  }

  await resize(...windows[0])
  await click("Mute")
  await click(kind)
  await wait(0.2)
  while (!await hasOpening()) await startOver()
  if (count() === 0) await setDown(moves[0][1])
  let now = count()
  for (const [time, x] of moves.slice(1)) {
    for (; now < time; now += 0.25) await frame(250)
    await setDown(x)
  }

  await playUntil(() => document.querySelector(".newspaper.aside"))
  for (; !isOver(); await frame(120)) await expectAllInView()
  await expectAllInView()
  expect(!score || textOf(".result .height") === score, `${score}, but got ${textOf(".result .height")}`)

  // The camera closes in once the critics' line has gone.
  await wait(3)
  for (const size of windows) {
    await resize(...size)
    await expectAllInView()
  }
}

for (const [drum, x] of [["two", -2], ["six", 2]]) {
  test(`four pieces on the ${drum}-drum, the five drums and the front page can all be seen`, {
    kind: "Opening night",
    opening: ["trunk", "piano", "table", "chair"],
    moves: [0, 52.5, 54.5, 56.5].map(time => [time, x]),
    score: "3.68 m",
    windows: [[390, 664], [320, 568], [390, 844], [667, 331], [1200, 705]],
  })
}

// These include both sides of the shape at which the placards move above the stage.
const windows = [
  [320, 480], [320, 568], [360, 1000], [390, 664], [390, 844], [480, 320], [600, 480], [601, 480],
  [667, 331], [768, 1024], [875, 700], [877, 700], [1200, 705], [1920, 400], [2560, 1080],
]

// A column is built in the last counts, so that it's tall as it leaps and scatters as it lands.
// Just how it scatters turns on a fraction of a pixel, so it has no score to match.
const column = (x, pieces) => Array.from({ length: pieces }, (_, n) => [n && 59.5 - 1.25 * (pieces - n), x])
const overhang = side => [[0, 2.25 * side], [52.5, 2.25 * side]]

for (const [tower, kind, opening, moves, first, score] of [
  ["a column on the two-drum", "Rehearsal", ["trunk", "piano"], column(-2, 10), [320, 568]],
  ["a column on the three-drum", "Rehearsal", ["piano", "table"], column(-1, 10), [1200, 705]],
  ["a column on the four-drum", "Rehearsal", ["trunk", "piano"], column(0, 13), [390, 844]],
  ["a column on the six-drum", "Rehearsal", ["trunk", "piano"], column(2, 10), [667, 331]],
  ["an overhang to the left", "Opening night", ["piano", "table"], overhang(-1), [1024, 768], "2.00 m"],
  ["an overhang to the right", "Opening night", ["piano", "table"], overhang(1), [390, 844], "2.00 m"],
]) {
  test(`the front page covers nothing of ${tower}, in any window`, {
    kind, opening, moves, score, windows: [first, ...windows],
  })
}

await runCases(cases)
