#!/usr/bin/env node
// Builds towers in the built page, measures what the front page covers and reads what it says.
import { runTests, test } from "./support/chromium.mjs"

// A move is a count and a place to set the piece down. The whole fall is watched in the first
// window, and the result is looked at in each of them.
async function playShow({ kind, seed, moves, score, story = [], windows }) {
  const printed = []
  spyOn(CanvasRenderingContext2D, "fillText", (pen, text) => pen.canvas.isConnected || printed.push(text))

  const boxOf = selector => document.querySelector(selector).getBoundingClientRect()
  const overlap = (a, b) => a.left < b.right && b.left < a.right && a.top < b.bottom && b.top < a.bottom
  const isIn = (a, b) => a.left >= b.left && a.top >= b.top && a.right <= b.right && a.bottom <= b.bottom

  async function expectAllInView() {
    for (const animation of document.getAnimations()) animation.finish()
    await frame(0)
    const [tower, paper, stage] = [await boxOfDrumsAndFurniture(), boxOf(".newspaper"), boxOf(".stage")]
    const found = `, at ${innerWidth} by ${innerHeight}: ${JSON.stringify({ tower, paper })}`
    expect(!overlap(tower, paper), "the front page to be clear of the drums and the furniture" + found)
    expect(isIn(paper, boxOf(".hall")) && paper.width >= 80, "to see the front page" + found)
    if (!isOver()) return
    expect(!overlap(paper, boxOf(".result")) && !overlap(tower, boxOf(".result")), "the result to be clear" + found)
    expect(tower.left > 4 && tower.right < stage.right - 4 && tower.top > stage.top + 4, "to see it all" + found)
    expect(inWindow(2.5, 0).x - inWindow(-2.5, 0).x >= 60, "the drums not to be tiny" + found)
  }

  await resize(...windows[0])
  chooseSeed(seed)
  await click("Mute")
  await click(kind)
  await wait(0.2)
  let now = 0
  for (const [time, x] of moves) {
    for (; now < time; now += 0.25) await frame(250)
    await setDown(x)
  }

  await playUntil(() => document.querySelector(".newspaper.aside"))
  for (; !isOver(); await frame(120)) await expectAllInView()
  await expectAllInView()
  expect(!score || textOf(".result .height") === score, `${score}, but got ${textOf(".result .height")}`)
  const page = printed.join(" ")
  for (const words of story) expect(page.includes(words), `to read "${words}" in "${page}"`)

  // The camera closes in once the critics' line has gone.
  await wait(3)
  for (const size of windows) {
    await resize(...size)
    await expectAllInView()
  }
}

// These seeds are named for their first pieces.
const [trunkPianoTableChair, pianoTable, tableFirst] = [9, 23, 0]

// A multiple of three picks the first of each set of headlines.
const pianoAndFirstHeadlines = 12

for (const [drum, x] of [["two", -2], ["six", 2]]) {
  test(`four pieces on the ${drum}-drum, the five drums and the front page can all be seen`, playShow, {
    kind: "Opening night",
    seed: trunkPianoTableChair,
    moves: [0, 52.5, 54.5, 56.5].map(time => [time, x]),
    score: "3.68 m",
    windows: [[390, 664], [320, 568], [390, 844], [667, 331], [1200, 705]],
  })
}

// These include both sides of the shape at which the placards move above the stage.
const windows = [
  [320, 480], [320, 568], [360, 1000], [390, 664], [390, 844], [480, 320], [600, 480], [601, 480],
  [667, 331], [768, 1024], [875, 700], [877, 700], [1200, 705], [1920, 400], [2560, 1080],
]

// Every piece goes on the column in the last counts, but for two chairs and a lamp, which would upset
// it. Just how an upset column scatters turns on a fraction of a pixel, so it has no score to match.
const column = (x, spare) => Array.from({ length: 13 }, (_, n) => [n && 46.5 + n, [3, 10, 12].includes(n) ? spare : x])
const overhang = x => [[0, x], [52.5, x]]

for (const [tower, kind, seed, moves, first, score] of [
  ["a column on the two-drum", "Rehearsal", trunkPianoTableChair, column(-2, 2.5), [320, 568], "10.90 m"],
  ["a column on the four-drum", "Rehearsal", trunkPianoTableChair, column(0, 2.5), [1200, 705], "10.90 m"],
  ["an upset column on the three-drum", "Rehearsal", trunkPianoTableChair, column(-1, -1), [390, 844]],
  ["an upset column on the six-drum", "Rehearsal", trunkPianoTableChair, column(2, 2), [667, 331]],
  ["an overhang to the left", "Opening night", pianoTable, overhang(-2.25), [1024, 768], "2.00 m"],
  ["an overhang to the right", "Opening night", pianoTable, overhang(2.25), [390, 844], "2.00 m"],
]) {
  test(`the front page covers nothing of ${tower}, in any window`, playShow, {
    kind, seed, moves, score, windows: [first, ...windows],
  })
}

for (const [fate, move, story] of [
  ["hooks round the six-drum", [53.5, 2.1], "Nothing had fallen on the orchestra"],
  ["falls", [10.5, 9], "The orchestra pit had already taken delivery of 1."],
]) {
  test(`of a table that ${fate}, the front page says: ${story}`, playShow, {
    kind: "Rehearsal", seed: pianoTable, moves: [[0, 0], move], score: "1.15 m", story: [story], windows: [[1200, 705]],
  })
}

test("of a lone piano, the front page counts one piece and names the drummer under it", playShow, {
  kind: "Rehearsal",
  seed: pianoAndFirstHeadlines,
  moves: [[0, 0]],
  story: ["LOCAL PIANO HOPS", "counted 1 piece of furniture in the air", "Drummer No. 4 played on under 77 kilos."],
  windows: [[1200, 705]],
})

test("if the only piece fell, the front page reports a bare stage", playShow, {
  kind: "Rehearsal",
  seed: tableFirst,
  moves: [[0, 9]],
  story: [
    "BAND PLAYS TO BARE STAGE",
    "Five drums strike as one, and nothing goes up",
    "The orchestra pit had already taken delivery of 1.",
    "“Never sounded better,” said the band.",
  ],
  windows: [[1200, 705]],
})

await runTests()
