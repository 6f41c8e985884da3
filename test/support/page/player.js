// Reads the page and plays the game, as a player would.

const textOf = selector => document.querySelector(selector)?.textContent
const button = label => [...document.querySelectorAll("button")].find(it => it.textContent === label)

const count = () => Number(textOf(".dial span"))
const isPaused = () => Boolean(button("Carry on"))
const isOver = () => Boolean(button("Encore"))

function phase() {
  const phases = ["ready", "building", "leaping", "frozen", "falling", "over"]
  const found = phases.find(name => document.querySelector(`.hall.${name}`))
  expect(found, "the hall to have its phase as a class")
  return found
}

// Plays without a pause, in long frames unless it's told otherwise, since that's quick.
async function playUntil(condition, ms = 6 * frameMs) {
  for (let frames = 0; !condition(); frames++) {
    expect(frames < 500, `the show to get on, but the count is ${count()}`)
    await frame(ms)
    expect(!isPaused(), `no pause, but the band is holding at ${count()}`)
  }
}

async function click(label) {
  button(label).click()
  await settle()
}

// Lowers the piece from the top of the window, this many meters right of the middle.
async function setDown(x) {
  const stage = document.querySelector(".stage")
  stage.dispatchEvent(new PointerEvent("pointermove", { clientX: inWindow(x, 0).x, clientY: 0 }))
  stage.dispatchEvent(new KeyboardEvent("keydown", { key: " " }))
  await settle()
}

async function startOver() {
  await click("Pause")
  await click("Start over")
  await wait(0.2)
}

// The first piece goes on the five-drum and the six-drum, so it makes no noise before count five.
async function beginShow(kind = "Rehearsal") {
  await click(kind)
  await wait(0.2)
  await setDown(1.5)
}
