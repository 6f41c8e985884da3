// Hands out the page's frames, so that a busy machine plays just what an idle one does.

// Web Audio renders 128 samples at a time, and this is a whole number of those.
const frameMs = 40

let clockMs = 0
let awaitingFrame = []
window.requestAnimationFrame = callback => awaitingFrame.push(callback)

// Lets the page finish whatever it has begun.
const settle = () => scheduler.postTask(() => {}, { priority: "background" })

async function frame(ms = frameMs) {
  clockMs += ms
  await speaker?.render(ms)
  for (const callback of awaitingFrame.splice(0)) callback(clockMs)
  await settle()
}

async function wait(seconds) {
  for (let ms = 0; ms < Math.round(seconds * 1000); ms += frameMs) await frame()
}

async function pageIsReady() {
  while (!button("Rehearsal") || awaitingFrame.length === 0) await new Promise(setTimeout)
  await wait(0.2)
}

// The first frame after five seconds away is that long.
async function pageIsBack() {
  expect(clockMs > 0, "the browser to have kept the page")
  while (document.hidden) await new Promise(setTimeout)
  await frame(5000)
}

async function resize(width, height) {
  askForScreen(JSON.stringify({ width, height }))
  while (innerWidth !== width || innerHeight !== height) await new Promise(setTimeout)
}
