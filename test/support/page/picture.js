// Measures what's painted on the stage.

// Painting is most of a frame's time, so it's left out except for a picture.
let isPainted = () => false
for (const method of ["fill", "fillRect", "fillText", "stroke", "strokeText", "clip"]) {
  const paint = CanvasRenderingContext2D.prototype[method]
  CanvasRenderingContext2D.prototype[method] = function (...args) {
    if (isPainted(method)) paint.apply(this, args)
  }
}

async function paintOnly(filter) {
  isPainted = filter
  await frame(0)
  isPainted = () => false
}

async function picture() {
  await paintOnly(() => true)
  return document.querySelector(".stage").toDataURL()
}

// Where in the window the latest frame put this point of the stage, which is in meters.
function inWindow(x, y) {
  const stage = document.querySelector(".stage")
  const [box, at] = [stage.getBoundingClientRect(), stage.getContext("2d").getTransform().transformPoint({ x, y })]
  return { x: box.x + at.x * box.width / stage.width, y: box.y + at.y * box.width / stage.width }
}

// Unlike the scenery, the drums and the furniture are each painted between a save and a restore.
let saves = 0
spyOn(CanvasRenderingContext2D, "save", () => saves++)
spyOn(CanvasRenderingContext2D, "restore", () => saves--)

// The box in the window around the drums and all the furniture that's level with them or higher.
async function boxOfDrumsAndFurniture() {
  const stage = document.querySelector(".stage")
  const pen = stage.getContext("2d")
  pen.reset()
  await paintOnly(method => saves > 0 && !method.endsWith("Text"))
  const { top, width } = stage.getBoundingClientRect()
  const [step, bottom] = [width / stage.width, inWindow(0, -0.62).y]
  const { data } = pen.getImageData(0, 0, stage.width, Math.floor((bottom - top) / step))
  const box = { left: Infinity, top: Infinity, right: -Infinity, bottom }
  for (let pixel = 0; pixel < data.length / 4; pixel++) {
    if (data[4 * pixel] === 0) continue
    const [x, y] = [(pixel % stage.width + 0.5) * step, top + (Math.floor(pixel / stage.width) + 0.5) * step]
    Object.assign(box, { left: Math.min(box.left, x), top: Math.min(box.top, y), right: Math.max(box.right, x) })
  }

  expect(box.left < inWindow(-2.2, 0).x && box.right > inWindow(2.2, 0).x, "the drums to be painted")
  return box
}
