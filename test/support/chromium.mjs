// Serves the built site on the loopback address, and runs each test in a fresh page of Chromium.
import { spawn } from "node:child_process"
import { EventEmitter, once } from "node:events"
import { mkdtemp, readFile, rm } from "node:fs/promises"
import { createServer } from "node:http"
import { tmpdir } from "node:os"
import { join } from "node:path"

const testLimitMs = 180_000

// These files of page/ run in this order before the game does, and share their names.
const pageHelpers = ["basics", "frames", "picture", "player", "sound"]

const tests = []

// The body is sent to the page as text, so it sees its input and page/, and nothing of its own file.
// To go Back and Forward between two steps, give `{ beforeLeaving, onReturn }` as the body.
export function test(title, body, input) {
  tests.push({ title, body: body.beforeLeaving ?? body, onReturn: body.onReturn, input })
}

async function serve(site) {
  const server = createServer(async (request, response) => {
    const path = request.url === "/" ? "index.html" : request.url
    const type = path.endsWith(".js") ? "text/javascript" : "text/html"
    const body = await readFile(join(site, path)).catch(() => null)
    response.writeHead(body ? 200 : 404, { "content-type": type }).end(body)
  })
  await once(server.listen(0, "127.0.0.1"), "listening")
  return server
}

// Chromium ends by itself if this script does, since its pipe is then closed.
function launch(profile) {
  const flags = ["--headless", "--mute-audio", "--remote-debugging-pipe", `--user-data-dir=${profile}`]

  // Chromium has no sandbox for root, and won't start as root unless it's told so.
  if (process.getuid?.() === 0) flags.push("--no-sandbox")
  const stdio = ["ignore", "ignore", "ignore", "pipe", "pipe"]
  const child = spawn(process.env.CHROME_PATH ?? "chromium", flags, { stdio })
  const replies = new Map()
  const events = new EventEmitter()
  let unread = ""
  child.stdio[4].setEncoding("utf8").on("data", text => {
    const messages = (unread + text).split("\0")
    unread = messages.pop()
    for (const message of messages.map(JSON.parse)) {
      if (message.method) events.emit(message.method, message.params)
      else replies.get(message.id)(message)
    }
  })

  const send = (method, params = {}, sessionId) => new Promise((resolve, reject) => {
    const id = replies.size + 1
    replies.set(id, ({ result, error }) => error ? reject(Error(error.message)) : resolve(result))
    setTimeout(reject, testLimitMs, Error(`${method} got no answer`)).unref()
    child.stdio[3].write(JSON.stringify({ id, method, params, sessionId }) + "\0")
  })
  return { child, send, events }
}

async function runTest({ send, events }, url, source, { body, onReturn, input }) {
  const { browserContextId } = await send("Target.createBrowserContext")
  const { targetId } = await send("Target.createTarget", { url: "about:blank", browserContextId })
  const { sessionId } = await send("Target.attachToTarget", { targetId, flatten: true })
  const tell = (method, params) => send(method, params, sessionId)
  const screen = { width: 1200, height: 705, deviceScaleFactor: 0.25, mobile: false }
  await tell("Emulation.setDeviceMetricsOverride", screen)
  await tell("Page.enable")
  await tell("Runtime.enable")
  await tell("Runtime.addBinding", { name: "askForScreen" })
  events.removeAllListeners().on("Runtime.bindingCalled", ({ payload }) => {
    tell("Emulation.setDeviceMetricsOverride", { ...screen, ...JSON.parse(payload) })
  })

  async function navigate(method, params) {
    const signal = AbortSignal.timeout(testLimitMs)
    await Promise.all([once(events, "Page.frameNavigated", { signal }), tell(method, params)])
  }

  async function evaluate(expression) {
    const reply = await tell("Runtime.evaluate", { expression, awaitPromise: true, userGesture: true })
    return reply.exceptionDetails?.exception.description
  }

  if (onReturn) await navigate("Page.navigate", { url: "data:text/html,Another page" })
  await tell("Page.addScriptToEvaluateOnNewDocument", { source })
  await navigate("Page.navigate", { url })
  let failure = await evaluate(`pageIsReady().then(() => (${body})(${JSON.stringify(input)}))`)
  if (onReturn && !failure) {
    for (const way of ["back", "forward"]) {
      await navigate("Runtime.evaluate", { expression: `setTimeout(() => history.${way}())` })
    }

    failure = await evaluate(`pageIsBack().then(() => (${onReturn})(${JSON.stringify(input)}))`)
  }

  await send("Target.disposeBrowserContext", { browserContextId })
  return failure
}

export async function runTests() {
  const read = name => readFile(new URL(`page/${name}.js`, import.meta.url), "utf8")
  const source = (await Promise.all(pageHelpers.map(read))).join("\n")
  const server = await serve(process.env.SITE)
  const profile = await mkdtemp(join(tmpdir(), "sixty-"))
  const { child, ...browser } = launch(profile)
  try {
    for (const each of tests) {
      const failure = await runTest(browser, `http://127.0.0.1:${server.address().port}/`, source, each)
      console.log(failure ? `FAILED: ${each.title}\n  ${failure}` : `ok: ${each.title}`)
      if (failure) process.exitCode = 1
    }
  } finally {
    child.kill()
    await once(child, "exit")
    server.close()
    await rm(profile, { recursive: true, force: true, maxRetries: 10 })
  }
}
