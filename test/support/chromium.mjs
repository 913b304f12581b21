// Plays the built site in Chromium, for what a page test can't do to a browser.
import { spawn } from "node:child_process"
import { once } from "node:events"
import { existsSync, mkdtempSync, readFileSync, writeFileSync } from "node:fs"
import { rm } from "node:fs/promises"
import { createServer } from "node:http"
import { tmpdir } from "node:os"
import { delimiter, extname, join } from "node:path"
import { setTimeout as sleep } from "node:timers/promises"

export const theFour = [[-100, 215], [40, 215], [-125, 0], [65, 0]]
export const theWeakFour = [[-51, 215], ...theFour.slice(1)]

const contentTypes = { ".html": "text/html", ".js": "text/javascript", ".svg": "image/svg+xml" }
const keyCodes = { Backspace: 8, Tab: 9, Escape: 27, d: 68, h: 72, n: 78 }

function findChromium() {
  const names = ["chromium", "chromium-browser", "google-chrome"]
  const onPath = process.env.PATH.split(delimiter).flatMap(dir => names.map(name => join(dir, name)))
  return [process.env.CHROME, process.env.CHROME_PATH, ...onPath].find(it => it && existsSync(it))
}

function serve(request, response) {
  const path = new URL(request.url, "http://localhost").pathname
  const file = join(process.env.SITE, path === "/" ? "index.html" : path)
  if (!existsSync(file)) return response.writeHead(404).end()
  response.writeHead(200, { "content-type": contentTypes[extname(file)] ?? "text/plain" })
  response.end(readFileSync(file))
}

// Returns a function that sends a DevTools command down Chromium's pipe, and gives its result.
function connect(chromium) {
  const waiting = new Map()
  let lastId = 0, unread = ""
  chromium.stdio[4].setEncoding("utf8").on("data", text => {
    const messages = (unread + text).split("\0")
    unread = messages.pop()
    for (const message of messages.map(it => JSON.parse(it))) waiting.get(message.id)?.(message)
  })

  return async (method, params, sessionId) => {
    const id = ++lastId
    chromium.stdio[3].write(JSON.stringify({ id, method, params, sessionId }) + "\0")
    const { result, error } = await new Promise(resolve => waiting.set(id, resolve))
    if (error) throw new Error(`${method}: ${error.message}`)
    return result
  }
}

// `play` gets a function that opens the page with nothing saved.
export async function withChromium(play) {
  const program = findChromium()
  if (!program) return writeFileSync(process.env.SKIP_FILE, "Chromium wasn't found.")

  const server = createServer(serve).listen(0, "127.0.0.1")
  await once(server, "listening")
  const profile = mkdtempSync(join(tmpdir(), "china-cat-"))
  const flags = ["--headless", "--remote-debugging-pipe", `--user-data-dir=${profile}`]
  if (process.env.STET_NO_BROWSER_SANDBOX === "1") flags.push("--no-sandbox")
  const chromium = spawn(program, flags, { stdio: ["ignore", "ignore", "ignore", "pipe", "pipe"] })
  const ended = once(chromium, "close")
  const send = connect(chromium)
  const tooLong = sleep(240_000, null, { ref: false }).then(() => { throw new Error("timed out") })
  try {
    await Promise.race([play(() => openTab(send, `http://127.0.0.1:${server.address().port}/`)), tooLong])
  } finally {
    // It's asked to close first, since its helpers go on writing to the profile if it's killed.
    send("Browser.close")
    await Promise.race([ended, sleep(10_000, null, { ref: false })])
    chromium.kill("SIGKILL")
    server.close().closeAllConnections()
    await rm(profile, { recursive: true, force: true, maxRetries: 10 })
  }
}

async function openTab(sendToBrowser, address) {
  const { browserContextId } = await sendToBrowser("Target.createBrowserContext")
  const create = url => sendToBrowser("Target.createTarget", { url, browserContextId })
  const { targetId } = await create(address)
  const { sessionId } = await sendToBrowser("Target.attachToTarget", { targetId, flatten: true })
  const send = (method, params) => sendToBrowser(method, params, sessionId)

  // Runs a function in the page.
  async function run(code, ...values) {
    const expression = `(${code})(...${JSON.stringify(values)})`
    const reply = await send("Runtime.evaluate", { expression, awaitPromise: true, returnByValue: true })
    if (reply.exceptionDetails) throw new Error(reply.exceptionDetails.exception.description)
    return reply.result.value
  }

  async function until(condition) {
    while (!await run(condition)) await sleep(20)
  }

  // Waits until the page has drawn all that it has heard, and has stopped sliding and fading.
  const settle = () => run(async () => {
    for (let frame = 0; frame < 2; frame++) await new Promise(requestAnimationFrame)
    await Promise.allSettled(document.getAnimations().map(animation => animation.finished))
  })

  // `time` is when the click happened, which may be before the page hears of it.
  async function clickScreen(x, y, time = Date.now()) {
    const event = { x, y, button: "left", clickCount: 1, timestamp: time / 1000 }
    for (const type of ["mousePressed", "mouseReleased"]) await send("Input.dispatchMouseEvent", { type, ...event })
    await settle()
  }

  const onScreen = place => run((x, y) => {
    const point = new DOMPoint(x, y).matrixTransform(document.querySelector("#board").getScreenCTM())
    return [point.x, point.y]
  }, ...place)

  const clickAt = async place => clickScreen(...await onScreen(place))

  // One part of a click or a drag at a place on the board, such as "mousePressed".
  async function mouse(type, place, button = "left") {
    const [x, y] = await onScreen(place)
    await send("Input.dispatchMouseEvent", { type, x, y, button, clickCount: 1 })
    await settle()
  }

  async function press(key, { shift = false } = {}) {
    const event = { key, windowsVirtualKeyCode: keyCodes[key], modifiers: shift ? 8 : 0 }
    for (const type of ["keyDown", "keyUp"]) await send("Input.dispatchKeyEvent", { type, ...event })
    await settle()
  }

  async function visitAnotherTab(meanwhile = async () => {}) {
    const other = await create("about:blank")
    await until(() => !document.hasFocus())
    await meanwhile()
    await send("Page.bringToFront")
    await until(() => document.hasFocus())
    await sendToBrowser("Target.closeTarget", other)
    await settle()
  }

  async function click(selector) {
    const { x, y, width, height } = await run(it => document.querySelector(it).getBoundingClientRect().toJSON(), selector)
    await clickScreen(x + width / 2, y + height / 2)
  }

  // With less motion she wiggles only once, which leaves a busy machine less to draw.
  async function setMedia(features) {
    const all = Object.entries({ "prefers-reduced-motion": "reduce", ...features })
    await send("Emulation.setEmulatedMedia", { features: all.map(([name, value]) => ({ name, value })) })
    await settle()
  }

  const texts = selector =>
    run(it => [...document.querySelectorAll(it)].map(element => element.textContent), selector)

  await send("Emulation.setDeviceMetricsOverride", { width: 1280, height: 800, deviceScaleFactor: 1, mobile: false })
  await until(() => document.hasFocus() && document.querySelector("#board") !== null)
  await setMedia({})
  return { send, run, until, texts, setMedia, click, clickScreen, clickAt, mouse, press, visitAnotherTab }
}
