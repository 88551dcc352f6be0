// Opens the built site in Chromium, for what a page test can't do to a browser.
import { spawn } from "node:child_process"
import { once } from "node:events"
import { mkdtemp, readFile, rm } from "node:fs/promises"
import { createServer } from "node:http"
import { tmpdir } from "node:os"
import { extname, join } from "node:path"
import { setTimeout as sleep } from "node:timers/promises"

const types = { ".html": "text/html", ".js": "text/javascript", ".svg": "image/svg+xml" }

async function serveFile(request, response) {
  const path = request.url === "/" ? "index.html" : request.url
  const body = await readFile(join(process.env.SITE, path)).catch(() => null)
  response.writeHead(body ? 200 : 404, { "content-type": types[extname(path)] ?? "text/plain" })
  response.end(body)
}

// Returns a function that sends a DevTools command, and gives its result.
function connect(browser) {
  const waiting = new Map()
  let unread = ""
  let lastId = 0
  browser.stdio[4].setEncoding("utf8").on("data", text => {
    const messages = (unread + text).split("\0")
    unread = messages.pop()
    for (const message of messages.map(it => JSON.parse(it))) waiting.get(message.id)?.(message)
  })

  return (method, params = {}, sessionId) =>
    new Promise((resolve, reject) => {
      waiting.set(++lastId, ({ result, error }) =>
        error ? reject(new Error(`${method}: ${error.message}`)) : resolve(result))
      browser.stdio[3].write(JSON.stringify({ id: lastId, method, params, sessionId }) + "\0")
    })
}

// Tries a check until it passes, and fails as it does if it hasn't in 30 seconds.
export async function eventually(check) {
  for (const deadline = Date.now() + 30_000; Date.now() < deadline; await sleep(100)) {
    try {
      return await check()
    } catch {}
  }

  return await check()
}

export const marker = name => `[aria-label^='${name},']`

class Tab {
  constructor(send, address) {
    this.send = send
    this.address = address
  }

  // Calls a function in the page.
  async run(work, ...values) {
    const { result, exceptionDetails } = await this.send("Runtime.evaluate", {
      expression: `(${work})(...${JSON.stringify(values)})`,
      awaitPromise: true,
      returnByValue: true,
    })

    if (exceptionDetails) throw new Error(result.description)
    return result.value
  }

  // Starts a match between friends, with supplies, unless the setup says otherwise.
  async open(setup) {
    const match = { setup: { computer: null, has_supplies: true, ...setup }, steps: [] }
    await this.send("Page.navigate", { url: `${this.address}/icon.svg` })
    await this.run(text => localStorage.setItem("match", text), JSON.stringify(match))
    await this.reload()
  }

  async reload() {
    await this.send("Page.navigate", { url: this.address })
    await eventually(() => this.run(() => {
      const canvas = document.querySelector("canvas")
      if (canvas.width !== canvas.clientWidth) throw new Error("the chart hasn't been painted")
    }))
  }

  // `font` is the size in the browser's settings.
  async resize(width, height, font = 16) {
    await this.send("Page.setFontSizes", { fontSizes: { standard: font } })
    await this.send("Emulation.setDeviceMetricsOverride",
      { width, height, deviceScaleFactor: 1, mobile: false })
    await this.drawn()
  }

  drawn() {
    return this.run(() => new Promise(done => requestAnimationFrame(() => setTimeout(done))))
  }

  box(selector) {
    return this.run(it => document.querySelector(it).getBoundingClientRect().toJSON(), selector)
  }

  texts(selector) {
    return this.run(it => [...document.querySelectorAll(it)].map(one => one.innerText), selector)
  }

  async pointAt(selector) {
    const { x, y, width, height } = await this.box(selector)
    this.pointer = { x: x + width / 2, y: y + height / 2 }
    await this.send("Input.dispatchMouseEvent", { type: "mouseMoved", ...this.pointer })
    await this.drawn()
  }

  // Clicks wherever the pointer is.
  async click() {
    for (const type of ["mousePressed", "mouseReleased"]) {
      await this.send("Input.dispatchMouseEvent",
        { type, button: "left", clickCount: 1, ...this.pointer })
    }

    await this.drawn()
  }
}

export async function withTab(flags, work) {
  const server = createServer(serveFile).listen(0, "127.0.0.1")
  const profile = await mkdtemp(join(tmpdir(), "convoy-"))

  // Chromium can't have a sandbox as root.
  const sandbox = process.getuid?.() === 0 ? ["--no-sandbox"] : []
  const browser = spawn(
    process.env.CHROME_PATH ?? "chromium",
    ["--headless", "--remote-debugging-pipe", "--disable-background-networking",
      `--user-data-dir=${profile}`, ...sandbox, ...flags],
    { stdio: ["ignore", "ignore", "ignore", "pipe", "pipe"] },
  )

  const exit = once(browser, "exit")
  try {
    const send = connect(browser)
    const { targetId } = await send("Target.createTarget", { url: "about:blank" })
    const { sessionId } = await send("Target.attachToTarget", { targetId, flatten: true })
    const sendToTab = (method, params) => send(method, params, sessionId)
    await work(new Tab(sendToTab, `http://127.0.0.1:${server.address().port}`))
  } finally {
    browser.kill()
    await exit
    server.close()
    await rm(profile, { recursive: true, force: true, maxRetries: 10 })
  }
}
