// Serves the built site to a real Chromium. A page test can't stand in for that, since its tab
// always loads the page afresh, where a browser keeps a page that has been left and wakes it again.
import { spawn } from "node:child_process"
import { once } from "node:events"
import { mkdtempSync, readFileSync, rmSync } from "node:fs"
import { createServer } from "node:http"
import { tmpdir } from "node:os"
import { extname, join } from "node:path"
import { setTimeout as sleep } from "node:timers/promises"

// This has Chromium load the page ahead of time, as it does while she's typing its address.
const foreseeing = `<script type="speculationrules">{ "prerender": [{ "urls": ["/"] }] }</script>`
let hasLoadedAhead = false

const types = { ".html": "text/html", ".js": "text/javascript", ".wasm": "application/wasm" }

let beforeNextLoad = null

// The next time that the page is asked for, the server waits for these steps before it answers.
export function whileLoading(steps) { beforeNextLoad = steps }

const server = createServer(async (request, response) => {
  if (request.url === "/") {
    const steps = beforeNextLoad
    beforeNextLoad = null
    await steps?.()
  }

  const path = request.url === "/" ? "/index.html" : request.url
  response.setHeader("content-type", types[extname(path) || ".html"] ?? "image/svg+xml")
  if (path === "/elsewhere") return response.end("<h1>Another site</h1>")
  if (path === "/foreseeing") return response.end(foreseeing)
  hasLoadedAhead ||= path.endsWith(".js") && "sec-purpose" in request.headers
  try {
    response.end(readFileSync(join(process.env.SITE, path)))
  } catch {
    response.writeHead(404).end()
  }
}).listen(0, "127.0.0.1")

await once(server, "listening")
export const home = `http://127.0.0.1:${server.address().port}/`
export const elsewhere = `http://localhost:${server.address().port}/elsewhere`

const profile = mkdtempSync(join(tmpdir(), "kitchen-pass-"))
const flags = ["--headless", "--remote-debugging-pipe", `--user-data-dir=${profile}`]

// Root can't have Chromium's sandbox. It only ever opens this site.
if (process.getuid() === 0) flags.push("--no-sandbox")
const chromium = spawn(process.env.CHROME_PATH ?? "chromium", flags, {
  stdio: ["ignore", "ignore", "ignore", "pipe", "pipe"],
})

const replies = new Map()
let sent = 0, unread = ""

chromium.stdio[4].setEncoding("utf8").on("data", chunk => {
  const messages = (unread + chunk).split("\0")
  unread = messages.pop()
  for (const message of messages.map(text => JSON.parse(text))) replies.get(message.id)?.(message)
})

async function send(method, params = {}, sessionId) {
  const id = ++sent
  chromium.stdio[3].write(JSON.stringify({ id, method, params, sessionId }) + "\0")
  const { result, error } = await new Promise(resolve => replies.set(id, resolve))
  if (error) throw new Error(`${method}: ${error.message}`)
  return result
}

// Asks until there's an answer. A question can fail while one page is replacing another.
export async function until(what, ask) {
  const deadline = Date.now() + 30_000
  while (Date.now() < deadline) {
    if (await ask().catch(() => false)) return
    await sleep(20)
  }

  throw new Error(`gave up waiting for ${what}`)
}

class Tab {
  constructor(session) { this.send = (method, params) => send(method, params, session) }

  // Runs a function in the page.
  async run(code, ...values) {
    const expression = `(${code})(...${JSON.stringify(values)})`
    const options = { expression, returnByValue: true, awaitPromise: true }
    const { result, exceptionDetails } = await this.send("Runtime.evaluate", options)
    if (exceptionDetails) throw new Error(result.description)
    return result.value
  }

  texts(selector) {
    return this.run(it => [...document.querySelectorAll(it)].map(e => e.innerText.trim()), selector)
  }

  arriveAt(address) {
    const isDrawn = it => location.href === it && document.querySelector("h1") !== null
    return until(address, () => this.run(isDrawn, address))
  }

  async visit(address) {
    await this.send("Page.navigate", { url: address })
    await this.arriveAt(address)
  }

  async reload() {
    await this.run(() => document.querySelector("h1").remove())
    await this.send("Page.reload")
    await this.arriveAt(home)
  }

  async goThroughHistory(step) {
    const { currentIndex, entries } = await this.send("Page.getNavigationHistory")
    const { id, url } = entries[currentIndex + step]
    await this.send("Page.navigateToHistoryEntry", { entryId: id })
    await this.arriveAt(url)

    // If Chromium stopped waking pages, these tests would pass whatever the page did.
    const woken = await this.run(() => sessionStorage.woken)
    if (url === home && !woken) throw new Error("Chromium didn't wake the page")
  }

  back() { return this.goThroughHistory(-1) }
  forward() { return this.goThroughHistory(1) }

  async press(key) {
    const text = key === "Enter" ? "\r" : key
    await this.send("Input.dispatchKeyEvent", { type: "keyDown", key, text })
    await this.send("Input.dispatchKeyEvent", { type: "keyUp", key })
  }

  async click(...labels) {
    const press = label => {
      const button = [...document.querySelectorAll("button, [role=menuitem]")]
        .find(it => (it.ariaLabel ?? it.innerText.trim()) === label && it.checkVisibility())
      button?.click()
      return button !== undefined
    }

    for (const label of labels) await until(label, () => this.run(press, label))
  }

  async goOnTo(time) {
    while ((await this.texts(".clock"))[0] < time) await this.click("+1 min")
  }
}

function noteWaking() {
  addEventListener("pageshow", event => { if (event.persisted) sessionStorage.woken = "yes" })
}

// Its tabs share their storage.
class Browser {
  constructor(browserContextId) { this.window = { browserContextId, newWindow: true } }

  async attach(opened) {
    const { sessionId } = await send("Target.attachToTarget", { ...opened, flatten: true })
    const tab = new Tab(sessionId)
    await tab.send("Page.enable")
    await tab.send("Page.addScriptToEvaluateOnNewDocument", { source: `(${noteWaking})()` })
    return tab
  }

  // The page has another site behind it, so that she can leave by Back too.
  async openTab() {
    const tab = await this.attach(await send("Target.createTarget", { ...this.window, url: "" }))
    await tab.visit(elsewhere)
    await tab.visit(home)
    return tab
  }

  // Loads the page out of sight, takes the steps, and only then goes to it.
  async openTabAheadOf(steps) {
    hasLoadedAhead = false
    const opened = await send("Target.createTarget", { ...this.window, url: `${home}foreseeing` })
    await until("the page to be loaded ahead", async () => hasLoadedAhead)
    await sleep(2000)
    await steps()
    const tab = await this.attach(opened)
    await tab.run(address => { location.href = address }, home)
    await tab.arriveAt(home)
    return tab
  }
}

// Runs `steps` with a tab on the first screen, in a browser that has nothing stored.
export async function test(title, steps) {
  const { browserContextId } = await send("Target.createBrowserContext")
  const browser = new Browser(browserContextId)
  try {
    await steps(await browser.openTab(), browser)
    console.log(`ok: ${title}`)
  } catch (error) {
    console.log(`FAILED: ${title}\n${error.message}`)
    process.exitCode = 1
  }

  await send("Target.disposeBrowserContext", { browserContextId })
}

export async function finish() {
  send("Browser.close")
  await once(chromium, "exit")
  server.close()
  rmSync(profile, { recursive: true, maxRetries: 10 })
}
