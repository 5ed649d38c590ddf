#!/usr/bin/env node
// Makes strokes in a Chromium whose scroll bars take up room. A page test's are hidden.
import assert from "node:assert/strict"
import { spawn } from "node:child_process"
import { once } from "node:events"
import fs from "node:fs"
import http from "node:http"
import os from "node:os"
import path from "node:path"

const types = { ".html": "text/html", ".js": "text/javascript", ".css": "text/css" }
const server = http.createServer((request, response) => {
  const file = path.join(process.env.SITE, request.url === "/" ? "index.html" : request.url)
  if (!fs.existsSync(file)) return response.writeHead(404).end()
  response.writeHead(200, { "content-type": types[path.extname(file)] ?? "image/svg+xml" })
  response.end(fs.readFileSync(file))
})
await once(server.listen(0, "127.0.0.1"), "listening")

// Root can't have Chromium's sandbox, and the only page that's opened is this one.
const profile = fs.mkdtempSync(path.join(os.tmpdir(), "timetable-"))
const flags = ["--headless", "--remote-debugging-pipe", `--user-data-dir=${profile}`]
if (process.getuid() === 0) flags.push("--no-sandbox")
const chromium = spawn(process.env.CHROME_PATH ?? "chromium", flags, {
  stdio: ["ignore", "ignore", "pipe", "pipe", "pipe"],
  timeout: 300_000,
})

// Chromium's helpers outlive it, and write to the profile. They share its stderr, so with a pipe
// there, "close" waits for the last of them.
chromium.stderr.resume()
const closed = once(chromium, "close")

const replies = []
let unread = ""
chromium.stdio[4].setEncoding("utf8").on("data", text => {
  const messages = (unread + text).split("\0")
  unread = messages.pop()
  for (const message of messages.map(it => JSON.parse(it))) replies[message.id]?.(message)
})

async function send(method, params = {}, sessionId) {
  const id = replies.length
  const reply = new Promise(resolve => replies.push(resolve))
  chromium.stdio[3].write(JSON.stringify({ id, method, params, sessionId }) + "\0")
  const { result, error } = await Promise.race([reply, closed.then(() => ({ error: "it ended" }))])
  assert.equal(error, undefined, `Chromium: ${method}: ${JSON.stringify(error)}`)
  return result
}

// A first visit, and then a new plan of 1000 ticks with one program, zoomed in at the cycle's end.
async function openEndOfCycle(width, height, zooms) {
  const { browserContextId } = await send("Target.createBrowserContext")
  const { targetId } = await send("Target.createTarget", { url: "about:blank", browserContextId })
  const { sessionId } = await send("Target.attachToTarget", { targetId, flatten: true })
  const call = (method, params) => send(method, params, sessionId)

  // Runs a function in the page, once the page has drawn what came before.
  const run = async (code, ...args) => {
    const drawn = "new Promise(done => requestAnimationFrame(() => setTimeout(done)))"
    const expression = `${drawn}.then(() => (${code})(...${JSON.stringify(args)}))`
    const reply = await call("Runtime.evaluate", { expression, awaitPromise: true, returnByValue: true })
    assert.equal(reply.exceptionDetails, undefined)
    return reply.result.value
  }
  const click = label => run(label => {
    const buttons = [...document.querySelectorAll("button")]
    buttons.find(it => (it.ariaLabel ?? it.textContent.trim()) === label).click()
  }, label)

  await call("Emulation.setDeviceMetricsOverride", { width, height, deviceScaleFactor: 1, mobile: false })
  await call("Page.navigate", { url: `http://127.0.0.1:${server.address().port}/` })
  while (!(await run(() => document.querySelector("#easel") !== null)));
  assert.ok(await run(() => document.body.clientWidth < innerWidth), "the scroll bar takes no room")
  for (const label of ["New", "Empty computer"]) await click(label)
  await run(() => document.querySelector(".settings input").select())
  await call("Input.insertText", { text: "1000" })
  await run(() => document.activeElement.blur())
  for (const label of ["Add a program", ...Array(zooms).fill("Zoom in")]) await click(label)
  await run(() => document.querySelector(".scroller").scrollTo(1e6, 0))

  const easel = () => run(() => document.querySelector("#easel").getBoundingClientRect().toJSON())
  const aimed = await easel()
  return {
    // It's along core 1, to where the ticks were before the press. `slip` is in pixels.
    async drag(from, to, slip = 0) {
      const y = aimed.y + aimed.height / 4
      const [start, end] = [from, to].map(tick => aimed.x + (tick + 0.5) / 1000 * aimed.width)
      for (const [type, x] of [["mousePressed", start], ["mouseMoved", end + slip], ["mouseReleased", end + slip]]) {
        await call("Input.dispatchMouseEvent", { type, x, y, button: "left", buttons: 1, clickCount: 1 })
        if (type !== "mouseReleased") assert.deepEqual(await easel(), aimed, "the ticks moved")
      }
    },
    windows: () => run(() => [...document.querySelectorAll("#windows tbody tr:has(.owner)")]
      .map(row => `${row.cells[3].textContent} from ${row.cells[2].textContent}`)),
  }
}

try {
  let tab = await openEndOfCycle(1400, 900, 6)
  await tab.drag(992, 999)
  assert.deepEqual(await tab.windows(), ["8 from 992"])

  tab = await openEndOfCycle(1400, 900, 6)
  await tab.drag(992, 992, 1)
  assert.deepEqual(await tab.windows(), ["1 from 992"])

  for (const [width, height, zooms] of [[1400, 800, 3], [1920, 950, 3], [1400, 900, 0], [800, 1400, 2]]) {
    tab = await openEndOfCycle(width, height, zooms)
    await tab.drag(950, 990)
    assert.deepEqual(await tab.windows(), ["41 from 950"])
  }
} finally {
  chromium.kill()
  await closed
  server.close()
  fs.rmSync(profile, { recursive: true, force: true, maxRetries: 5 })
}
