#!/usr/bin/env node
// After a flick the page glides on, and a finger that lands then belongs to the scroll. A page
// test's finger can't flick, so this drives Chromium itself.
import assert from "node:assert/strict"
import { spawn, spawnSync } from "node:child_process"
import fs from "node:fs"
import http from "node:http"
import os from "node:os"
import path from "node:path"
import { setTimeout as sleep } from "node:timers/promises"

const { CHROME, CHROME_PATH, SITE, SKIP_FILE } = process.env
const program = [CHROME, CHROME_PATH, "chromium", "chromium-browser", "google-chrome"]
  .find(name => name && spawnSync(name, ["--version"]).status === 0)
if (!program) {
  fs.writeFileSync(SKIP_FILE, "Chromium wasn't found")
  process.exit(0)
}

const types = { ".html": "text/html", ".css": "text/css", ".js": "text/javascript" }
const server = http.createServer((request, response) => {
  const file = path.join(SITE, request.url === "/" ? "index.html" : request.url)
  if (!fs.existsSync(file)) return response.writeHead(404).end()
  response.writeHead(200, { "content-type": types[path.extname(file)] ?? "text/plain" })
  response.end(fs.readFileSync(file))
})
await new Promise(done => server.listen(0, "127.0.0.1", done))

const profile = fs.mkdtempSync(path.join(os.tmpdir(), "glide-"))
const flags = ["--headless", "--remote-debugging-pipe", `--user-data-dir=${profile}`]
if (process.getuid() === 0) flags.push("--no-sandbox")
const browser = spawn(program, flags, { stdio: ["ignore", "ignore", "ignore", "pipe", "pipe"], timeout: 120_000 })
const exited = new Promise(done => browser.on("exit", done)).then(() => server.close())

// The DevTools protocol: each message is JSON that ends with a zero byte.
const replies = []
let unread = "", sessionId
browser.stdio[4].on("data", bytes => {
  const messages = (unread + bytes).split("\0")
  unread = messages.pop()
  for (const { id, result } of messages.map(text => JSON.parse(text))) replies[id]?.(result)
})

const send = (method, params) => new Promise(reply => {
  browser.stdio[3].write(JSON.stringify({ id: replies.push(reply) - 1, method, params, sessionId }) + "\0")
})

const evaluate = async expression =>
  (await send("Runtime.evaluate", { expression, returnByValue: true })).result.value

// The events carry their own times, so a stroke is as quick on a slow machine.
async function stroke({ x, y }, rise) {
  const moves = rise === 0 ? [] : [1, 2, 3, 4].map(i => ["touchMove", [{ x, y: y - rise * i / 4 }]])
  let timestamp = Date.now() / 1000
  for (const [type, touchPoints] of [["touchStart", [{ x, y }]], ...moves, ["touchEnd", []]]) {
    await send("Input.dispatchTouchEvent", { type, touchPoints, timestamp: timestamp += 0.008 })
  }
}

const shown = () => evaluate(`[...document.querySelectorAll(".shown, #cue")].map(it => it.textContent)`)

// With Aside at 0 the watch stays in the middle of both pictures. The target is pinned in sight
// on a long page, so that it's under the finger however far the page has glided.
async function touchDuringGlide(selector, rise) {
  await send("Page.navigate", { url: `http://127.0.0.1:${server.address().port}/` })
  do { await sleep(200) } while (!await evaluate(`!!document.querySelector("#stage[width]")`))
  await evaluate(`
    aside = document.querySelector("[aria-label=Aside]")
    aside.value = 0
    aside.dispatchEvent(new Event("input", { bubbles: true }))`)
  await sleep(200)
  const place = await evaluate(`
    document.querySelector("#cue").click()
    target = document.querySelector("${selector}")
    target.addEventListener("touchstart", event => window.wasGliding = !event.cancelable)
    box = target.getBoundingClientRect()
    Object.assign(document.querySelector("main").style, { position: "fixed", inset: 400 - box.y + "px 0 auto" })
    document.body.style.height = "100000px"
    ;({ x: box.x + box.width * 0.55, y: 400 + box.height * 0.55 })`)
  await sleep(300)
  const before = await shown()
  assert.equal(before.includes("Catch the watch"), true)
  await stroke({ x: 5, y: 640 }, 200)
  await stroke(place, rise)
  await sleep(300)
  return { before, after: await shown(), wasGliding: await evaluate("window.wasGliding") }
}

try {
  const { targetId } = await send("Target.createTarget", { url: "about:blank" })
  sessionId = (await send("Target.attachToTarget", { targetId, flatten: true })).sessionId
  await send("Emulation.setDeviceMetricsOverride", { width: 390, height: 664, deviceScaleFactor: 1, mobile: true })
  await send("Emulation.setTouchEmulationEnabled", { enabled: true })
  for (const selector of ["#stage", "#overhead", "[aria-label=Stiffness]"]) {
    for (const [deed, rise] of [["swipes on", 100], ["stops the glide", 0]]) {
      // A busy machine may let the glide end before the finger lands.
      let seen
      for (let tries = 0; tries < 4 && !seen?.wasGliding; tries++) seen = await touchDuringGlide(selector, rise)
      if (!seen.wasGliding) {
        fs.writeFileSync(SKIP_FILE, "the page never glided for long enough")
      } else if (String(seen.after) !== String(seen.before)) {
        console.error(`A finger that ${deed} from ${selector} changed ${seen.before} to ${seen.after}`)
        process.exitCode = 1
      }
    }
  }
} finally {
  sessionId = undefined
  send("Browser.close")
  await exited
  fs.rmSync(profile, { recursive: true, force: true, maxRetries: 5 })
}
