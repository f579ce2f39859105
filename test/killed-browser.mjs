#!/usr/bin/env node
// Plays the built site in Chromium, kills the browser, and checks that nothing was lost. A page
// test can't do this, since its browser never loses a save.
import assert from "node:assert/strict"
import { spawn } from "node:child_process"
import { once } from "node:events"
import fs from "node:fs"
import http from "node:http"
import os from "node:os"
import path from "node:path"
import { setTimeout as sleep } from "node:timers/promises"

const { SITE, SKIP_FILE, CHROME, CHROME_PATH, PATH } = process.env
const names = ["chromium", "chromium-browser", "google-chrome", "chrome-headless-shell"]
const onPath = PATH.split(path.delimiter).flatMap(dir => names.map(name => path.join(dir, name)))
const chromium = CHROME ?? CHROME_PATH ?? onPath.find(fs.existsSync)
if (!chromium) {
  fs.writeFileSync(SKIP_FILE, "Chromium wasn't found.")
  process.exit(0)
}

const types = { ".html": "text/html", ".js": "text/javascript", ".svg": "image/svg+xml" }
const server = http.createServer((request, response) => {
  const { pathname } = new URL(request.url, "http://127.0.0.1")
  const file = path.join(SITE, pathname === "/" ? "index.html" : pathname)
  fs.readFile(file, (error, body) => {
    response.writeHead(error ? 404 : 200, { "content-type": types[path.extname(file)] ?? "text/plain" })
    response.end(body)
  })
}).listen(0, "127.0.0.1")
await once(server, "listening")

const profile = fs.mkdtempSync(path.join(os.tmpdir(), "leaning-house-"))
let browser

// The minus sign takes all of its processes at once, so that none is left to finish a save.
function kill() {
  process.kill(-browser.pid, "SIGKILL")
  browser = undefined
}

process.on("exit", () => {
  if (browser) kill()
  fs.rmSync(profile, { recursive: true, maxRetries: 10 })
})
setTimeout(() => assert.fail("Chromium stopped answering."), 120_000)

// Starts the browser at a house, and returns a function that runs JavaScript in its page.
async function open(house) {
  const flags = ["--headless", "--no-sandbox", "--remote-debugging-pipe", `--user-data-dir=${profile}`]
  const stdio = ["ignore", "ignore", "ignore", "pipe", "pipe"]
  browser = spawn(chromium, flags, { stdio, detached: true })
  const [, , , commands, replies] = browser.stdio
  const waiting = []
  let unread = ""
  replies.setEncoding("utf8").on("data", text => {
    const messages = (unread + text).split("\0")
    unread = messages.pop()
    for (const { id, result } of messages.map(message => JSON.parse(message))) waiting[id]?.(result)
  })
  const send = (method, params, sessionId) => new Promise(resolve => {
    const id = waiting.push(resolve) - 1
    commands.write(JSON.stringify({ id, method, params, sessionId }) + "\0")
  })

  const url = `http://127.0.0.1:${server.address().port}/?house=${house}`
  const { targetId } = await send("Target.createTarget", { url })
  const { sessionId } = await send("Target.attachToTarget", { targetId, flatten: true })
  return async expression => (await send("Runtime.evaluate", { expression }, sessionId))?.result.value
}

async function expectText(run, selector, expected) {
  const read = () => run(`document.querySelector("${selector}")?.textContent`)
  for (let tries = 0; tries < 200 && await read() !== expected; tries++) await sleep(100)
  assert.equal(await read(), expected, `${selector} should read "${expected}"`)
}

const click = (run, selector) => run(`document.querySelector("${selector}").click()`)

let run = await open("tilt-cottage")
await expectText(run, ".job h2", "Tilt Cottage")
for (const jack of [2, 5, 1, 4, 2, 5]) await click(run, `#jack-${jack}`)
await expectText(run, ".verdict h3", "Dead level!")
await click(run, ".verdict a")
await expectText(run, ".job h2", "The Plasterer's Pride")
for (const jack of [3, 3]) await click(run, `#jack-${jack}`)
await expectText(run, ".tally dd", "2")

// Chromium holds back what's put in its local storage for at least five seconds.
await sleep(3000)
const exited = once(browser, "exit")
kill()
await exited

run = await open("plasterers-pride")
await expectText(run, ".tally dd", "2")
await click(run, "[aria-label=Houses]")
await expectText(run, "#earned", "3 of 36 stars")
process.exit(0)
