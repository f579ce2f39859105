// Serves the built site, and drives it in a real Chromium, for the scripts in test/.
import assert from "node:assert/strict"
import { spawn } from "node:child_process"
import { once } from "node:events"
import fs from "node:fs"
import http from "node:http"
import os from "node:os"
import path from "node:path"
import { setTimeout as sleep } from "node:timers/promises"

const { SITE, SKIP_FILE, CHROME, CHROME_PATH, PATH } = process.env
const names = ["chromium", "chromium-browser", "google-chrome", "chrome-headless-shell"]
const onPath = PATH.split(path.delimiter).flatMap(dir => names.map(name => path.join(dir, name)))
const chromium = CHROME ?? CHROME_PATH ?? onPath.find(fs.existsSync)
if (!chromium) {
  fs.writeFileSync(SKIP_FILE, "Chromium wasn't found.")
  process.exit(0)
}

const types = { ".html": "text/html", ".js": "text/javascript", ".svg": "image/svg+xml" }
const server = http.createServer((request, response) => {
  const { pathname } = new URL(request.url, "http://127.0.0.1")
  const file = path.join(SITE, pathname === "/" ? "index.html" : pathname)
  fs.readFile(file, (error, body) => {
    response.writeHead(error ? 404 : 200, { "content-type": types[path.extname(file)] ?? "text/plain" })
    response.end(body)
  })
}).listen(0, "127.0.0.1")
await once(server, "listening")

const profiles = fs.mkdtempSync(path.join(os.tmpdir(), "leaning-house-"))
let profile, browser

// The browser that's next started has never seen the site.
export function useNewProfile() {
  profile = fs.mkdtempSync(path.join(profiles, "profile-"))
}

useNewProfile()

// The minus sign takes all of its processes at once, so that none is left to finish a save.
function killNow() {
  process.kill(-browser.pid, "SIGKILL")
  browser = undefined
}

export async function kill() {
  const exited = once(browser, "exit")
  killNow()
  await exited
}

process.on("exit", () => {
  if (browser) killNow()
  fs.rmSync(profiles, { recursive: true, maxRetries: 10 })
})
setTimeout(() => assert.fail("Chromium stopped answering."), 120_000)

// Starts the browser at a house, or else at the bare address, and returns a function that runs
// JavaScript in its page. That function's `send` gives the page any other DevTools command.
export async function open(house) {
  const flags = ["--headless", "--no-sandbox", "--remote-debugging-pipe", `--user-data-dir=${profile}`]
  const stdio = ["ignore", "ignore", "ignore", "pipe", "pipe"]
  browser = spawn(chromium, flags, { stdio, detached: true })
  const [, , , commands, replies] = browser.stdio
  const waiting = []
  let unread = ""
  replies.setEncoding("utf8").on("data", text => {
    const messages = (unread + text).split("\0")
    unread = messages.pop()
    for (const { id, result } of messages.map(message => JSON.parse(message))) waiting[id]?.(result)
  })
  const send = (method, params, sessionId) => new Promise(resolve => {
    const id = waiting.push(resolve) - 1
    commands.write(JSON.stringify({ id, method, params, sessionId }) + "\0")
  })

  const url = `http://127.0.0.1:${server.address().port}/${house ? `?house=${house}` : ""}`
  const { targetId } = await send("Target.createTarget", { url })
  const { sessionId } = await send("Target.attachToTarget", { targetId, flatten: true })
  const run = async expression =>
    (await run.send("Runtime.evaluate", { expression, awaitPromise: true }))?.result.value
  run.send = (method, params) => send(method, params, sessionId)
  return run
}

// Kills the browser when it would hurt, and starts it again as `open` does. Three seconds is time
// enough for a save that's meant to outlast a kill. It isn't for one in local storage alone, which
// Chromium holds back for at least five.
export async function killAndReopen(house) {
  await sleep(3000)
  await kill()
  return open(house)
}

export async function expectValue(run, expression, expected) {
  for (let tries = 0; tries < 200 && await run(expression) !== expected; tries++) await sleep(100)
  assert.equal(await run(expression), expected, `${expression} should be "${expected}"`)
}

export const expectText = (run, selector, expected) =>
  expectValue(run, `document.querySelector("${selector}")?.textContent`, expected)

export const click = (run, selector) => run(`document.querySelector("${selector}").click()`)

// The jacks to pump, which are C1, C2, B1, B2, C1 and C2.
export const tiltCottageSolution = [2, 5, 1, 4, 2, 5]
