#!/usr/bin/env node
// Turns the sound off and on in Chromium, and kills the browser after each.
import assert from "node:assert/strict"
import { setTimeout as sleep } from "node:timers/promises"
import { click, expectText, expectValue, kill, killAndReopen, open, useNewProfile } from "./support/chromium.mjs"

let run

// `start` is `open` or `killAndReopen`.
async function goToCottage(start) {
  run = await start("tilt-cottage")
  await expectText(run, ".job h2", "Tilt Cottage")
}

const expectOffer = label => expectValue(run, `document.querySelector(".masthead button").ariaLabel`, label)

async function tonesFromPumping(jack) {
  await run(`window.tones = 0; OscillatorNode.prototype.start = OscillatorNode.prototype.stop = () => { tones++ }`)
  await click(run, `#jack-${jack}`)
  await sleep(500)
  return run("tones")
}

await goToCottage(open)
await click(run, ".masthead button")
await click(run, "#jack-2")
await goToCottage(killAndReopen)
await expectText(run, ".tally dd", "1")
await expectOffer("Turn sound on")
assert.equal(await tonesFromPumping(5), 0)

await click(run, ".masthead button")
await goToCottage(killAndReopen)
await expectText(run, ".tally dd", "2")
await expectOffer("Turn sound off")
assert.ok(await tonesFromPumping(1) > 0)
await kill()

// This is how versions 1 to 3 turned it off.
useNewProfile()
await goToCottage(open)
await run(`localStorage.muted = "true"; location.reload()`)
await expectOffer("Turn sound on")
await goToCottage(killAndReopen)
await expectOffer("Turn sound on")
process.exit(0)
