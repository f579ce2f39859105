#!/usr/bin/env node
// Turns the sound off and on in Chromium, and kills the browser after each.
import assert from "node:assert/strict"
import { setTimeout as sleep } from "node:timers/promises"
import { click, expectText, expectValue, kill, open, useNewProfile } from "./support/chromium.mjs"

let run

async function openCottage() {
  run = await open("tilt-cottage")
  await expectText(run, ".job h2", "Tilt Cottage")
}

async function killAndReopen() {
  await sleep(3000)
  await kill()
  await openCottage()
}

const expectOffer = label => expectValue(run, `document.querySelector(".masthead button").ariaLabel`, label)

async function tonesFromPumping(jack) {
  await run(`window.tones = 0; OscillatorNode.prototype.start = OscillatorNode.prototype.stop = () => { tones++ }`)
  await click(run, `#jack-${jack}`)
  await sleep(500)
  return run("tones")
}

await openCottage()
await click(run, ".masthead button")
await click(run, "#jack-2")
await killAndReopen()
await expectText(run, ".tally dd", "1")
await expectOffer("Turn sound on")
assert.equal(await tonesFromPumping(5), 0)

await click(run, ".masthead button")
await killAndReopen()
await expectText(run, ".tally dd", "2")
await expectOffer("Turn sound off")
assert.ok(await tonesFromPumping(1) > 0)
await kill()

// This is how earlier versions turned it off.
useNewProfile()
await openCottage()
await run(`localStorage.muted = "true"; location.reload()`)
await expectOffer("Turn sound on")
await killAndReopen()
await expectOffer("Turn sound on")
process.exit(0)
