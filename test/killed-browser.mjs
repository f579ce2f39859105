#!/usr/bin/env node
// Plays the built site in Chromium, kills the browser, and checks that nothing was lost. A page
// test can't do this, since its browser never loses a save.
import { setTimeout as sleep } from "node:timers/promises"
import { click, expectText, kill, open } from "./support/chromium.mjs"

let run = await open("tilt-cottage")
await expectText(run, ".job h2", "Tilt Cottage")
for (const jack of [2, 5, 1, 4, 2, 5]) await click(run, `#jack-${jack}`)
await expectText(run, ".verdict h3", "Dead level!")
await click(run, ".verdict a")
await expectText(run, ".job h2", "The Plasterer's Pride")
for (const jack of [3, 3]) await click(run, `#jack-${jack}`)
await expectText(run, ".tally dd", "2")

// Chromium holds back what's put in its local storage for at least five seconds.
await sleep(3000)
await kill()

run = await open("plasterers-pride")
await expectText(run, ".tally dd", "2")
await click(run, "[aria-label=Houses]")
await expectText(run, "#earned", "3 of 36 stars")
process.exit(0)
