#!/usr/bin/env node
// Plays the built site in Chromium, kills the browser, and checks that nothing was lost. A page
// test can't do this, since its browser never loses a save.
import { click, expectText, killAndReopen, open, tiltCottageSolution } from "./support/chromium.mjs"

let run = await open("tilt-cottage")
await expectText(run, ".job h2", "Tilt Cottage")
for (const jack of tiltCottageSolution) await click(run, `#jack-${jack}`)
await expectText(run, ".verdict h3", "Dead level!")
await click(run, ".verdict a")
await expectText(run, ".job h2", "The Plasterer's Pride")
for (const jack of [3, 3]) await click(run, `#jack-${jack}`)
await expectText(run, ".tally dd", "2")

run = await killAndReopen("plasterers-pride")
await expectText(run, ".tally dd", "2")
await click(run, "[aria-label=Houses]")
await expectText(run, "#earned", "3 of 36 stars")
process.exit(0)
