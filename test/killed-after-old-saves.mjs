#!/usr/bin/env node
// Carries on from progress in local storage, kills Chromium, and checks that all of it was kept.
import { click, expectText, killAndReopen, open } from "./support/chromium.mjs"

const progress = JSON.stringify({
  stars: { "tilt-cottage": 1, "high-corner": 2 },
  unfinished: { "bog-end": [2, 5] },
  mixed: { "soft-corner": [{ crib: 3 }, { pump: 3 }] },
})

let run = await open()
await expectText(run, ".job h2", "Tilt Cottage")
await run(`localStorage.progress = ${JSON.stringify(progress)}; location.href = "/"`)
await expectText(run, ".job h2", "The Plasterer's Pride")
await click(run, "#jack-3")

run = await killAndReopen("plasterers-pride")
await expectText(run, ".tally dd", "1")
for (const [house, title] of [["bog-end", "Bog End"], ["soft-corner", "Soft Corner"]]) {
  await run(`location.search = "?house=${house}"`)
  await expectText(run, ".job h2", title)
  await expectText(run, ".tally dd", "2")
}

await expectText(run, "#jack-3 .load", "9/11")
await click(run, "[aria-label=Houses]")
await expectText(run, "#earned", "1 of 36 stars")
await expectText(run, "#earned-on-quarry-road", "2 of 24 stars")
process.exit(0)
