#!/usr/bin/env node
// Levels a house in Chromium, kills the browser, and checks which house the site then opens.
import assert from "node:assert/strict"
import { setTimeout as sleep } from "node:timers/promises"
import { click, expectText, kill, killAndReopen, open, tiltCottageSolution, useNewProfile } from "./support/chromium.mjs"

// After quick pumps the page opens with nothing saved, and after slow ones with only the first few.
const cases = [
  { pause: 50, typed: undefined, id: "plasterers-pride", title: "The Plasterer's Pride" },
  { pause: 1500, typed: undefined, id: "plasterers-pride", title: "The Plasterer's Pride" },
  { pause: 50, typed: "tilt-cottage", id: "tilt-cottage", title: "Tilt Cottage" },
]

for (const { pause, typed, id, title } of cases) {
  useNewProfile()
  let run = await open()
  await expectText(run, ".job h2", "Tilt Cottage")
  for (const jack of tiltCottageSolution) {
    await sleep(pause)
    await click(run, `#jack-${jack}`)
  }

  run = await killAndReopen(typed)
  await expectText(run, ".tally dt", "Pumps")
  await click(run, "[aria-label=Houses]")
  await expectText(run, "#earned", "3 of 36 stars")
  await expectText(run, ".job h2", title)
  assert.equal(await run("location.search"), `?house=${id}`)
  await kill()
}

process.exit(0)
