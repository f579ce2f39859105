#!/usr/bin/env node
// Times the foreman in Chromium, in the positions that were found to give him the most to try, and
// after a very long game. A page test can't do this, since its clock is simulated.
import assert from "node:assert/strict"
import { expectText, open } from "./support/chromium.mjs"

const upAndDown = Array(5000).fill([{ let_down: 0 }, { pump: 0 }]).flat()
const games = [
  ["quarrymasters", [{ let_down: 3 }, { crib: 0 }]],
  ["powder-store", [{ pump: 3 }, { crib: 0 }]],
  ["yard-9531", [{ pump: 6 }]],
  ["sawyers-row", [{ let_down: 3 }, { crib: 3 }, ...upAndDown]],
]

const run = await open("tilt-cottage")
await expectText(run, ".job h2", "Tilt Cottage")

// The page reads this until its first save, and asking for a hint saves nothing.
const progress = JSON.stringify({ mixed: Object.fromEntries(games) })
await run(`localStorage.progress = ${JSON.stringify(progress)}`)

for (const [house, moves] of games) {
  await run(`location.search = "?house=${house}"`)
  await expectText(run, ".tally dd", `${moves.length}`)
  const milliseconds = await run(`{
    const start = performance.now()
    document.querySelector(".controls button:last-child").click()
    performance.now() - start
  }`)
  assert.match(await run(`document.querySelector("#hint").textContent`), /Take back|next/)
  console.log(`${house}, after ${moves.length} moves: ${Math.round(milliseconds)} ms`)
  assert.ok(milliseconds < 1000, "A hint should come within a second.")
}

process.exit(0)
