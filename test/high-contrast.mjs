#!/usr/bin/env node
// Looks at the plan's pixels in Chromium with forced colors, which a page test can't turn on.
import assert from "node:assert/strict"
import { click, expectText, expectValue, kill, open, useNewProfile } from "./support/chromium.mjs"

// Fewer pixels than this wouldn't be noticed.
const noticeable = 30
let run

// The style sheet's rules still apply to an element that's hidden in this way.
const hide = selector =>
  `for (const it of document.querySelectorAll('${selector}')) it.style.visibility = "hidden"`

// How many pixels of the plan change from light to dark, or back, if `change` is run. It's then undone.
async function pixelsChangedBy(change) {
  const clip = JSON.parse(await run(`JSON.stringify(document.querySelector(".blueprint").getBoundingClientRect())`))
  const picture = async () => (await run.send("Page.captureScreenshot", { clip: { ...clip, scale: 1 } })).data
  const before = await picture()
  await run(`window.kept = [...document.querySelectorAll(".grid, .grid *")]
    .map(it => [it, it.getAttribute("class") ?? "", it.style.cssText]); ${change}`)
  const after = await picture()
  await run(`for (const [it, names, style] of kept) { it.setAttribute("class", names); it.style.cssText = style }`)
  return run(`(${countChanges})("${before}", "${after}")`)
}

// This runs in the page, which can read a PNG.
async function countChanges(...pictures) {
  const [before, after] = await Promise.all(pictures.map(async base64 => {
    const image = await createImageBitmap(new Blob([Uint8Array.from(atob(base64), c => c.charCodeAt(0))]))
    const context = new OffscreenCanvas(image.width, image.height).getContext("2d")
    context.drawImage(image, 0, 0)
    return context.getImageData(0, 0, image.width, image.height).data
  }))
  const lightness = (pixels, at) => 0.2 * pixels[at] + 0.7 * pixels[at + 1] + 0.1 * pixels[at + 2]
  let count = 0
  for (let at = 0; at < before.length; at += 4) count += Math.abs(lightness(before, at) - lightness(after, at)) > 100
  return count
}

async function expectToShow(what, change) {
  const count = await pixelsChangedBy(change)
  assert.ok(count >= noticeable, `${what} should show, but has ${count} pixels.`)
}

const wallsThatAre = state =>
  `[...document.querySelectorAll(".wall.${state}")].map(it => it.ariaLabel.split(",")[0]).join(", ")`

for (const scheme of ["dark", "light"]) {
  useNewProfile()
  run = await open("quarrymasters")
  const media = { "forced-colors": "active", "prefers-color-scheme": scheme, "prefers-reduced-motion": "reduce" }
  await run.send("Emulation.setEmulatedMedia", { features: Object.entries(media).map(([name, value]) => ({ name, value })) })
  await run.send("Emulation.setDeviceMetricsOverride", { width: 1280, height: 860, deviceScaleFactor: 1, mobile: false })
  await expectText(run, ".job h2", "The Quarrymaster's")
  for (const button of [".segmented :nth-child(3)", "#jack-1", ".segmented :nth-child(1)"]) await click(run, button)
  await run(`document.querySelector("#jack-5").dispatchEvent(new PointerEvent("pointerenter"))`)
  await expectValue(run, wallsThatAre("doomed"), "Wall B2 to B3")
  await expectValue(run, wallsThatAre("at-limit"), "Wall C1 to C2, Wall B2 to C2, Wall A2 to A3, Wall B2 to B3")

  const hideOnlyGrid = `${hide(".grid")}; for (const it of document.querySelectorAll(".grid > *")) it.style.visibility = "visible"`
  assert.equal(await pixelsChangedBy(hideOnlyGrid), 0, "The plan should draw no bars of its own.")
  await expectToShow("B1's crib", hide(".grid .crib"))
  await kill()
}

process.exit(0)
