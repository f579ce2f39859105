#!/usr/bin/env node
// Looks at the plan's pixels in Chromium with forced colors, which a page test can't turn on.
import assert from "node:assert/strict"
import { click, expectText, expectValue, kill, open, useNewProfile } from "./support/chromium.mjs"

// Fewer pixels than this wouldn't be noticed.
const noticeable = 30
let run

async function openInTheme(house, title, scheme) {
  useNewProfile()
  run = await open(house)
  const features = [
    { name: "forced-colors", value: "active" },
    { name: "prefers-color-scheme", value: scheme },
    { name: "prefers-reduced-motion", value: "reduce" },
  ]
  await run.send("Emulation.setEmulatedMedia", { features })
  await run.send("Emulation.setDeviceMetricsOverride", { width: 1280, height: 860, deviceScaleFactor: 1, mobile: false })
  await expectText(run, ".job h2", title)
}

// A script that runs `code` for each match on the plan, which it calls `it`.
const forEach = (selector, code) => `document.querySelectorAll('.blueprint ${selector}').forEach(it => { ${code} });`
const hide = selector => forEach(selector, `it.style.visibility = "hidden"`)
const show = selector => forEach(selector, `it.style.visibility = "visible"`)
const toggle = (selector, name) => forEach(selector, `it.classList.toggle("${name}")`)

const listOf = (selector, part) =>
  `[...document.querySelectorAll(".blueprint ${selector}")].map(it => ${part}).join("; ")`

// The plan as it looks once `change` has run. The change is then undone.
async function picture(change = "") {
  const box = JSON.parse(await run(`JSON.stringify(document.querySelector(".blueprint").getBoundingClientRect())`))
  await run(`window.kept = [...document.querySelectorAll(".blueprint *")]
    .map(it => [it, it.getAttribute("class") ?? "", it.style.cssText]); ${change}`)
  const { data } = await run.send("Page.captureScreenshot", { clip: { ...box, scale: 1 } })
  await run(`for (const [it, names, style] of kept) { it.setAttribute("class", names); it.style.cssText = style }`)
  return data
}

// How many pixels are light in one picture and dark in the other. It runs in the page, which can read a PNG.
async function countChanges(pictures, isOnlyInJacks) {
  const [one, other] = await Promise.all(pictures.map(async base64 => {
    const image = await createImageBitmap(new Blob([Uint8Array.from(atob(base64), c => c.charCodeAt(0))]))
    const context = new OffscreenCanvas(image.width, image.height).getContext("2d")
    context.drawImage(image, 0, 0)
    return context.getImageData(0, 0, image.width, image.height)
  }))
  const plan = document.querySelector(".blueprint").getBoundingClientRect()
  const jacks = [...document.querySelectorAll(".jack")].map(it => it.getBoundingClientRect())
  const isInJack = (x, y) => jacks.some(({ left, top, width }) =>
    Math.hypot(plan.x + x - left - width / 2, plan.y + y - top - width / 2) < width / 2 - 2)
  const lightness = ({ data }, at) => 0.2 * data[4 * at] + 0.7 * data[4 * at + 1] + 0.1 * data[4 * at + 2]
  let count = 0
  for (let at = 0; at < one.width * one.height; at++) {
    if (Math.abs(lightness(one, at) - lightness(other, at)) < 100) continue
    if (!isOnlyInJacks || isInJack(at % one.width, Math.floor(at / one.width))) count++
  }

  return count
}

const changesBetween = (one, other, isOnlyInJacks = false) =>
  run(`(${countChanges})(${JSON.stringify([one, other])}, ${isOnlyInJacks})`)

const faults = []

async function expectToDiffer(one, other, fault) {
  if (!(await changesBetween(one, other) >= noticeable)) faults.push(fault)
}

async function expectClearJacks(scheme) {
  const bare = await picture(hide(".grid") + show(".jack"))
  if (await changesBetween(await picture(), bare, true) !== 0) faults.push(`${scheme}: something crosses a jack`)
}

for (const scheme of ["dark", "light"]) {
  await openInTheme("quarrymasters", "The Quarrymaster's", scheme)
  for (const button of [".segmented > :nth-child(3)", "#jack-1", ".segmented > :nth-child(1)"]) await click(run, button)
  await run(`document.querySelector("#jack-5").dispatchEvent(new PointerEvent("pointerenter"))`)
  const wallNames = selector => listOf(selector, "it.ariaLabel.slice(5, 13)")
  await expectValue(run, wallNames(".doomed"), "B2 to B3")
  await expectValue(run, wallNames(".at-limit:not(.doomed)"), "C1 to C2; B2 to C2; A2 to A3")

  let whole = await picture()
  await expectClearJacks(scheme)
  if (await changesBetween(whole, await picture(hide(".grid") + show(".grid > *"))) !== 0) {
    faults.push(`${scheme}: the plan draws bars of its own`)
  }

  await expectToDiffer(whole, await picture(hide(".crib")), `${scheme}: B1's crib isn't drawn`)

  // A badge may cover one end of a wall for as long as the pointer rests.
  const noBadges = hide(".change")
  const unbadged = await picture(noBadges)
  const walls = (await run(wallNames(".wall"))).split("; ")
  assert.equal(walls.length, 12)
  for (const name of walls) {
    const wall = `[aria-label^="Wall ${name}"]`
    const noLine = await picture(noBadges + hide(wall) + show(`${wall} .limit`))
    await expectToDiffer(unbadged, noLine, `${scheme}: wall ${name} has no line`)
  }

  // Every state of a wall can be told from every other, whichever way it runs.
  for (const name of ["B3 to C3", "B2 to B3"]) {
    const seen = []
    for (const state of ["whole", "at-limit", "doomed", "cracked"]) {
      const look = await picture(forEach(
        `[aria-label^="Wall ${name}"]`,
        `it.classList.remove("at-limit", "doomed"); it.classList.add("${state}")`,
      ))
      for (const [other, otherLook] of seen) {
        await expectToDiffer(look, otherLook, `${scheme}: wall ${name} looks the same ${state} as ${other}`)
      }

      seen.push([state, look])
    }
  }

  await kill()
  await openInTheme("belt-and-braces", "Belt and Braces", scheme)
  for (const button of ["#piece-0", ".controls > :last-child"]) await click(run, button)
  await expectValue(run, listOf(".chocked, .blueprint .advised", "it.id"), "piece-0; jack-1")
  whole = await picture()
  await expectClearJacks(scheme)
  const marks = { chocked: ["#piece-0", "#piece-1"], advised: ["#piece-0", "#piece-1", "#jack-1"], overloaded: ["#jack-1"] }
  for (const [mark, targets] of Object.entries(marks)) {
    for (const target of targets) {
      await expectToDiffer(whole, await picture(toggle(target, mark)), `${scheme}: ${target} doesn't look ${mark}`)
    }
  }

  await kill()
}

assert.equal(faults.length, 0, faults.join("\n"))
process.exit(0)
