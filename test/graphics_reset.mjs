#!/usr/bin/env node
// The chart comes back by itself when the browser restarts its graphics.
import assert from "node:assert/strict"
import { eventually, marker, withTab } from "./support/chromium.mjs"

// These put the canvas on a GPU that's drawn in software, so that there's one to lose.
const flags = [
  "--enable-gpu", "--use-angle=swiftshader", "--enable-unsafe-swiftshader",
  "--ignore-gpu-blocklist", "--enable-gpu-rasterization",
]

// Ends the GPU's process, and waits until the browser has given the canvas back, blank.
async function resetGraphics(tab) {
  await tab.run(() => {
    window.wasReset = false
    document.querySelector("canvas").oncontextrestored = () => { window.wasReset = true }
  })

  await tab.send("Browser.crashGpuProcess")
  await eventually(async () => assert(await tab.run(() => window.wasReset), "nothing was reset"))
}

// A hash of the canvas. It reads a copy, since a canvas that's often read is taken off the GPU.
async function picture(tab) {
  await tab.drawn()
  return tab.run(async () => {
    const canvas = document.querySelector("canvas")
    const pen = new OffscreenCanvas(canvas.width, canvas.height)
      .getContext("2d", { willReadFrequently: true })
    pen.drawImage(canvas, 0, 0)
    const { data } = pen.getImageData(0, 0, canvas.width, canvas.height)
    return new Uint32Array(await crypto.subtle.digest("SHA-1", data)).join()
  })
}

async function click(tab, selector) {
  await tab.pointAt(selector)
  await tab.click()
  await tab.pointAt("h1")
}

// With less motion, a board has just one right picture.
async function openStill(tab, chart) {
  await tab.send("Emulation.setEmulatedMedia",
    { features: [{ name: "prefers-reduced-motion", value: "reduce" }] })
  await tab.resize(1000, 800)
  await tab.open({ chart })
}

await withTab(flags, async tab => {
  await openStill(tab, 14)
  const firstDay = await picture(tab)
  await resetGraphics(tab)
  await click(tab, marker("Cod–Gull"))
  assert.notEqual(await picture(tab), firstDay)
  await click(tab, "[aria-label=Undo]")
  await eventually(async () => assert.equal(await picture(tab), firstDay, "day 1 isn't as it was"))
  assert.deepEqual(await tab.texts(".figures li span"),
    ["Cod–Gull", "Harbor–Auk", "Harbor–Bear", "Bear–Cod"])
})

const situations = {
  "a night, with nothing done afterward": async (tab, reset) => {
    await click(tab, marker("Harbor–Auk"))
    await reset()
  },
  "a lock between two resets, on a phone": async (tab, reset) => {
    await tab.resize(390, 1000)
    await click(tab, marker("Harbor–Auk"))
    await reset()
    await click(tab, marker("Hare–Loon"))
    await reset()
  },
}

// The right picture is a newly loaded page's, since that has nothing to keep from an earlier board.
for (const [situation, steps] of Object.entries(situations)) {
  await withTab(flags, async tab => {
    await openStill(tab, 10)
    await steps(tab, () => {})
    await tab.reload()
    const right = await picture(tab)
    await openStill(tab, 10)
    await steps(tab, () => resetGraphics(tab))
    await eventually(async () =>
      assert.equal(await picture(tab), right, `the chart is wrong after ${situation}`))
  })
}
