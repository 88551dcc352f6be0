#!/usr/bin/env node
// The chart stays still as previews come and go, whatever the window's width and the font's size.
import assert from "node:assert/strict"
import { marker, withTab } from "./support/chromium.mjs"

async function clickWithLargeFont(tab) {
  await tab.open({ chart: 1 })
  await tab.resize(360, 800, 20)
  const chart = await tab.box(".board")
  await tab.pointAt(marker("Auk–Eider"))
  assert.deepEqual(await tab.box(".board"), chart)
  assert.deepEqual(await tab.texts(".turn p"),
    ["Sail Auk–Eider, 3 → 6, for 1 sack. The convoy stays at 12."])
  await tab.click()
  assert.deepEqual(await tab.texts(`${marker("Auk–Eider")} .width`), ["6"])
  assert.deepEqual(await tab.texts(".supplies .captain b"), ["5 sacks"])
}

// Runs in the page. Plays these moves, and brings up every preview before each and after the last,
// with a snap and without. Then it takes the moves back, and returns whatever went wrong.
async function faultsWhilePlaying(moves) {
  const all = selector => [...document.querySelectorAll(selector)]
  const button = label => all("button").find(it => it.innerText.trim() === label && !it.disabled)
  const chartBox = () => {
    const { x, y, width, height } = all(".board")[0].getBoundingClientRect()
    return [x + scrollX, y + scrollY, width, height].map(it => it.toFixed(1)).join()
  }

  const faults = []
  const start = chartBox()
  async function look(expected = "") {
    await new Promise(done => scheduler.postTask(done))
    const [panel, text] = all(".turn, .turn p")
    const range = new Range()
    range.selectNodeContents(text)
    const [words, room] = [range.getBoundingClientRect(), panel.getBoundingClientRect()]
    const fits = words.top >= all(".turn h2")[0].getBoundingClientRect().bottom
      && words.bottom <= room.bottom && words.left >= room.left && words.right <= room.right
      && room.right <= innerWidth && text.scrollHeight <= text.clientHeight
    if (!text.innerText.includes(expected)) faults.push(`no "${expected}" in: ${text.innerText}`)
    if (chartBox() !== start) faults.push(`the chart moved for: ${text.innerText}`)
    if (!fits) faults.push(`this doesn't fit: ${text.innerText}`)
  }

  async function press(control, expected) {
    control.click()
    await look(expected)
  }

  async function previewAll() {
    for (const [i, number] of all(".marker.is-allowed").entries()) {
      if (i % 2 === 0) number.dispatchEvent(new PointerEvent("pointermove"))
      else number.focus({ preventScroll: true })
      await look(number.ariaLabel.split(",")[0])
      number.dispatchEvent(new PointerEvent("pointerleave"))
      number.blur()
    }

    await look()
  }

  for (const move of [...moves, null]) {
    await previewAll()
    if (button("Ready a snap")) {
      await press(button("Ready a snap"), "A snap is ready")
      await previewAll()
    }

    await press(button("Hint"), "Hint: ")
    if (button("Put it away")) await press(button("Put it away"))
    if (move) await press(all(move)[0])
    if (button("Skip")) await press(button("Skip"))
  }

  for (const _ of moves) await press(button("Undo"))
  return faults
}

const widths = [280, 300, 320, 360, 420, 640, 900]

async function sweep(tab, moves) {
  const faults = []
  for (const font of [16, 20, 24]) {
    for (const width of widths) {
      await tab.resize(width, 800, font)
      const found = await tab.run(faultsWhilePlaying, moves.map(marker))
      if (found.length > 0) faults.push(`${width} wide, font ${font}: ${found[0]}`)
    }
  }

  assert.deepEqual(faults, [])
}

async function play(tab, moves) {
  for (const move of moves) {
    for (const control of [marker(move), ".turn button"]) {
      await tab.run(selector => document.querySelector(selector)?.click(), control)
    }
  }
}

// Neither side spends anything before the last night.
const nights = ["Mink–Sea", "Fox–Jaeger"].flatMap(name => Array(4).fill(name))
  .concat("Krill–Narwhal", "Krill–Narwhal")
const winter = nights.flatMap(night => ["Harbor–Bear", night]).concat("Harbor–Bear")

await withTab([], async tab => {
  await clickWithLargeFont(tab)

  // From day 4, through its convoy, to the night after the captain has burned some coal.
  await tab.open({ chart: 1 })
  await play(tab, winter.slice(0, 6))
  await sweep(tab, ["Jaeger–Narwhal"])

  // The last night's hint is the longest of all.
  await play(tab, winter.slice(6))
  await sweep(tab, [])
})
