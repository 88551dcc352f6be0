#!/usr/bin/env node
// The chart stays still as previews come and go, whatever the window's width and the font's size.
import assert from "node:assert/strict"
import { marker, withTab } from "./support/chromium.mjs"

async function clickWithLargeFont(tab) {
  await tab.open({ chart: 1 })
  await tab.resize(360, 800, 20)
  const chart = await tab.box(".board")
  await tab.pointAt(marker("Auk–Eider"))
  assert.deepEqual(await tab.box(".board"), chart)
  assert.deepEqual(await tab.texts(".turn p"),
    ["Sail Auk–Eider, 3 → 6, for 1 sack. The convoy stays at 12."])
  await tab.click()
  assert.deepEqual(await tab.texts(`${marker("Auk–Eider")} .width`), ["6"])
  assert.deepEqual(await tab.texts(".supplies .captain b"), ["5 sacks"])
}

await withTab([], clickWithLargeFont)
