#!/usr/bin/env node
// A page test's tab never loses the browser's focus, so this leaves a real one and comes back.
import assert from "node:assert/strict"
import { theFour, withChromium } from "./support/chromium.mjs"

const shoulder = [-146, -17]

const selected = tab => tab.run(() => document.querySelector(".wedge.selected")?.id ?? null)

async function expectTheFour(tab) {
  assert.deepEqual(await tab.texts(".tally"), ["4", "2"])
  assert.match((await tab.texts(".grip h3"))[0], /^Grip 15 /)
}

async function backspaceTakesTheWedgeThatWasSelected(tab) {
  for (const place of [...theFour, shoulder]) await tab.clickAt(place)
  await tab.press("n")
  await tab.visitAnotherTab()
  assert.equal(await selected(tab), "wedge-4")
  await tab.press("Backspace")
  await expectTheFour(tab)

  await tab.clickAt(shoulder)
  assert.equal(await selected(tab), "wedge-2")
  await tab.press("Escape")
  await tab.visitAnotherTab()
  assert.equal(await selected(tab), null)
  await tab.press("Backspace")
  await expectTheFour(tab)
}

await withChromium(async open => {
  await backspaceTakesTheWedgeThatWasSelected(await open())
})
