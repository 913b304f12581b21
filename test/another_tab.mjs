#!/usr/bin/env node
// A page test's tab never loses the browser's focus, so this leaves a real one and comes back.
import assert from "node:assert/strict"
import { theFour, withChromium } from "./support/chromium.mjs"

const shoulder = [-146, -17]

const selected = tab => tab.run(() => document.querySelector(".wedge.selected")?.id ?? null)
const focused = tab => tab.run(() => document.activeElement.closest(".wedge")?.id ?? null)

async function expectTheFour(tab) {
  assert.deepEqual(await tab.texts(".tally"), ["4", "2"])
  assert.match((await tab.texts(".grip h3"))[0], /^Grip 15 /)
}

async function backspaceTakesTheWedgeThatWasSelected(tab) {
  for (const place of [...theFour, shoulder]) await tab.clickAt(place)
  await tab.press("n")
  await tab.visitAnotherTab()
  assert.equal(await selected(tab), "wedge-4")
  await tab.press("Backspace")
  await expectTheFour(tab)

  await tab.clickAt(shoulder)
  assert.equal(await selected(tab), "wedge-2")
  await tab.press("Escape")
  await tab.visitAnotherTab()
  assert.equal(await selected(tab), null)
  await tab.press("Backspace")
  await expectTheFour(tab)
}

// Whatever has been clicked and pressed, the page is as it was left, and Tab selects what it reaches.
async function leavingChangesNothing(tab) {
  const page = () => tab.run(() => [...document.querySelectorAll(".wedge, .knob, .verdict")]
    .map(it => `${it.getAttribute("class")} ${it.getAttribute("aria-label")}`))
  const click = place => () => tab.clickAt(place)
  const key = (name, options) => () => tab.press(name, options)
  const tabTo = options => async () => {
    await tab.press("Tab", options)
    const reached = await focused(tab)
    if (reached) assert.equal(await selected(tab), reached)
  }

  const steps = [
    click(shoulder), click([40, 246]), click([-290, -250]), key("n"), key("Escape"), key("Backspace"),
    tabTo({ shift: false }), tabTo({ shift: true }),
  ]
  for (const place of theFour) await tab.clickAt(place)
  let seed = 1, timesApart = 0
  for (let count = 0; count < 80; count++) {
    seed = seed * 48271 % 2147483647
    await steps[seed % steps.length]()
    const [before, holder] = [await page(), await focused(tab)]
    if (holder && holder !== await selected(tab)) timesApart += 1
    await tab.visitAnotherTab()
    assert.deepEqual(await page(), before, `after step ${count}`)
  }

  assert.ok(timesApart >= 10, "a wedge should often have had the focus without being selected")
}

// That's what happens on coming back by Tab from the address bar, and the wedge hears no blur.
async function tabSelectsAWedgeThatLostTheFocusWhileAway(tab) {
  for (const place of [theFour[2], shoulder]) await tab.clickAt(place)
  await tab.press("Escape")
  await tab.visitAnotherTab(() => tab.run(() => document.querySelector("[aria-label='How to play']").focus()))
  await tab.press("Tab")
  assert.equal(await selected(tab), "wedge-0")
}

async function leavingAbandonsADrag(tab) {
  const corner = [-290, -250]
  for (const place of theFour) await tab.clickAt(place)
  await tab.mouse("mousePressed", [-100, 250])
  await tab.mouse("mouseMoved", corner)
  assert.deepEqual(await tab.texts(".tally"), ["3", "3"])
  await tab.visitAnotherTab()
  await expectTheFour(tab)
  await tab.mouse("mouseReleased", corner)
  await expectTheFour(tab)

  await tab.click("[aria-label=Undo]")
  assert.equal(await tab.run(() => document.querySelector("#wedge-3").ariaLabel), "Wedge 4, in the tray")
  for (const type of ["mousePressed", "mouseReleased"]) await tab.mouse(type, theFour[3], "right")
  assert.deepEqual(await tab.texts(".tally"), ["3", "3"])
}

await withChromium(async open => {
  await leavingChangesNothing(await open())
  await backspaceTakesTheWedgeThatWasSelected(await open())
  await tabSelectsAWedgeThatLostTheFocusWhileAway(await open())
  await leavingAbandonsADrag(await open())
})
