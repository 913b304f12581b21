#!/usr/bin/env node
// A page test has a clock of its own and can't keep a pinch's zoom, so this tries the real ones.
import assert from "node:assert/strict"
import { setTimeout as sleep } from "node:timers/promises"
import { withChromium } from "./support/chromium.mjs"

// Double clicks "Ship her" with an empty box, which scrolls the board under the pointer. Any press on
// the board would clear her refusal.
async function isStillRefused(tab, { zoom, gap, heardAfter }) {
  await tab.send("Emulation.setDeviceMetricsOverride", { width: 667, height: 331, deviceScaleFactor: 1, mobile: true })
  await tab.send("Emulation.setPageScaleFactor", { pageScaleFactor: zoom })
  const [x, y] = await tab.run(() => {
    const button = document.querySelector(".ship")
    button.scrollIntoView({ block: "center", inline: "center" })
    const box = button.getBoundingClientRect()
    return [box.x + box.width / 2 - visualViewport.offsetLeft, box.y + box.height / 2 - visualViewport.offsetTop]
  })

  const start = Date.now()
  await tab.clickScreen(x, y, start)
  assert.equal((await tab.texts(".notice p")).length, 1)
  await sleep(heardAfter)
  await tab.clickScreen(x, y, gap === undefined ? Date.now() : start + gap)
  return (await tab.texts(".notice p")).some(text => text.startsWith("She'd arrive in pieces!"))
}

await withChromium(async open => {
  for (const zoom of [1, 2]) {
    assert.equal(await isStillRefused(await open(), { zoom, gap: 150, heardAfter: 700 }), true, `zoom ${zoom}`)
    assert.equal(await isStillRefused(await open(), { zoom, heardAfter: 700 }), false, `zoom ${zoom}`)
  }
})
