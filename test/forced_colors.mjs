#!/usr/bin/env node
// A page test can't turn on forced colors, so this does, and looks at the pixels.
import assert from "node:assert/strict"
import { theFour, theWeakFour, withChromium } from "./support/chromium.mjs"

const forcedThemes = ["dark", "light"].map(it => ({ "forced-colors": "active", "prefers-color-scheme": it }))

// Pictures are enlarged, since a star on the shelf is only a few pixels wide.
const zoom = 4

const boxesOf = (tab, selector) =>
  tab.run(it => [...document.querySelectorAll(it)].map(element => element.getBoundingClientRect().toJSON()), selector)

// How bright each pixel of a box is, from 0 to 255.
async function picture(tab, { x, y, width, height }) {
  const { data } = await tab.send("Page.captureScreenshot", { clip: { x, y, width, height, scale: zoom } })
  return tab.run(async png => {
    const bitmap = await createImageBitmap(new Blob([Uint8Array.from(atob(png), it => it.charCodeAt(0))]))
    const pen = new OffscreenCanvas(bitmap.width, bitmap.height).getContext("2d")
    pen.drawImage(bitmap, 0, 0)
    const { data, width } = pen.getImageData(0, 0, bitmap.width, bitmap.height)
    const brightness = at => Math.round((data[at] + data[at + 1] + data[at + 2]) / 3)
    return { width, pixels: Array.from({ length: data.length / 4 }, (_, i) => brightness(4 * i)) }
  }, data)
}

const standsOut = (one, other) => Math.abs(one - other) > 30

// Reads stars by their shapes alone: ★ for one whose middle is inked, and ☆ for one that's hollow.
async function stars(tab, selector) {
  let seen = ""
  for (const box of await boxesOf(tab, selector)) {
    const { width, pixels } = await picture(tab, box)
    const inked = [...pixels.keys()].filter(i => standsOut(pixels[i], pixels[0]))
    const mean = place => Math.round(inked.reduce((sum, i) => sum + place(i), 0) / inked.length)
    const middle = mean(i => Math.floor(i / width)) * width + mean(i => i % width)
    seen += inked.length < 10 * zoom * zoom ? "?" : standsOut(pixels[middle], pixels[0]) ? "★" : "☆"
  }

  return seen
}

// For each match, the share of its box that looks different when it's hidden.
async function sharesShown(tab, selector) {
  const shares = []
  const setVisibility = (index, value) =>
    tab.run((it, index, value) => { document.querySelectorAll(it)[index].style.visibility = value }, selector, index, value)
  for (const [index, box] of (await boxesOf(tab, selector)).entries()) {
    const shown = await picture(tab, box)
    await setVisibility(index, "hidden")
    const hidden = await picture(tab, box)
    await setVisibility(index, "")
    shares.push(shown.pixels.filter((pixel, i) => standsOut(pixel, hidden.pixels[i])).length / shown.pixels.length)
  }

  return shares
}

async function expectShown(tab, selector, count) {
  const shares = await sharesShown(tab, selector)
  assert.equal(shares.length, count, selector)
  assert.ok(shares.every(share => share > 0.2), `${selector} is hardly drawn: ${shares}`)
}

async function oneStarShowsAsOne(tab, theme) {
  await tab.setMedia(theme)
  for (const place of theWeakFour.slice(0, 2)) await tab.clickAt(place)
  await expectShown(tab, ".level", 5)
  for (const place of [...theWeakFour.slice(2), [-168, 130], [-22, -180]]) await tab.clickAt(place)
  await tab.click(".ship")
  for (const selector of [".label .stars > *", ".niche:nth-child(1) .stars > *", ".goals [role=img]"]) {
    assert.equal(await stars(tab, selector), "★☆☆", selector)
  }

  assert.equal(await stars(tab, ".niche:nth-child(2) .stars > *"), "☆☆☆")
  assert.match((await tab.texts(".grip h3"))[0], /^Grip 5 15 /)
  for (const selector of [".gauge", ".filled", ".goal"]) await expectShown(tab, selector, 1)
  const [filled, mark] = await boxesOf(tab, ".filled, .goal")
  assert.ok(filled.right < mark.left)
}

// Every star on the page has the shape that a screen reader is told of, however many were earned.
async function everyStarIsTrue(tab, theme) {
  await tab.setMedia(theme)
  const expectTrueStars = async () => {
    const told = await tab.run(() => [...document.querySelectorAll(".stars, .goals [role=img]")].map(it => it.ariaLabel))
    const shapes = told.map(words =>
      ({ "Met": "★", "Not met": "☆" })[words] ?? "★".repeat(parseInt(words)).padEnd(3, "☆"))
    assert.equal(await stars(tab, ".stars > *, .goals [role=img]"), shapes.join(""), JSON.stringify(theme))
  }

  await expectTrueStars()
  for (const place of theWeakFour) await tab.clickAt(place)
  await tab.click(".ship")
  await expectTrueStars()
  await tab.click(".label button")
  for (const key of ["h", "d"]) await tab.press(key)
  await tab.click(".ship")
  assert.equal(await stars(tab, ".label .stars > *"), "★★★")
  await tab.click(".label .primary")
  await tab.until(() => document.querySelector(".label") === null)
  await expectTrueStars()
}

// Whatever the slip and the shelf say by a plain patch of color is still drawn, whichever jolt is chosen.
async function noPatchVanishes(tab, theme) {
  await tab.setMedia(theme)
  const patches = ":is(aside, nav) :is(div, span):empty"
  for (const place of theFour.slice(0, 2)) await tab.clickAt(place)
  await tab.click(".jolt:last-child")
  await expectShown(tab, `${patches}:not(.filled)`, 6)
  for (const place of theFour.slice(2)) await tab.clickAt(place)
  await tab.clickAt([-22, -180])
  assert.match((await tab.texts(".grip h3"))[0], /^Grip 16 15 /)
  await expectShown(tab, patches, 2)
}

await withChromium(async open => {
  for (const theme of [...forcedThemes, {}]) await everyStarIsTrue(await open(), theme)
  for (const theme of forcedThemes) await noPatchVanishes(await open(), theme)
  for (const theme of forcedThemes) await oneStarShowsAsOne(await open(), theme)
})
