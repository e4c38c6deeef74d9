#!/usr/bin/env node
// The shop in high-contrast colors, dark and light. It's judged by the pixels that Chromium paints,
// since a style that reads well can still be painted over, or painted in a color that's stale.
import assert from "node:assert/strict"
import { withTab } from "./chromium.mjs"
import { movesToSeason, screens } from "./screens.mjs"

const themes = {
  dark: ["--force-high-contrast", "--force-dark-mode"],
  light: ["--force-high-contrast"],
}

// WCAG's least contrast for text, and for shapes and states.
const readable = 4.5
const distinct = 3

function contrast(one, other) {
  return (Math.max(one, other) + 0.05) / (Math.min(one, other) + 0.05)
}

function commonest(values) {
  return [...Map.groupBy(values, value => value).values()]
    .reduce((most, group) => group.length > most.length ? group : most)[0]
}

// Takes a picture, and returns the luminance of each pixel in each of these boxes.
async function pixelsIn(tab, boxes) {
  return tab.run(async (png, boxes) => {
    const bytes = Uint8Array.from(atob(png), character => character.charCodeAt(0))
    const picture = await createImageBitmap(new Blob([bytes]))
    const canvas = new OffscreenCanvas(picture.width, picture.height).getContext("2d")
    canvas.drawImage(picture, 0, 0)

    const linear = c => c <= 10 ? c / 3294.6 : ((c / 255 + 0.055) / 1.055) ** 2.4
    return boxes.map(({ x, y, width, height }) => {
      const { data } = canvas.getImageData(...[x, y, width, height].map(Math.round))
      return Array.from({ length: data.length / 4 }, (_, i) => {
        const [red, green, blue] = [0, 1, 2].map(channel => linear(data[4 * i + channel]))
        return Math.round(2126 * red + 7152 * green + 722 * blue) / 10000
      })
    })
  }, await tab.picture(), boxes)
}

function boxesOf(tab, selector) {
  return tab.run(selector => {
    return [...document.querySelectorAll(selector)]
      .map(match => match.getBoundingClientRect().toJSON())
  }, selector)
}

// The share of each box that would be painted in another color if these elements weren't there.
async function sharesPainted(tab, selector, boxes) {
  const setVisibility = visibility => tab.run((selector, visibility) => {
    for (const match of document.querySelectorAll(selector)) match.style.visibility = visibility
  }, selector, visibility)

  const shown = await pixelsIn(tab, boxes)
  await setVisibility("hidden")
  const hidden = await pixelsIn(tab, boxes)
  await setVisibility("")
  return shown.map((pixels, i) => {
    const painted = pixels.filter((pixel, at) => contrast(pixel, hidden[i][at]) >= distinct)
    return painted.length / pixels.length
  })
}

// Each line of text in view inside the matches has ink that contrasts with what's behind it.
// Returns the texts that it looked at.
async function expectReadable(tab, selector) {
  const lines = (await tab.linesOfText(selector)).filter(line => line.isInView && !line.isDisabled)
  const faint = (await pixelsIn(tab, lines.map(line => line.box))).flatMap((pixels, i) => {
    const ground = commonest(pixels)
    const inked = pixels.filter(pixel => contrast(pixel, ground) >= readable)
    return inked.length < 0.01 * pixels.length ? [lines[i].text] : []
  })

  assert.ok(lines.length > 0, "there's no text in view")
  assert.ok(faint.length === 0, `can't be read: ${faint.join(" | ")}`)
  return lines.map(line => line.text)
}

// Whatever is chosen is filled in a color that contrasts with each of its neighbors'. Those are the
// other controls in its section or dialog.
async function expectChoicesToStandOut(tab) {
  const choices = await tab.run(() => {
    const isInView = control => {
      const { x, y, width, height } = control.getBoundingClientRect()
      return control.contains(document.elementFromPoint(x + width / 2, y + height / 2))
    }

    const chosen = document.querySelectorAll("[aria-pressed=true], [aria-selected=true]")
    return [...chosen].filter(isInView).map(choice => {
      const others = [...choice.closest("section, dialog").querySelectorAll("button")]
        .filter(other => other !== choice && isInView(other))
      const boxes = [choice, ...others].map(control => control.getBoundingClientRect().toJSON())
      return { name: choice.textContent, boxes }
    })
  })

  for (const { name, boxes } of choices) {
    const [fill, ...others] = (await pixelsIn(tab, boxes)).map(commonest)
    const standsOut = others.every(other => contrast(fill, other) >= distinct)
    assert.ok(standsOut, `doesn't stand out: ${name}`)
  }

  return choices.map(choice => choice.name)
}

// An element that takes up room and holds nothing is a shape that's drawn by its style alone.
async function expectShapesToShow(tab) {
  const selector = "body:not(:has(dialog[open])) :empty:not(svg, svg *, .sr-only)"
  const shapes = await tab.run(selector => {
    return [...document.querySelectorAll(selector)]
      .map(shape => ({ name: shape.className, box: shape.getBoundingClientRect().toJSON() }))
      .filter(({ box }) => box.width > 1 && box.height > 1)
      .filter(({ box }) => box.top >= 0 && box.bottom <= innerHeight)
  }, selector)

  const shares = await sharesPainted(tab, selector, shapes.map(shape => shape.box))
  const unseen = shapes.filter((_, i) => shares[i] < 0.02).map(shape => shape.name)
  assert.ok(unseen.length === 0, `can't be seen: ${unseen.join(" | ")}`)
}

const checks = {
  async "the line that's pressed on the card can be read, and stands out"(tab) {
    await tab.open(["welcome", "turn_over"])
    await tab.press(".clue", "Kneeling")
    assert.deepEqual(
      await expectReadable(tab, ".clue[aria-pressed=true]"),
      ["Kneeling", "Green scuffs at the toe", "21"],
    )

    assert.equal((await expectChoicesToStandOut(tab)).length, 1)
  },

  async "the ticket of the pair that's pressed can be read, and stands out"(tab) {
    await tab.open(["welcome", "turn_over", { ask: "waiting" }])
    await tab.press(".place", "Marsh boots")
    assert.deepEqual(
      await expectReadable(tab, ".place[aria-pressed=true]"),
      ["Marsh boots", "+2 wading, +1 walking", "−2 waiting, −1 kneeling"],
    )

    assert.equal((await expectChoicesToStandOut(tab)).length, 1)
  },

  async "the stock's heading can be read once it's been pressed to sort by"(tab) {
    await tab.open([])
    await tab.press("button", "Ledger")
    await tab.press("[role=tab]", "Stock")
    await tab.press("th button", "Where")
    assert.deepEqual(await expectReadable(tab, "th[aria-sort=ascending]"), ["Where"])
  },

  async "the ladder's rails and rungs can be seen in front of the fourth bay"(tab) {
    await tab.open(["welcome", "turn_over", { ask: "waiting" }])
    await tab.press(".place", "Marsh boots")
    const [bay] = await boxesOf(tab, "#place-3")
    const [rungs] = await boxesOf(tab, ".rungs")
    assert.ok(bay.left < rungs.left && rungs.right < bay.right, "it's at another bay")

    // There's a rung at the foot of each third.
    const rung = number => ({ ...rungs, y: rungs.y + number * rungs.height / 3 - 9, height: 9 })
    const parts = [...await boxesOf(tab, ".rail"), rung(1), rung(2), rung(3)]
    const shares = await sharesPainted(tab, ".ladder", parts)
    assert.ok(shares.every(share => share > 1 / 3), `too little of it shows: ${shares}`)
  },

  async "the dots show the seasons that are past, this one and those to come"(tab) {
    for (let season = 0; season <= 8; season++) {
      await tab.open(movesToSeason(season))

      // A dot is told by whether its middle is filled, and by whether it has a ring around it.
      const dots = await boxesOf(tab, ".tacks span")
      const middles = dots.map(dot => ({ x: dot.x + 3, y: dot.y + 3, width: 3, height: 3 }))
      const above = dots.map(dot => ({ x: dot.x + 3, y: dot.y - 3, width: 3, height: 2 }))
      const fills = await sharesPainted(tab, ".tacks", middles)
      const rings = await sharesPainted(tab, ".tacks", above)
      const seen = fills.map((fill, i) => rings[i] > 0 ? "◉" : fill === 1 ? "●" : "○").join("")
      const expected = `${"●".repeat(season)}◉○○○○○○○`.slice(0, 8)
      assert.ok(seen === expected, `season ${season} shows ${seen}, and not ${expected}`)
    }
  },

  async "on every screen, text can be read, shapes show and a choice stands out"(tab, theme) {
    const faults = []
    for await (const screen of screens(tab)) {
      await tab.picture(`${theme}-${screen}`)
      const note = error => faults.push(`${screen}: ${error.message}`)
      await expectReadable(tab, "body").catch(note)
      await expectChoicesToStandOut(tab).catch(note)
      await expectShapesToShow(tab).catch(note)
    }

    assert.ok(faults.length === 0, faults.join("\n  "))
  },
}

await Promise.all(Object.entries(themes).map(([theme, flags]) => withTab(flags, async tab => {
  assert.ok(await tab.run(() => matchMedia("(forced-colors: active)").matches))
  for (const [title, check] of Object.entries(checks)) {
    await check(tab, theme).catch(error => {
      console.error(`failed in ${theme} colors: ${title}\n  ${error.message}`)
      process.exitCode = 1
    })
  }
})))
