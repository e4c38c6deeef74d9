#!/usr/bin/env node
// The shop with the browser's default text size raised from 16 to 24.
import { withTab } from "./chromium.mjs"
import { screens } from "./screens.mjs"

// Takes the same steps at both sizes, and returns what each gave.
function atBothSizes(steps) {
  return Promise.all([16, 24].map(size => {
    return withTab([`--blink-settings=defaultFontSize=${size}`], tab => steps(tab, size))
  }))
}

function fail(where, fault, texts) {
  if (texts.length === 0) return
  console.error(`failed at ${where}: ${fault}: ${[...new Set(texts)].join(" | ")}`)
  process.exitCode = 1
}

// The stock table's headings are left out where its rows turn into cards.
const headings = ["Pair", "Easy for", "Painful for", "Where"]

// The same text is there at both sizes, and each piece of it is half as large again at 24.
function expectGrowth(where, usual, large) {
  const sizes = (lines, scale) => {
    return new Set(lines.map(line => `${line.text} at ${(scale * line.fontSize).toFixed(2)}px`))
  }

  const isDrawn = text => large.some(line => line.text === text)
  const expected = usual.filter(({ text }) => isDrawn(text) || !headings.includes(text))
  if (expected.length === 0) fail(where, "can't be found", ["any text"])
  fail(where, "should be", [...sizes(expected, 1.5).difference(sizes(large, 1))])
}

// A line's box has room above and below its letters, which close-set lines share. Lines in
// different scrolling panes are clipped before they meet.
function overlaps(line, otherLine) {
  if (line === otherLine || line.pane !== otherLine.pane) return false
  const one = line.box, other = otherLine.box
  const across = Math.min(one.right, other.right) - Math.max(one.left, other.left)
  const down = Math.min(one.bottom, other.bottom) - Math.max(one.top, other.top)
  return across > 1 && down > Math.min(one.height, other.height) / 3
}

function expectRoom(where, lines) {
  const broken = lines.filter(line => !line.isWhole)
  fail(where, "is cut off or spills out", broken.map(line => line.text))
  const overlapping = lines.filter(line => lines.some(other => overlaps(line, other)))
  fail(where, "overlaps", overlapping.map(line => line.text))
}

expectGrowth("Edith's first call", ...await atBothSizes(async tab => {
  await tab.open(["welcome", "turn_over"])
  await tab.press(".clue", "Kneeling")
  const beforeAsking = await tab.linesOfText(".finding, .fascia button")
  await tab.press("button", "Ask:")
  return [...beforeAsking, ...await tab.linesOfText(".asked")]
}))

// The page's breakpoints grow with the text, so at 24 each of these gets a different layout.
for (const [width, height] of [[1920, 1080], [1280, 650], [1024, 768], [320, 640]]) {
  const [usual, large] = await atBothSizes(async (tab, size) => {
    await tab.resize(width, height)
    const seen = new Map()
    for await (const screen of screens(tab)) {
      seen.set(screen, await tab.linesOfText("body"))
      if (size === 24) await tab.picture(`large-${width}-${screen}`)
    }

    return seen
  })

  for (const [screen, lines] of large) {
    expectGrowth(`${screen}, ${width} wide`, usual.get(screen), lines)
    expectRoom(`${screen}, ${width} wide`, lines)
  }
}
