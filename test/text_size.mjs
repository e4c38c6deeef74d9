#!/usr/bin/env node
// The shop with the browser's default text size raised from 16 to 24.
import { withTab } from "./chromium.mjs"

// Takes the same steps at both sizes, and returns what each gave.
function atBothSizes(steps) {
  return Promise.all([16, 24].map(size => {
    return withTab([`--blink-settings=defaultFontSize=${size}`], tab => steps(tab, size))
  }))
}

function fail(where, fault, texts) {
  if (texts.length === 0) return
  console.error(`failed at ${where}: ${fault}: ${[...new Set(texts)].join(" | ")}`)
  process.exitCode = 1
}

// The same text is there at both sizes, and each piece of it is half as large again at 24.
function expectGrowth(where, usual, large) {
  const sizes = (lines, scale) => {
    return new Set(lines.map(line => `${line.text} at ${(scale * line.fontSize).toFixed(2)}px`))
  }

  if (usual.length === 0) fail(where, "can't be found", ["any text"])
  fail(where, "should be", [...sizes(usual, 1.5).difference(sizes(large, 1))])
}

expectGrowth("Edith's first call", ...await atBothSizes(async tab => {
  await tab.open(["welcome", "turn_over"])
  await tab.press(".clue", "Kneeling")
  const beforeAsking = await tab.linesOfText(".finding, .fascia button")
  await tab.press("button", "Ask:")
  return [...beforeAsking, ...await tab.linesOfText(".asked")]
}))
