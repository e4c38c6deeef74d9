// A tour of every kind of screen, for checks that have to hold on all of them.
import { readFileSync } from "node:fs"

// A whole story with all seven meetings. site/src/state.tests checks where it leads.
const { moves } = JSON.parse(readFileSync(new URL("a_real_save.json", import.meta.url)))

// The moves that lead to the morning of a season, from 0 for the first spring to 8 for the end.
export function movesToSeason(season) {
  const mornings = [0, ...moves.flatMap((move, at) => move === "lock_up" ? [at + 1] : [])]
  return moves.slice(0, mornings[season])
}

// Brings up each screen in turn, and yields its name.
export async function* screens(tab) {
  await tab.open([])
  yield "first-morning"
  await tab.press("button", "Ledger")
  yield "blank-ledger"

  await tab.open(["welcome", "turn_over", { ask: "kneeling" }])
  await tab.press(".place", "Marsh boots")
  yield "first-fitting"

  await tab.open([...movesToSeason(6), "welcome"])
  yield "counter"
  await tab.press("button", "Turn them over")
  yield "soles"
  await tab.press("button.step", "›")
  await tab.press("button", "Last time")
  yield "last-time"
  await tab.press("button", "Today")
  await tab.press(".clue", "Stairs")
  yield "finding"

  await tab.open([...movesToSeason(7), "welcome", "turn_over", { ask: "waiting" }])
  await tab.press("#place-1")
  await tab.press("button.step", "›")
  yield "last-fitting"
  await tab.press("button", "Keep the old pair")
  yield "old-pair"
  await tab.press("button", "Resole them")
  yield "parting"

  await tab.open(movesToSeason(6))
  yield "post"

  await tab.open(movesToSeason(8))
  yield "closing"
  await tab.press("button", "What became of them")
  yield "epilogues"
  await tab.press("button", "Ledger")
  yield "ledger"
  for (const writer of ["edith", "bram", "thorne", "wren", "noor", "ivo"]) {
    await tab.press(`.ledger .envelope[data-writer=${writer}]`)
    yield `letter-${writer}`
    await tab.press("button", "Fold it up")
  }

  await tab.press("[role=tab]", "Stock")
  yield "stock"
  await tab.press("button", "Start over")
  yield "begin-again"

  await tab.open("not a list of moves")
  yield "unreadable"
}
