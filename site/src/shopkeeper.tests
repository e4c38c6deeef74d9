// What page tests have in common.
import json
import test_tabs { BrowserTab, css, open_tab }
import ./rules/game { Move }
import ./rules/life { Regular }
import ./rules/motion { Motion }
import ./rules/pair { Pair }
import ./story/playing

pub const save_key = "what-the-soles-say"

pub fn save_of(moves: List<Move>) -> Text { "\{\"moves\":{json.encode(moves)}}" }

// Opens a saved game in which `call_count` calls are over, and then the moves in `then` were made.
pub fn open_after(
  call_count: Int,
  fittings: List<(Regular, Pair)> = [],
  then: List<Move> = [],
) -> BrowserTab {
  moves = playing.moves_through(call_count, fittings) + then
  tab = open_tab("/")
  tab.store(:local, save_key, save_of(moves))
  tab
}

// Opens a saved game as a regular walks in, after a question and a fitting at each earlier call.
pub fn open_at_call_after(regular: Regular, calls: List<(Motion, Pair)>) -> BrowserTab {
  open_after(0, then: playing.moves_to_call_after(regular, calls))
}

pub fn ask_about(tab: BrowserTab, motion: Motion) {
  tab.click("Turn them over")
  tab.click("Look for {motion.name}")
  tab.click(css(".note button"))
}

pub fn take_down(tab: BrowserTab, pair: Pair) { tab.click(css(".place strong", text: pair.label)) }
