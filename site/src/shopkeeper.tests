// What page tests have in common.
import json
import test_tabs { BrowserTab, css, open_tab }
import ./rules/game { Move }
import ./rules/life { Regular }
import ./rules/motion { Motion }
import ./rules/pair { Pair }
import ./story/playing { Fittings, Questions, Scene }

pub const save_key = "what-the-soles-say"

pub fn save_of(moves: List<Move>) -> Text { "\{\"moves\":{json.encode(moves)}}" }

pub fn saved_in(tab: BrowserTab) -> Text? { tab.stored(:local, save_key) }

// Opens the page on a save of just these moves, whether or not the rules would take them.
pub fn open_save(moves: List<Move>) -> BrowserTab {
  tab = open_tab("/")
  tab.store(:local, save_key, save_of(moves))
  tab
}

pub fn open_at(scene: Scene, fittings: Fittings = [], questions: Questions = []) -> BrowserTab {
  open_save(playing.moves_to(scene, fittings, questions))
}

pub fn ask_about(tab: BrowserTab, motion: Motion) {
  tab.click("Turn them over")
  tab.click("Look for {motion.name}")
  tab.click(css(".note button"))
}

pub fn take_down(tab: BrowserTab, pair: Pair) { tab.click(css(".place strong", text: pair.label)) }

// The name of the pair that's down.
pub fn held(tab: BrowserTab) -> List<Text> { tab.texts(css(".tray h2")) }

// The line at the head of the scales.
pub fn comfort(tab: BrowserTab) -> Text { tab.texts(css(".comfort")).join("\n") }

// The selector for a regular's part of the closing screen.
pub fn epilogue_of(regular: Regular) -> Text { ".epilogues article:nth-child({Int(regular) + 1})" }

// The selector for their page of the ledger. Regulars first call in order, so none is out of place.
pub fn entry_of(regular: Regular) -> Text { ".entry:nth-of-type({Int(regular) + 1})" }
