// The game in progress. Only its moves are saved, and the rest is worked out by playing them
// again, so not even a saved game that was edited by hand can break the rules.
import json { Json }
import storage
import widgets/dialog
import ./rules/game { Game, Move }
import ./story/cast

data Saved { moves: List<Move> = [] }
Saved is Json

const save_key = "what-the-soles-say"

live store = storage.slot(save_key, Saved {})

pub live is_unreadable = @store.is_unreadable
pub live has_failed_to_save = @store.has_failed
pub live moves_made = @store.value.moves
pub live game = replay(@moves_made)

// A save can have a move that's out of turn, if two tabs both made it. It counts once.
fn replay(moves: [Move]) -> Game {
  var replayed = cast.new_game()
  for move in moves {
    replayed.play(move) catch _ { continue }
  }

  replayed
}

data FellBehind {}

// The button that was pressed goes away, so the focus moves to whatever should be read next.
pub fn play(move: Move) {
  is_made = add_to_save(move)
  if is_made and move == :turn_over { Window.focus("soles") } else { return_to_story() }
}

// A move is meant for the moment that's on the screen. If the save has left that moment, as it
// does when another tab plays on, this tab catches up instead.
fn add_to_save(move: Move) -> Bool {
  shown = copy @moves_made
  @store.read_again()
  if @is_unreadable { return false }

  @store.change(saved => {
    if saved.moves != shown { fail FellBehind {} }
    saved.moves.push(move)
  }) catch _ {
    return false
  }

  true
}

fn return_to_story() {
  Window.focus("story")
  Window.scroll_to("top")
}

pub action ask_to_start_again() {
  skip if running

  is_sure = await dialog.confirm(
    "Begin again?",
    detail: "Everyone goes back to their old shoes, and the ledger is wiped.",
    accept: "Wipe the ledger",
    is_destructive: true,
  )

  if not is_sure { return }
  forget_story()
  return_to_story()
}

pub fn forget_story() {
  // The slot would leave text that it can't read, since an empty story is no change to its value.
  if @is_unreadable { _ = Storage.set(:local, save_key, none) }
  @store.set(Saved {})
}
