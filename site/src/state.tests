import random
import test_tabs { BrowserTab, css, open_tab }
import ./rules/game { Stage }
import ./rules/life { Regular }
import ./shopkeeper { epilogue_of, held, saved_in }
import ./story/playing

with test_tabs

test "a reload comes back to the same moment, with the question still spent" {
  tab = open_tab("/")
  tab.click("Open the shop")
  shopkeeper.ask_about(tab, :kneeling)
  tab.reload()
  expect tab.texts(css(".asked q")) == ["What brings you to your knees?"]
  expect tab.count(css(".clue")) == 0 and tab.count(css(".place")) == 15
}

test "two tabs can't each fit a pair to the same customer" {
  one = shopkeeper.open_at(:fitting(:edith, :first))
  other = open_tab("/")
  shopkeeper.take_down(one, :clogs)
  shopkeeper.take_down(other, :brogues)

  // The first tab fits the clogs, and the other hasn't heard of that when it fits the brogues.
  saved = `{"moves":["welcome","turn_over",{"ask":"waiting"},{"fit":"clogs"}]}`
  other.store(:local, shopkeeper.save_key, saved, is_heard: false)
  other.click("Fit them")
  for tab in [one, other] { expect tab.texts(css(".ticket strong")) == ["Cork clogs"] }

  one.click("Next customer")
  shopkeeper.ask_about(other, :dancing)
  shelved = one.texts(css(".place strong"))
  expect shelved.has("Two-tone brogues") and not shelved.has("Cork clogs")
}

test "a tab that has fallen behind doesn't fit Bram with the pair that was chosen for Edith" {
  tab = shopkeeper.open_at(:fitting(:edith, :first))
  shopkeeper.take_down(tab, :brogues)
  ahead = playing.moves_to(:fitting(:bram, :first))
  tab.store(:local, shopkeeper.save_key, shopkeeper.save_of(ahead), is_heard: false)
  tab.click("Fit them")
  expect tab.texts(css("#speaker")) == ["Bram Okafor"] and tab.is_visible("Nothing down yet")
}

test "a tab that has fallen behind doesn't spend Bram's question on what was asked of Edith" {
  tab = shopkeeper.open_at(:soles(:edith, :first))
  tab.click("Look for waiting")
  ahead = playing.moves_to(:soles(:bram, :first))
  tab.store(:local, shopkeeper.save_key, shopkeeper.save_of(ahead), is_heard: false)
  tab.click("Ask: “Whose gate do you wait at?”")
  expect tab.texts(css("#speaker")) == ["Bram Okafor"] and tab.count(css(".clue")) == 7
}

test "a pair isn't left down once another tab's story has put it on someone's feet" {
  tab = shopkeeper.open_at(:fitting(:bram, :first))
  shopkeeper.take_down(tab, :brogues)
  begun_again = playing.moves_to(:fitting(:bram, :first), [(:edith, :brogues)])
  tab.store(:local, shopkeeper.save_key, shopkeeper.save_of(begun_again))
  expect held(tab) == ["Nothing down yet"]
}

// Does all that leads up to a move, and returns the button that makes it.
fn get_ready(tab: BrowserTab, move: Move) -> Text {
  if move is :ask(motion) { tab.click("Look for {motion.name}") }
  if move is :fit(pair) {
    tab.click("Keep the old pair")
    if held(tab) != [pair.label] { shopkeeper.take_down(tab, pair) }
  }

  css("main .brass")
}

// The moves that lead to a drawn moment at this stage of a random story, and the one that's next.
fn moment_at(stage: Stage, seed: Int) -> (List<Move>, Move) {
  story = playing.moves_to(:closing_time, playing.random_fittings(seed))
  var luck = random.new(seed), played = cast.new_game(), moments = List<Int>()
  for at, move in story {
    if played.stage == stage { moments.push(at) }
    played.play(move)
  }

  at = moments[luck.below(moments.size)]
  (story[..at], story[at])
}

test "a tab that's up to date adds its move to the save, and nothing else" {
  set_time_limit(120s)
  stage = each(Stage.new_season, :listening, :examining, :choosing, :parting)
  (moves, next) = moment_at(stage, each(1..=4))
  tab = shopkeeper.open_save(moves)
  tab.click(get_ready(tab, next))
  expect saved_in(tab) == shopkeeper.save_of(moves + [next])
}

// The other tab is at the same stage, since that's where the rules would take the move.
test "whatever was under way in a tab that's behind, it catches up and leaves the story alone" {
  set_time_limit(120s)
  stage = each(Stage.new_season, :listening, :examining, :choosing, :parting)
  (seed, is_heard) = (each(1..=4), each(false, true))
  (behind, next) = moment_at(stage, seed)
  ahead = moment_at(stage, seed + 10).0
  expect behind != ahead

  tab = shopkeeper.open_save(behind)
  button = get_ready(tab, next)
  tab.store(:local, shopkeeper.save_key, shopkeeper.save_of(ahead), is_heard: is_heard)
  if not is_heard { tab.click(button) }
  expect saved_in(tab) == shopkeeper.save_of(ahead)
  expect tab.screen() == open_tab("/").screen()
}

test "a saved game can't take a pair off someone else's feet" {
  tab = shopkeeper.open_save([:welcome, :turn_over, :ask(:waiting), :fit(:loafers)])
  expect tab.is_visible("Nothing down yet")
}

test "if a save has two fittings at a last call, the first counts and the second is skipped" {
  moves = playing.moves_to(:fitting(:edith, :last))
  tab = shopkeeper.open_save(moves + [:fit(:marsh_boots), :fit(:sensibles)])
  expect tab.texts(css(".ticket strong")) == ["Marsh boots"]
}

test "a save that can't be read gives a new story after a yes, even if that can't be saved" {
  tab = shopkeeper.open_at(:morning(:autumn, :first_year))
  tab.store(:local, shopkeeper.save_key, "not a ledger")
  tab.reload()
  tab.set_storage_full(each(false, true))
  tab.click("Begin again")
  tab.click("Wipe the ledger")
  tab.click("Open the shop")
  expect tab.texts(css("#speaker")) == ["Edith Marlow"] and tab.count(css(".news")) == 0
}

test "a story with one word that can't be read isn't replaced until the player says yes" {
  save = shopkeeper.save_of(playing.moves_to(:parting(:wren, :second)))
  damaged = save.replace("oxfords", "oxford")
  tab = open_tab("/")
  tab.store(:local, shopkeeper.save_key, damaged)
  tab.reload()
  tab.click(css("main .brass"))
  expect saved_in(tab) == damaged
}

// Ways that a save can be spoiled, at a place that's counted from its start.
type Damage = cut_short | byte_lost | unknown_move

fn spoil(save: Str, damage: Damage, at: Size) -> Text {
  match damage {
    :cut_short => Text(save[..at])
    :byte_lost => save[..at] + save[at + 1..]
    :unknown_move => save.replace("[", `["polish",`)
  }
}

test "however a save is spoiled, and whenever the tab learns of it, only a yes replaces it" {
  set_time_limit(120s)
  moves = playing.moves_to(:counter(each(Regular.edith, :wren), :first))
  save = shopkeeper.save_of(moves)
  spoiled = spoil(save, each(Damage.all), each(1, 12, save.size - 1))

  // The tab was at the moment before, which may be the first morning with nothing saved.
  tab = shopkeeper.open_save(moves[..moves.size - 1])
  is_heard = each(false, true)
  tab.store(:local, shopkeeper.save_key, spoiled, is_heard: is_heard)
  if not is_heard { tab.click(css("main .brass")) }
  expect saved_in(tab) == spoiled
  expect tab.texts(css("#story h2")) == ["The ledger can’t be read"] and tab.is_disabled("Ledger")

  tab.click("Begin again")
  tab.click("Cancel")
  expect saved_in(tab) == spoiled

  tab.click("Begin again")
  tab.click("Wipe the ledger")
  tab.click("Open the shop")
  expect saved_in(tab) == shopkeeper.save_of([:welcome])
}

test "the story goes on in a browser that can't save" {
  tab = open_tab("/")
  tab.set_storage_full(true)
  tab.click("Open the shop")
  shopkeeper.ask_about(tab, :waiting)
  expect tab.count(css(".place")) == 15
}

test "a save in which two tabs both made every move leads to the same story" {
  moves = playing.moves_to(:closing_time, playing.random_fittings(each(1, 2, 3)))
  once = replay(moves)
  expect once.stage == :ended
  expect replay(moves.flat_map(move => [move, move])) == once
}

// A whole story, with all seven meetings, in which two tabs both welcomed Bram. test/screens.mjs
// tours it too. The file has a call to a line, where a player's browser has no line breaks.
const real_save_file: Str = embed "../../test/a_real_save.json"
const a_real_save = real_save_file.replace("\n", "")

// A save is only moves, so a change to a longing, a ticket or the callers would quietly rewrite it.
test "a story that's already saved leads to the same shoes, habits and meetings" {
  tab = open_tab("/")
  tab.store(:local, shopkeeper.save_key, a_real_save)
  expect tab.is_visible("Paths that crossed: 7 of 7")
  last_rubbings = Regular.all.map(regular => "{epilogue_of(regular)} figure:nth-child(3)")
  expect last_rubbings.flat_map(figure => tab.texts(css("{figure} strong"))) == [
    "Black Oxfords", "Satin straps", "Blue runners", "Yellow wellies", "Crepe soles", "Sea boots",
  ]

  expect last_rubbings.map(figure => tab.name_of(css("{figure} svg"))) == [
    "Soles marked by walking, dancing, kneeling",
    "Soles marked by dancing, kneeling, stairs",
    "Soles marked by cycling, dancing, stairs",
    "Soles marked by waiting, walking, wading",
    "Soles marked by stairs, waiting, kneeling",
    "Soles marked by waiting, kneeling, stairs",
  ]
}

test "a finished story's moves are enough for all six letters, and reading one saves nothing" {
  tab = open_tab("/")
  tab.store(:local, shopkeeper.save_key, a_real_save)
  expect tab.texts(css("#story h2")) == ["Closing time"] and tab.count(css(".envelope")) == 2
  tab.click("Ledger")
  expect tab.count(css(".ledger .envelope")) == 6
  tab.click("A letter from Bram Okafor")
  expect tab.texts(css(".sheet .line"))[0].starts_with("Nothing’s changed")
  expect tab.is_visible("Enclosed: Satin straps") and saved_in(tab) == a_real_save
}
