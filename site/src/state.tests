import test_tabs { css, open_tab }
import ./shopkeeper
import ./story/playing

with test_tabs

test "a reload comes back to the same moment, with the question still spent" {
  tab = open_tab("/")
  tab.click("Open the shop")
  shopkeeper.ask_about(tab, :kneeling)
  tab.reload()
  expect tab.texts(css(".asked q")) == ["What brings you to your knees?"]
  expect tab.count(css(".clue")) == 0 and tab.count(css(".place")) == 15
}

test "two tabs can't each fit a pair to the same customer" {
  one = shopkeeper.open_after(0, then: [:welcome, :turn_over, :ask(:waiting)])
  other = open_tab("/")
  shopkeeper.take_down(one, :clogs)
  shopkeeper.take_down(other, :brogues)

  // The first tab fits the clogs, and the other hasn't heard of that when it fits the brogues.
  saved = `{"moves":["welcome","turn_over",{"ask":"waiting"},{"fit":"clogs"}]}`
  other.store(:local, shopkeeper.save_key, saved, is_heard: false)
  other.click("Fit them")
  for tab in [one, other] { expect tab.texts(css(".ticket strong")) == ["Cork clogs"] }

  one.click("Next customer")
  shopkeeper.ask_about(other, :dancing)
  shelved = one.texts(css(".place strong"))
  expect shelved.has("Two-tone brogues") and not shelved.has("Cork clogs")
}

test "a tab that has fallen behind doesn't fit Bram with the pair that was chosen for Edith" {
  tab = shopkeeper.open_after(0, then: [:welcome, :turn_over, :ask(:waiting)])
  shopkeeper.take_down(tab, :brogues)
  ahead = playing.moves_through(1, []) + [:welcome, :turn_over, :ask(:waiting)]
  tab.store(:local, shopkeeper.save_key, shopkeeper.save_of(ahead), is_heard: false)
  tab.click("Fit them")
  expect tab.texts(css("#speaker")) == ["Bram Okafor"] and tab.is_visible("Nothing down yet")
}

test "a tab that has fallen behind doesn't spend Bram's question on what was asked of Edith" {
  tab = shopkeeper.open_after(0, then: [:welcome, :turn_over])
  tab.click("Look for waiting")
  ahead = playing.moves_through(1, []) + [:welcome, :turn_over]
  tab.store(:local, shopkeeper.save_key, shopkeeper.save_of(ahead), is_heard: false)
  tab.click("Ask: “Whose gate do you wait at?”")
  expect tab.texts(css("#speaker")) == ["Bram Okafor"] and tab.count(css(".clue")) == 7
}

test "a pair isn't left down once another tab's story has put it on someone's feet" {
  to_the_wall: List<Move> = [:welcome, :turn_over, :ask(:waiting)]
  tab = shopkeeper.open_after(1, then: to_the_wall)
  shopkeeper.take_down(tab, :brogues)
  begun_again = playing.moves_through(1, [(:edith, :brogues)]) + to_the_wall
  tab.store(:local, shopkeeper.save_key, shopkeeper.save_of(begun_again))
  expect tab.texts(css(".tray h2")) == ["Nothing down yet"]
}

test "a saved game can't take a pair off someone else's feet" {
  tab = shopkeeper.open_after(0, then: [:welcome, :turn_over, :ask(:waiting), :fit(:loafers)])
  expect tab.is_visible("Nothing down yet")
}

test "a save that can't be read gives a new story" {
  tab = shopkeeper.open_after(4)
  tab.store(:local, shopkeeper.save_key, "not a ledger")
  tab.reload()
  tab.click("Open the shop")
  expect tab.texts(css("#speaker")) == ["Edith Marlow"] and tab.count(css(".news")) == 0
}

test "the story goes on in a browser that can't save" {
  tab = open_tab("/")
  tab.set_storage_full(true)
  tab.click("Open the shop")
  shopkeeper.ask_about(tab, :waiting)
  expect tab.count(css(".place")) == 15
}

test "a save in which two tabs both made every move leads to the same story" {
  moves = playing.moves_through(18, playing.random_fittings(each(1, 2, 3)))
  once = replay(moves)
  expect once.stage == :ended
  expect replay(moves.flat_map(move => [move, move])) == once
}
