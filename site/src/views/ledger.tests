import test_tabs { css, open_tab }
import ../shopkeeper { entry_of }
import ../story/playing { Scene }

with test_tabs

test "the ledger doesn't give away soles that haven't been read" {
  tab = shopkeeper.open_at(:counter(:edith, :first))
  tab.click("Ledger")
  expect tab.has_text(css(".ledger"), "Nothing is written yet.")
  expect tab.count(css(".ledger .mark")) == 0
  tab.press("escape")
  expect tab.count(css(".ledger")) == 0
}

test "the ledger has each question with its answer, and a rubbing from each call" {
  tab = shopkeeper.open_at(:parting(:edith, :second), [(:edith, :marsh_boots), (:edith, :clogs)])
  tab.click("Ledger")
  edith = entry_of(:edith)
  expect tab.count(css(".entry")) == 4
  expect tab.texts(css("{edith} small")) == ["Now in: Cork clogs"]
  expect tab.texts(css("{edith} dt"))
    == ["Whose gate do you wait at?", "Do you really, on Thursday evenings?"]
  expect tab.has_text(css("{edith} dd:nth-of-type(1)"), "I stand at the school gate")
  expect ["1", "2"].map(n => tab.count(css("{edith} figure:nth-child({n}) .mark"))) == [62, 65]
}

test "a letter's rubbing stands fourth in the ledger once it has come, and stays as it came" {
  (scene, posted): (Scene, Int) = each(
    (:morning(:summer, :second_year), 0),
    (:morning(:autumn, :second_year), 2),
    (:morning(:winter, :second_year), 4),
    (:closing_time, 6),
  )
  tab = shopkeeper.open_at(scene)
  tab.click("Ledger")
  expect tab.texts(css(".entry figure:nth-child(4) span")) == List.filled(posted, "Came by post")

  edith = "{entry_of(:edith)} figure:nth-child(4)"
  marks = ["waiting", "stairs", "kneeling"].map(
    motion => tab.count(css("{edith} .mark[data-motion={motion}]"))
  )
  expect marks == if posted == 0 { [0, 0, 0] } else { [21, 20, 20] }
}

test "the stock book has every pair once, with where it is" {
  tab = shopkeeper.open_at(:parting(:edith, :first), [(:edith, :fell_boots)])
  tab.click("Ledger")
  tab.click("Stock")
  pairs = tab.texts(css(".ledger tbody tr > :nth-child(1)"))
  places = tab.texts(css(".ledger tbody tr > :nth-child(4)"))
  expect pairs.size == 21 and Set.of(pairs).size == 21
  expect (pairs[0], places[0]) == ("Fell boots", "With Edith")
  expect (pairs[15], places[15]) == ("Brown sensibles", "On the shelves")
  expect places.count(place => place == "On the shelves") == 15
}

test "the stock book says what a pair is easy and painful for, and can be sorted both ways" {
  tab = shopkeeper.open_at(:parting(:edith, :first), [(:edith, :marsh_boots)])
  tab.click("Ledger")
  tab.click("Stock")
  expect tab.texts(css("tbody tr:nth-child(9) > *"))
    == ["Marsh boots", "wading, walking", "waiting, kneeling", "With Edith"]

  oxfords: List<Text> = ["Black Oxfords", "With Mr Thorne"]
  wellies: List<Text> = ["Yellow wellies", "On the shelves"]
  for (first, last) in [(oxfords, wellies), (wellies, oxfords)] {
    tab.click(css("th button", text: "Pair"))
    expect tab.texts(css("tbody tr:first-child > :is(:first-child, :last-child)")) == first
    expect tab.texts(css("tbody tr:last-child > :is(:first-child, :last-child)")) == last
  }
}

test "a no to starting over closes the ledger, and leaves the pair down and the save alone" {
  tab = shopkeeper.open_at(:fitting(:edith, :first))
  shopkeeper.take_down(tab, :marsh_boots)
  saved = shopkeeper.saved_in(tab)
  for button in ["Ledger", "Start over", "Cancel"] { tab.click(button) }
  expect tab.count(css(".ledger")) == 0 and shopkeeper.held(tab) == ["Marsh boots"]
  expect shopkeeper.saved_in(tab) == saved
}

test "a story can be started over from the middle of a visit" {
  tab = shopkeeper.open_at(:soles(:wren, :first))
  tab.click("Ledger")
  tab.click("Start over")
  tab.click("Wipe the ledger")
  expect tab.texts(css(".season h2")) == ["Spring, first year"]
}

const is_saved = "Your story is saved in this browser as you go."

test "the ledger doesn't say that the story is saved when it isn't" {
  tab = shopkeeper.open_at(:parting(:edith, :first))
  tab.set_storage_full(true)
  tab.click("Next customer")
  tab.click("Dismiss")
  tab.click("Ledger")
  expect tab.texts(css(".ledger footer p")) != [is_saved]
}

const is_not_saved =
  "This browser couldn’t save your story. If you close the page now, your latest moves are lost."

test "whichever moves find the storage full, the ledger says saved just when a new tab agrees" {
  set_time_limit(120s)
  tab = shopkeeper.open_at(:parting(:edith, :first))
  steps = ["Next customer", "Turn them over", css(".note button")]
  for step in steps {
    is_full = each(false, true)
    tab.set_storage_full(is_full)
    if step == steps[2] { tab.click("Look for waiting") }
    tab.click(step)

    // No move is lost from the page itself, and one that's saved brings the earlier ones with it.
    expect tab.texts(css("#speaker")) == ["Bram Okafor"]
    would_come_back = open_tab("/").texts(css("main")) == tab.texts(css("main"))
    expect would_come_back == not is_full

    tab.click("Ledger")
    expect tab.texts(css(".ledger footer p")) == [if is_full { is_not_saved } else { is_saved }]
    tab.click("Close")
  }
}
