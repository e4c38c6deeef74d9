import test_tabs { css }
import ../shopkeeper

with test_tabs

test "a customer answers the question, and blushes only when caught out" {
  caught = shopkeeper.open_after(0, then: [:welcome])
  shopkeeper.ask_about(caught, :wading)
  expect caught.texts(css(".asked q")) == ["When did you last get your feet wet?"]
  expect caught.has_text(css(".speech"), "I weed Arthur’s grave")
  expect caught.attribute(css(".portrait"), "data-mood") == "caught_out"
  expect caught.texts(css(".retracted .tag")) == ["Wading"]

  honest = shopkeeper.open_after(0, then: [:welcome])
  shopkeeper.ask_about(honest, :stairs)
  expect honest.has_text(css(".speech"), "Quite true.")
  expect honest.attribute(css(".portrait"), "data-mood") == "glad"
  expect honest.count(css(".retracted")) == 0
}

test "a customer comes back with news of what the shoes changed" {
  tab = shopkeeper.open_after(4, [(:edith, :marsh_boots)], then: [:welcome])
  [monday, sunday, feet] = tab.texts(css(".news p")) else panic("two habits changed")
  expect monday.contains("There are seals") and sunday.contains("I went in the sea!")
  expect feet == "And not one blister. I looked."
  expect tab.texts(css(".ticket strong")) == ["Marsh boots"]
}

// The card doesn't offer this question, but a save may have it.
test "a question about a wish that's still secret has words, and gets no blush" {
  tab = shopkeeper.open_after(1, then: [:welcome, :turn_over, :ask(:kneeling)])
  expect tab.has_text(css(".speech"), "That one’s true!")
  expect tab.texts(css(".asked q")) == ["Do you really, on Saturday mornings?"]
  expect tab.attribute(css(".portrait"), "data-mood") == "glad"
}
