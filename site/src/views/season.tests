import test_tabs { css }
import ../shopkeeper
import ../story/playing { dancers }

with test_tabs

test "a season opens with who is expected, and what they're bringing back" {
  tab = shopkeeper.open_at(:morning(:autumn, :first_year), [(:edith, :marsh_boots)])
  expect tab.texts(css(".season h2")) == ["Autumn, first year"]
  expect tab.texts(css(".callers strong")) == ["Edith Marlow", "Bram Okafor", "Dr Noor Haddad"]
  expect tab.texts(css(".callers small")) == [
    "Bringing back: Marsh boots",
    "Bringing back: Suede loafers",
    "The only doctor for eleven miles",
  ]
  expect tab.count(css(".tacks .past")) == 2
  expect tab.attribute(css("main"), "data-season") == "autumn"
}

test "each morning has its own words, and only the first says how to serve" {
  spring = shopkeeper.open_at(:morning(:spring, :first_year))
  expect spring.texts(css(".how strong")) == ["Listen", "Ask", "Fit"]

  summer = shopkeeper.open_at(:morning(:summer, :first_year))
  expect summer.texts(css(".almanac"))
    == ["The tar is soft on Staithe Lane, and the cat has moved to the cool side of the step."]
  expect summer.count(css(".how")) == 0
}

test "a meeting is heard of in the next season, and not again" {
  next = shopkeeper.open_at(:morning(:summer, :first_year), dancers)
  expect next.texts(css(".gossip strong")) == ["At the Corn Exchange."]
  later = shopkeeper.open_at(:morning(:autumn, :first_year), dancers)
  expect later.count(css(".gossip")) == 0
}
