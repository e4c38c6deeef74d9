import test_tabs { css }
import ../shopkeeper { comfort, held }

with test_tabs

test "nothing can be fitted until a pair is down" {
  tab = shopkeeper.open_at(:fitting(:edith, :first))
  expect tab.is_disabled("Fit them")
  shopkeeper.take_down(tab, :marsh_boots)
  expect tab.is_enabled("Fit them")
}

test "the next customer finds the old pair where the fitted pair was" {
  tab = shopkeeper.open_at(:fitting(:edith, :first))
  shopkeeper.take_down(tab, :plimsolls)
  tab.click("Fit them")
  expect tab.texts(css(".ticket strong")) == ["Red plimsolls"]
  tab.click("Next customer")
  shopkeeper.ask_about(tab, :dancing)
  names = tab.texts(css(".place strong"))
  expect names.size == 15 and names[1] == "Brown sensibles" and not names.has("Red plimsolls")
  expect held(tab) == ["Nothing down yet"]
}

test "the old pair can be resoled instead, even after another was taken down" {
  tab = shopkeeper.open_at(:fitting(:edith, :first))
  shopkeeper.take_down(tab, :plimsolls)
  tab.click("Keep the old pair")
  expect tab.count(css(".place[aria-pressed=true]")) == 0
  tab.click("Resole them")
  expect tab.is_visible("Edith walks out on fresh soles, and will be back in two seasons.")
  expect tab.texts(css(".ticket strong")) == ["Brown sensibles"]
}

test "a last call has the wall and all three scales, and the pair is theirs to keep" {
  tab = shopkeeper.open_at(:fitting(:edith, :last))
  shopkeeper.take_down(tab, :marsh_boots)
  expect tab.texts(css(".hours .verdict"))
    == ["These would tip it to walking.", "Still stairs.", "These would tip it to wading."]
  tab.click("Fit them")
  expect tab.is_visible("These are Edith’s to keep, and she’ll write.")
  expect tab.texts(css(".ticket strong")) == ["Marsh boots"]

  tab.click("Next customer")
  shopkeeper.ask_about(tab, :stairs)
  expect tab.texts(css("#place-8 strong")) == ["Brown sensibles"]
  tab.click("Keep the old pair")
  tab.click("Resole them")
  expect tab.is_visible("These are Bram’s to keep, and he’ll write.")
  expect tab.texts(css(".ticket strong")) == ["Suede loafers"]
}

test "a customer is glad of a new pair, and the counter says when it will be back" {
  tab = shopkeeper.open_at(:fitting(:edith, :first))
  shopkeeper.take_down(tab, :marsh_boots)
  tab.click("Fit them")
  expect tab.attribute(css(".portrait"), "data-mood") == "glad"
  expect tab.texts(css(".display .chalk"))
    == ["Edith will bring these back in two seasons. You resole the old pair for the shelf."]
}
