import test_tabs { css, wait }
import ../shopkeeper { held }

with test_tabs

test "the ladder rolls along the shelf that you're on, and stops at each end" {
  tab = shopkeeper.open_at(:fitting(:edith, :first))
  tab.click("Roll the ladder left")
  expect held(tab) == ["Crepe soles"]
  shopkeeper.take_down(tab, :brogues)
  for _ in 0..3 { tab.click("Roll the ladder right") }
  expect held(tab) == ["Yellow wellies"]
  expect tab.texts(css(".in-reach strong")) == ["Yellow wellies", "Cork clogs", "Tan tourers"]
}

test "the ladder can be dragged, and is let go if the touch is canceled" {
  tab = shopkeeper.open_at(:fitting(:edith, :first))
  rail = css(".rail:first-child")
  bay_width = tab.bounding_box(css("#place-0")).width
  tab.finger_down(rail, 6.0, 100.0)
  tab.finger_move(css("#place-0"), 2.2 * bay_width, 100.0)
  expect held(tab) == ["Satin straps"] and tab.count(css(".gripped")) == 1
  tab.cancel_touch()
  expect held(tab) == ["Satin straps"] and tab.count(css(".gripped")) == 0
}

test "on a phone, the wall follows the ladder" {
  tab = shopkeeper.open_at(:fitting(:edith, :first))
  tab.resize(360, 740)
  for _ in 0..4 { tab.click("Roll the ladder right") }
  place = tab.bounding_box(css(".place[aria-pressed=true]"))
  expect held(tab) == ["Cork clogs"] and place.x >= 0.0 and place.x + place.width <= 360.0
}

test "each pair on the wall has its own ticket" {
  tab = shopkeeper.open_at(:fitting(:edith, :first))
  expect tab.texts(css("#place-0 .feel span"))
    == ["+2 walking, +1 stairs", "−2 dancing, −1 kneeling"]
  expect tab.texts(css("#place-8 .feel span"))
    == ["+2 wading, +1 walking", "−2 waiting, −1 kneeling"]
}

test "the ladder stops at the first bay, however far past the end it's dragged" {
  tab = shopkeeper.open_at(:fitting(:edith, :first))
  shopkeeper.take_down(tab, :galoshes)
  wait(1s)
  first_bay = tab.bounding_box(css("#place-0"))
  tab.finger_down(css(".rail:first-child"), 6.0, 100.0)
  tab.finger_move(css("#place-0"), -2.0 * first_bay.width, 100.0)
  expect (tab.bounding_box(css(".ladder")).x - first_bay.x).abs() < 1.0
  tab.finger_up()
  expect held(tab) == ["Garden boots"]
  expect tab.texts(css(".in-reach strong")) == ["Fell boots", "Crepe soles", "Garden boots"]
}
