import test_tabs { css, open_tab }
import ./rules/life { Regular }
import ./rules/motion { Motion }
import ./rules/visit { Call }
import ./shopkeeper

with test_tabs

test "the first customer's soles contradict her week" {
  tab = open_tab("/")
  tab.click("Open the shop")
  expect tab.texts(css(".week .tag")) == ["Walking", "Stairs", "Wading"]
  expect tab.count(css(".mark")) == 0
  tab.click("Turn them over")
  for motion in ["waiting", "stairs", "kneeling"] {
    expect tab.count(css(".mark[data-motion={motion}]")) > 0
  }

  expect tab.count(css(".mark[data-motion=walking], .mark[data-motion=wading]")) == 0
}

test "README.md's example runs as it's shown" {
  tab = open_tab("/")
  for (target, words) in [
    (Text("Open the shop"), "On Mondays I walk the cliff path, right out to the light."),
    ("Turn them over", "The cobbler’s card"),
    (css(".clue strong", text: "Walking"), "Not one grit chip, whatever she says about walking."),
    (css(".clue strong", text: "Waiting"), "21 rust bars, and she never mentioned waiting."),
    ("Ask: “Whose gate do you wait at?”", "I stand at the school gate at going-home time."),
  ] {
    tab.click(target)
    expect tab.has_text(css("main"), words)
  }

  shopkeeper.take_down(tab, :marsh_boots)
  expect tab.has_text(css(".hours li:first-child"), "These would tip it to walking.")
  expect shopkeeper.comfort(tab)
    == "In these, walking: easy · if still stairs: fine · if still kneeling: sore"
  tab.click("Fit them")
  expect tab.has_text(css("main"), "Edith will bring these back in two seasons.")
}

test "the old shoes stand on the counter with their ticket, and turn over when they're pressed" {
  tab = open_tab("/")
  tab.click("Open the shop")
  expect tab.texts(css(".ticket strong")) == ["Brown sensibles"]
  expect tab.texts(css(".feel span")) == ["+2 stairs, +1 walking", "−2 dancing, −1 kneeling"]
  tab.click(css(".on-show"))
  expect tab.count(css(".soles")) == 1
}

test "the focus follows the story" {
  tab = open_tab("/")
  tab.click("Open the shop")
  expect tab.is_focused(css("#story"))
  tab.click("Turn them over")
  expect tab.is_focused(css("#soles"))
  tab.click("Look for waiting")
  tab.click("Ask: “Whose gate do you wait at?”")
  expect tab.is_focused(css("#story"))
}

test "a customer who is taller than the window is shown from the top" {
  tab = shopkeeper.open_at(:morning(:autumn, :first_year), [(:edith, :marsh_boots)])
  tab.resize(1280, 600)
  tab.click("Open the shop")
  expect tab.bounding_box(css("#top")).y == 0.0
}

// On a phone, the button that sees a customer out can come just where the fitting's was.
test "a double click doesn't skip a farewell" {
  tab = shopkeeper.open_at(:fitting(:edith, :last))
  tab.resize(390, 790)
  tab.click("Keep the old pair")
  button = tab.bounding_box("Resole them")
  tab.double_click("Resole them")
  expect tab.bounding_box("Next customer").overlaps(button)
  expect tab.is_visible("These are Edith’s to keep, and she’ll write.")
}

test "every screen fits a phone, a tablet and a small laptop" {
  set_time_limit(120s)
  width = each(360, 860, 1130)
  tab = shopkeeper.open_at(:morning(:autumn, :first_year), [(:edith, :marsh_boots)])
  tab.resize(width, 740)
  for step in [
    "Open the shop", "Turn them over", "Look for stairs", css(".note button"), "Ledger", "Stock",
  ] {
    expect not tab.overflows_horizontally(css("html"))
    tab.click(step)
  }

  expect not tab.overflows_horizontally(css(".ledger"))
  ending = shopkeeper.open_at(:closing_time)
  ending.resize(width, 740)
  expect not ending.overflows_horizontally(css("html"))
}

test "the whole story can be played by taking whatever comes to hand" {
  set_time_limit(120s)
  tab = open_tab("/")
  for call in 0..18 {
    if tab.is_visible("Open the shop") { tab.click("Open the shop") }
    tab.click("Turn them over")
    for motion in Motion.all {
      if tab.count(css(".note button")) == 0 { tab.click("Look for {motion.name}") }
    }

    tab.click(css(".note button"))
    tab.click(css("#place-{call * 4 % 15}"))

    // The first of these fits them, and the second sees the customer out.
    for _ in 0..2 { tab.click(css("main .brass")) }
  }

  expect tab.count(css(".epilogues article")) == 6
}

test "no amount of fiddling breaks the page" {
  set_time_limit(120s)
  (regular, call) = each((Regular.edith, Call.first), (:edith, :second), (:ivo, :last))
  tab = shopkeeper.open_at(:soles(regular, call))
  tab.run_random_steps(80)
}
