import test_tabs { css, open_tab }

with test_tabs

test "the first customer's soles contradict her week" {
  tab = open_tab("/")
  tab.click("Open the shop")
  expect tab.texts(css(".week .tag")) == ["Walking", "Stairs", "Wading"]
  expect tab.count(css(".mark")) == 0
  tab.click("Turn them over")
  for motion in ["waiting", "stairs", "kneeling"] {
    expect tab.count(css(".mark[data-motion={motion}]")) > 0
  }

  expect tab.count(css(".mark[data-motion=walking], .mark[data-motion=wading]")) == 0
}

test "the old shoes stand on the counter with their ticket, and turn over when they're pressed" {
  tab = open_tab("/")
  tab.click("Open the shop")
  expect tab.texts(css(".ticket strong")) == ["Brown sensibles"]
  expect tab.texts(css(".feel span")) == ["+2 stairs, +1 walking", "−2 dancing, −1 kneeling"]
  tab.click(css(".on-show"))
  expect tab.count(css(".soles")) == 1
}
