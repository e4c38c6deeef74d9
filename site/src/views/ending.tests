import test_tabs { BrowserTab, css }
import ../shopkeeper

with test_tabs

fn a_finished_story() -> BrowserTab {
  shopkeeper.open_after(18, [
    (:edith, :marsh_boots), (:bram, :tourers), (:thorne, :runners), (:noor, :garden_boots),
  ])
}

test "the ending says which life each regular was fitted for" {
  tab = a_finished_story()
  expect tab.texts(css(".verdict")) == [
    "You fitted the life she claimed.",
    "You fitted some of the life he had, and some that he claimed.",
    "You fitted a life that he never dared to claim.",
    "You fitted the life she had.",
    "You fitted the life she claimed.",
    "You fitted the life he had.",
  ]

  bram = "article:nth-child(2)"
  expect tab.texts(css("{bram} .turn")) == ["Fib made true", "True all along", "Secret kept"]
  expect tab.has_text(css(bram), "never once off the beat")
  expect tab.has_text(css(bram), "he climbs to Nan")
  expect tab.texts(css("{bram} figcaption strong"))
    == ["Suede loafers", "Tan tourers", "Tan tourers"]
}

test "the ending says which errands are still made in pain" {
  tab = a_finished_story()
  expect tab.count(css("article:nth-child(1) .pains")) == 0

  // Blue runners are bad for the tango, but not bad enough to stop it.
  thorne = "article:nth-child(3)"
  expect tab.count(css("{thorne} .pains")) == 1
  expect tab.texts(css("{thorne} li:nth-child(2) .pains")) == ["The shoes hurt for it."]
}

test "the ending's figures are those of its drawings and its meetings" {
  tab = a_finished_story()
  drawn = tab.count(css(".mark")).with_commas()
  expect tab.has_text(css(".summary"), "you read {drawn} marks and asked 18 questions")
  expect tab.is_visible("Paths that crossed: 2 of 7")
  expect tab.texts(css(".gossip strong")) == ["On the cliff path.", "Up the church tower."]
}

test "beginning again asks first" {
  tab = a_finished_story()
  tab.click("Begin again")
  tab.click("Cancel")
  expect tab.count(css("article")) == 6
  tab.click("Begin again")
  tab.click("Wipe the ledger")
  expect tab.texts(css(".season h2")) == ["Spring, first year"]
}
