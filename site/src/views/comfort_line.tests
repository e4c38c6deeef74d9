// The line at the head of the scales, which says how the pair that's down would feel.
import test_tabs { BrowserTab, css }
import ../rules/motion { Motion }
import ../rules/pair { Pair }
import ../shopkeeper { comfort, epilogue_of }
import ../story/cast
import ../story/model
import ../story/playing { Fittings, Questions }

with test_tabs

const in_her_sensibles = "In the old pair, waiting: fine · stairs: a joy · kneeling: sore"

// Fits the pair that's down, and then resoles everyone until `heading` is on the screen.
fn fit_and_play_until(tab: BrowserTab, heading: Str) {
  tab.click("Fit them")
  while not tab.is_visible(heading) {
    if tab.is_visible("Let the season turn") {
      tab.click("Let the season turn")
      continue
    }

    tab.click(if tab.is_visible("Next customer") { "Next customer" } else { "Open the shop" })
    tab.click("Turn them over")
    for motion in Motion.all {
      tab.click("Look for {motion.name}")
      if tab.count(css(".note button")) == 1 { break }
    }

    tab.click(css(".note button"))
    tab.click("Keep the old pair")
    tab.click("Resole them")
  }
}

// Fits the pair that's down at Edith's last call, and reads what her letter says of it.
fn what_edith_writes(tab: BrowserTab) -> Text? {
  fit_and_play_until(tab, "In the post")
  tab.click("A letter from Edith Marlow")
  tab.texts(css(".sheet .line")).last()
}

test "a pair that would only hurt for errands that it ends gets no warning, and no complaint" {
  tab = shopkeeper.open_at(:fitting(:edith, :last))
  expect comfort(tab) == in_her_sensibles
  expect tab.texts(css(".comfort .pains")) == ["kneeling: sore"]
  shopkeeper.take_down(tab, :marsh_boots)
  expect comfort(tab) == "In these, walking: easy · stairs: fine · wading: a joy"
  expect tab.texts(css(".comfort .eases")) == ["walking: easy", "wading: a joy"]
  expect tab.count(css(".comfort .pains")) == 0
  expect what_edith_writes(tab) == cast.script_of(:edith).written.when_comfortable
}

test "a pair that would hurt for an errand that it brings back gets a warning, and a complaint" {
  tab = shopkeeper.open_at(
    :fitting(:edith, :last),
    [(:edith, :sensibles), (:edith, :marsh_boots)],
    questions: [(:edith, :waiting), (:edith, :kneeling)],
  )
  shopkeeper.take_down(tab, :fell_boots)
  expect comfort(tab) == "In these, walking: a joy · stairs: easy · kneeling: sore"
  expect what_edith_writes(tab) == cast.script_of(:edith).written.when_sore
}

test "the hour that's foretold to be sore is the one that hurts at closing time" {
  tab = shopkeeper.open_at(:fitting(:edith, :last))
  shopkeeper.take_down(tab, :sandals)
  expect comfort(tab) == "In these, waiting: fine · stairs: sore · wading: a joy"
  fit_and_play_until(tab, "What became of them")
  endings = tab.texts(css("{epilogue_of(:edith)} li"))
  expect endings.map(line => line.ends_with("The shoes hurt for it.")) == [false, true, false]
}

test "the week that's foretold at a second call is the one that they come back with" {
  questions: Questions = [(:bram, :waiting), (:bram, :stairs)]
  tab = shopkeeper.open_at(:fitting(:bram, :second), questions: questions)
  shopkeeper.take_down(tab, :brogues)
  expect comfort(tab) == "In these, dancing: a joy · if still cycling: fine · walking: easy"

  fittings: Fittings = [(:bram, :loafers), (:bram, :brogues)]
  later = shopkeeper.open_at(:counter(:bram, :last), fittings, questions)
  expect later.texts(css(".news p")).last() == cast.script_of(:bram).spoken.when_comfortable
  shopkeeper.ask_about(later, :cycling)
  expect comfort(later) == "In the old pair, dancing: a joy · cycling: fine · walking: easy"
}

test "with a pair from the wall down, an hour that hasn't been asked about says if still" {
  tab = shopkeeper.open_at(:fitting(:edith, :first))
  expect comfort(tab) == in_her_sensibles
  shopkeeper.take_down(tab, :marsh_boots)
  expect comfort(tab) == "In these, walking: easy · if still stairs: fine · if still kneeling: sore"
  expect tab.texts(css(".comfort .eases")) == ["walking: easy"]
  expect tab.texts(css(".comfort .pains")) == ["if still kneeling: sore"]
  tab.click("Keep the old pair")
  expect comfort(tab) == in_her_sensibles
}

test "the line shows whether a pair tips an hour that's been asked about, and no other" {
  // The Tan tourers tip only her Mondays, and the Satin straps only her Thursdays.
  expect model.model_week(:edith, [:sensibles, :tourers]) == [:walking, :stairs, :kneeling]
  expect model.model_week(:edith, [:sensibles, :satin_straps]) == [:waiting, :dancing, :kneeling]

  mondays = shopkeeper.open_at(:fitting(:edith, :first))
  for (pair, line) in [
    (Pair.satin_straps, "waiting: fine · if still stairs: fine · if still kneeling: easy"),
    (:tourers, "walking: fine · if still stairs: fine · if still kneeling: fine"),
    // These leave her Mondays level, so habit wins.
    (:plimsolls, "waiting: sore · if still stairs: easy · if still kneeling: fine"),
  ] {
    shopkeeper.take_down(mondays, pair)
    expect comfort(mondays) == "In these, {line}"
  }

  mondays.click("Keep the old pair")
  expect comfort(mondays) == in_her_sensibles

  thursdays = shopkeeper.open_at(:fitting(:edith, :first), questions: [(:edith, :stairs)])
  shopkeeper.take_down(thursdays, :satin_straps)
  expect comfort(thursdays)
    == "In these, if still waiting: fine · dancing: a joy · if still kneeling: easy"
}

test "an hour that was asked about at an earlier call doesn't say if still" {
  tab = shopkeeper.open_at(:fitting(:edith, :second), [(:edith, :marsh_boots)])
  expect comfort(tab) == "In the old pair, walking: easy · stairs: fine · wading: a joy"
  shopkeeper.take_down(tab, :fell_boots)
  expect comfort(tab) == "In these, walking: a joy · stairs: easy · if still wading: fine"
}

test "the line follows the ladder as it's rolled or dragged, and nothing is saved" {
  tab = shopkeeper.open_at(:fitting(:edith, :last))
  saved = shopkeeper.saved_in(tab)
  tab.click("Roll the ladder right")
  expect comfort(tab) == "In these, waiting: fine · stairs: a joy · kneeling: sore"

  bay_width = tab.bounding_box(css("#place-0")).width
  tab.finger_down(css(".rail:first-child"), 6.0, 100.0)
  tab.finger_move(css("#place-0"), 2.2 * bay_width, 100.0)
  expect comfort(tab) == "In these, waiting: fine · dancing: a joy · kneeling: easy"
  tab.finger_up()

  tab.click("Roll the ladder right")
  expect comfort(tab) == "In these, walking: easy · stairs: fine · wading: a joy"
  expect shopkeeper.saved_in(tab) == saved
}
