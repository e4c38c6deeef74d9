import test_tabs { BrowserTab, css }
import ../art/marks { marks_on }
import ../rules/life { Regular }
import ../rules/visit { Call }
import ../shopkeeper
import ../story/playing

with test_tabs

// In these 26 weeks Edith knelt 21 times, climbed 20 times and waited 21 times.
fn ediths_soles() -> BrowserTab { shopkeeper.open_at(:soles(:edith, :first)) }

fn caption(tab: BrowserTab) -> List<Text> { tab.texts(css(".trace p")) }

fn marks_drawn(tab: BrowserTab) -> List<Int> {
  Motion.all.map(motion => tab.count(css(".mark .shape[data-motion={motion.name}]")))
}

test "the card's tallies are the marks that are drawn" {
  tab = ediths_soles()
  expect tab.count(css(".tally")) == 0
  for motion in Motion.all { tab.click("Look for {motion.name}") }
  expect tab.texts(css(".tally")) == ["21", "20", "0", "0", "21", "0", "0"]
  expect marks_drawn(tab) == [21, 20, 0, 0, 21, 0, 0]
  expect caption(tab) == ["62 marks, and each one an outing."]
}

test "each line of the card says how the soles square with the story" {
  tab = ediths_soles()
  tab.click("Look for waiting")
  expect tab.texts(css(".note > *"))
    == ["21 rust bars, and she never mentioned waiting.", "Ask: “Whose gate do you wait at?”"]
  expect tab.count(css(".mark:not(.dimmed)")) == 21

  tab.click("Look for walking")
  expect tab.is_visible("Not one grit chip, whatever she says about walking.")
  tab.click("Look for stairs")
  expect tab.is_visible("20 tread lines, just as she said.")
  tab.click("Look for dancing")
  expect tab.texts(css(".note > *"))
    == ["No pivot rings, and no talk of dancing.", "There’s nothing here to ask about."]
}

test "marks that were made in pain are heavier, and the card says so" {
  tab = ediths_soles()
  expect tab.count(css(".mark.sore")) == 21
  expect tab.count(css(".mark.sore[data-motion=kneeling]")) == 21
  tab.click("Look for kneeling")
  expect tab.is_visible("They’re ground in hard. These shoes hurt for that.")
}

test "the glass steps through the outings, and doesn't give away a secret errand" {
  tab = ediths_soles()
  tab.click("Later mark")
  expect caption(tab) == ["Waiting somewhere, in week 1 of autumn."]
  tab.click("Later mark")
  expect caption(tab) == ["Shelving in the library gallery, in week 1 of autumn."]
  for _ in 0..2 { tab.click("Earlier mark") }
  expect caption(tab) == ["Kneeling somewhere, in week 13 of winter."]
}

test "pressing a mark looks it up, and pressing bare leather does nothing" {
  tab = ediths_soles()
  (heel, arch) = (380.0, 268.0)
  for (y, findings) in [(heel, 0), (arch, 1)] {
    tab.point_at(css(".upturned"), 99.0, y)
    tab.pointer_down()
    tab.pointer_up()
    expect tab.count(css(".finding")) == findings
  }

  expect tab.attribute("Look for waiting", "aria-pressed") == "true"
}

test "returned soles can be compared with last time's" {
  tab = shopkeeper.open_at(:soles(:edith, :second), [(:edith, :marsh_boots)])
  for motion in [Motion.waiting, :walking] { tab.click("Look for {motion.name}") }
  expect tab.texts(css(".tally")) == ["0 was 21", "23 was 0"]
  expect tab.is_visible("You’ve had that story already. Ask about something else.")
  expect marks_drawn(tab) == [0, 21, 0, 0, 0, 21, 23]

  tab.click("Last time")
  expect marks_drawn(tab) == [21, 20, 0, 0, 21, 0, 0]

  // She has confided her Mondays since that rubbing was taken.
  tab.click("Later mark")
  expect caption(tab) == ["Waiting at the school gate, in week 1 of autumn."]
}

test "the glass steps back from the newest mark, and is put away when last time's soles are shown" {
  tab = shopkeeper.open_at(:soles(:edith, :second), [(:edith, :satin_straps)])
  expect caption(tab) == ["68 marks, and each one an outing."]
  tab.click("Earlier mark")
  expect caption(tab) == ["Kneeling somewhere, in week 13 of summer."]
  tab.click("Earlier mark")
  expect caption(tab) == ["Dancing somewhere, in week 13 of summer."]
  expect tab.count(css(".glass")) == 1

  tab.click("Last time")
  expect tab.count(css(".glass")) == 0 and caption(tab) == ["62 marks, and each one an outing."]
}

fn finding(tab: BrowserTab) -> List<Text> { tab.texts(css(".finding")) }

test "while last time's soles are showing, the finding begins with what's on them" {
  tab = shopkeeper.open_at(:soles(:edith, :second), [(:edith, :marsh_boots)])
  tab.click("Last time")
  tab.click("Look for waiting")
  expect finding(tab) == ["Last time: 21 rust bars. Today: No rust bars, and no talk of waiting."]
  tab.click("Look for walking")
  expect finding(tab) == ["Last time: no grit chips. Today: 23 grit chips, just as she said."]
  tab.click("Today")
  expect finding(tab) == ["23 grit chips, just as she said."]
}

// All that the card says, apart from its finding.
fn rest_of_card(tab: BrowserTab) -> List<Text> { tab.texts(css(".tally, .note > :not(.finding)")) }

test "at any return call, the finding begins with the marks that are drawn" (seed: u16) {
  set_time_limit(120s)

  returns = [Call.second, :last].flat_map(visit => Regular.all.map(owner => (owner, visit)))
  (regular, call) = returns[seed % returns.size]
  tab = shopkeeper.open_at(:soles(regular, call), playing.random_fittings(seed))
  for motion in Motion.all {
    drawn = css(".mark .shape[data-motion={motion.name}]")
    tab.click("Today")
    tab.click("Look for {motion.name}")
    (today, rest) = (finding(tab)[0], rest_of_card(tab))
    expect today.starts_with(if tab.count(drawn) == 0 { "No" } else { "{tab.count(drawn)} " })

    tab.click("Last time")
    how_many = if tab.count(drawn) == 0 { "no" } else { "{tab.count(drawn)}" }
    expect finding(tab) == ["Last time: {how_many} {motion.marks}. Today: {today}"]
    expect rest_of_card(tab) == rest
  }
}

test "a last call is compared with the second, and not with the first" {
  tab = shopkeeper.open_at(:soles(:edith, :last), [(:edith, :marsh_boots)])
  for motion in [Motion.stairs, :waiting] { tab.click("Look for {motion.name}") }
  expect tab.texts(css(".tally")) == ["18 was 21", "0 was 0"]
  expect tab.is_visible("News? None. I am a creature of timetable.")
}

test "each mark is drawn at its own place, and the glass traces it to its own week" {
  set_time_limit(120s)

  // Bram's second call has the first spring and summer on its soles, which are weeks 26 to 51.
  fittings = playing.random_fittings(1)
  tab = shopkeeper.open_at(:soles(:bram, :second), fittings)
  for i, mark in marks_on(playing.game_at(:soles(:bram, :second), fittings).shop.life(:bram)) {
    drawn = css(".mark:nth-child({i + 3})")
    expect tab.attribute(drawn, "data-motion") == mark.outing.motion.name
    expect (tab.attribute(drawn, "transform") else "").starts_with(
      "translate({mark.x.to_fixed(1)} {mark.y.to_fixed(1)})"
    )

    week = mark.outing.week
    when = if week < 39 { "week {week - 25} of spring" } else { "week {week - 38} of summer" }
    tab.click("Later mark")
    expect caption(tab)[0].ends_with(", in {when}.")
    expect tab.attribute("Look for {mark.outing.motion.name}", "aria-pressed") == "true"
  }
}
