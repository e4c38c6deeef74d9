import test_tabs { BoundingBox, BrowserTab, css }
import ../rules/life { Regular }
import ../rules/motion { Motion }
import ../rules/visit { Call }
import ../shopkeeper { epilogue_of }
import ../story/cast
import ../story/model
import ../story/playing { Fittings, Questions }

with test_tabs

fn fitting_edith() -> BrowserTab { shopkeeper.open_at(:fitting(:edith, :first)) }

fn held(tab: BrowserTab) -> List<Text> { tab.texts(css(".tray h2")) }

test "nothing can be fitted until a pair is down" {
  tab = fitting_edith()
  expect tab.is_disabled("Fit them")
  expect tab.texts(css(".comfort"))
    == ["In the old pair, waiting: fine · stairs: a joy · kneeling: sore"]
  shopkeeper.take_down(tab, :marsh_boots)
  expect tab.is_enabled("Fit them")
  expect tab.texts(css(".comfort"))
    == ["In these, walking: easy · if still stairs: fine · if still kneeling: sore"]
}

fn comfort(tab: BrowserTab) -> Text { tab.texts(css(".comfort")).join("\n") }

// Fits the pair that's down, and then resoles everyone until `heading` is on the screen.
fn fit_and_play_until(tab: BrowserTab, heading: Str) {
  tab.click("Fit them")
  while not tab.is_visible(heading) {
    if tab.is_visible("Let the season turn") {
      tab.click("Let the season turn")
      continue
    }

    tab.click(if tab.is_visible("Next customer") { "Next customer" } else { "Open the shop" })
    tab.click("Turn them over")
    for motion in Motion.all {
      tab.click("Look for {motion.name}")
      if tab.count(css(".note button")) == 1 { break }
    }

    tab.click(css(".note button"))
    tab.click("Keep the old pair")
    tab.click("Resole them")
  }
}

// Fits the pair that's down at Edith's last call, and reads what her letter says of it.
fn what_edith_writes(tab: BrowserTab) -> Text? {
  fit_and_play_until(tab, "In the post")
  tab.click("A letter from Edith Marlow")
  tab.texts(css(".sheet .line")).last()
}

test "a pair that would only hurt for errands that it ends gets no warning, and no complaint" {
  tab = shopkeeper.open_at(:fitting(:edith, :last))
  expect comfort(tab) == "In the old pair, waiting: fine · stairs: a joy · kneeling: sore"
  expect tab.texts(css(".comfort .pains")) == ["kneeling: sore"]
  shopkeeper.take_down(tab, :marsh_boots)
  expect comfort(tab) == "In these, walking: easy · stairs: fine · wading: a joy"
  expect tab.texts(css(".comfort .eases")) == ["walking: easy", "wading: a joy"]
  expect tab.count(css(".comfort .pains")) == 0
  expect what_edith_writes(tab) == cast.script_of(:edith).letter.when_comfortable
}

test "a pair that would hurt for an errand that it brings back gets a warning, and a complaint" {
  tab = shopkeeper.open_at(
    :fitting(:edith, :last),
    [(:edith, :sensibles), (:edith, :marsh_boots)],
    questions: [(:edith, :waiting), (:edith, :kneeling)],
  )
  shopkeeper.take_down(tab, :fell_boots)
  expect comfort(tab) == "In these, walking: a joy · stairs: easy · kneeling: sore"
  expect what_edith_writes(tab) == cast.script_of(:edith).letter.when_sore
}

test "the hour that's foretold to be sore is the one that hurts at closing time" {
  tab = shopkeeper.open_at(:fitting(:edith, :last))
  shopkeeper.take_down(tab, :sandals)
  expect comfort(tab) == "In these, waiting: fine · stairs: sore · wading: a joy"
  fit_and_play_until(tab, "What became of them")
  endings = tab.texts(css("{epilogue_of(:edith)} li"))
  expect endings.map(line => line.ends_with("The shoes hurt for it.")) == [false, true, false]
}

test "the line follows a tipped hour, keeps a level one, and goes back with the old pair" {
  tab = fitting_edith()
  shopkeeper.take_down(tab, :tourers)
  expect comfort(tab) == "In these, walking: fine · if still stairs: fine · if still kneeling: fine"
  shopkeeper.take_down(tab, :plimsolls)
  expect comfort(tab) == "In these, waiting: sore · if still stairs: easy · if still kneeling: fine"
  tab.click("Keep the old pair")
  expect comfort(tab) == "In the old pair, waiting: fine · stairs: a joy · kneeling: sore"
}

test "the week that's foretold at a second call is the one that they come back with" {
  questions: Questions = [(:bram, :waiting), (:bram, :stairs)]
  tab = shopkeeper.open_at(:fitting(:bram, :second), questions: questions)
  shopkeeper.take_down(tab, :brogues)
  expect comfort(tab) == "In these, dancing: a joy · if still cycling: fine · walking: easy"

  fittings: Fittings = [(:bram, :loafers), (:bram, :brogues)]
  later = shopkeeper.open_at(:counter(:bram, :last), fittings, questions)
  expect later.texts(css(".news p")).last() == cast.script_of(:bram).when_comfortable
  shopkeeper.ask_about(later, :cycling)
  expect comfort(later) == "In the old pair, dancing: a joy · cycling: fine · walking: easy"
}

test "the line doesn't give away what a pair would do to an hour that hasn't been asked about" {
  // The Satin straps would take her dancing on Thursdays.
  (question, hours) = each(
    (Motion.waiting, "waiting: fine · if still stairs: fine"),
    (:stairs, "if still waiting: fine · dancing: a joy"),
  )
  tab = shopkeeper.open_at(:fitting(:edith, :first), questions: [(:edith, question)])
  shopkeeper.take_down(tab, :satin_straps)
  expect comfort(tab) == "In these, {hours} · if still kneeling: easy"
}

test "with a pair from the wall down, an hour that hasn't been asked about says if still" {
  old_line = "In the old pair, waiting: fine · stairs: a joy · kneeling: sore"
  tab = fitting_edith()
  expect comfort(tab) == old_line
  shopkeeper.take_down(tab, :marsh_boots)
  expect comfort(tab) == "In these, walking: easy · if still stairs: fine · if still kneeling: sore"
  expect tab.texts(css(".comfort .eases")) == ["walking: easy"]
  expect tab.texts(css(".comfort .pains")) == ["if still kneeling: sore"]
  tab.click("Keep the old pair")
  expect comfort(tab) == old_line
}

test "an hour says if still whether or not the pair would tip it" {
  // The Satin straps would take her dancing on Thursdays. The Tan tourers tip only her Mondays.
  expect model.model_week(:edith, [:sensibles, :satin_straps]) == [:waiting, :dancing, :kneeling]
  expect model.model_week(:edith, [:sensibles, :tourers]) == [:walking, :stairs, :kneeling]
  tab = fitting_edith()
  shopkeeper.take_down(tab, :satin_straps)
  expect comfort(tab) == "In these, waiting: fine · if still stairs: fine · if still kneeling: easy"
  shopkeeper.take_down(tab, :tourers)
  expect comfort(tab) == "In these, walking: fine · if still stairs: fine · if still kneeling: fine"
}

test "an hour that was asked about at an earlier call doesn't say if still" {
  tab = shopkeeper.open_at(:fitting(:edith, :second), [(:edith, :marsh_boots)])
  expect comfort(tab) == "In the old pair, walking: easy · stairs: fine · wading: a joy"
  shopkeeper.take_down(tab, :fell_boots)
  expect comfort(tab) == "In these, walking: a joy · stairs: easy · if still wading: fine"
}

test "a line that says if still twice is in view with its pair, in the smallest such window" {
  tab = shopkeeper.open_at(:fitting(:edith, :first), questions: [(:edith, :kneeling)])
  tab.resize(1280, 650)
  shopkeeper.take_down(tab, :marsh_boots)
  expect comfort(tab)
    == "In these, if still waiting: painful · if still stairs: fine · wading: a joy"
  expect_choice_in_view(tab, 1280, 650)
}

test "the line follows the ladder as it's rolled or dragged, and nothing is saved" {
  tab = shopkeeper.open_at(:fitting(:edith, :last))
  saved = shopkeeper.saved_in(tab)
  tab.click("Roll the ladder right")
  expect comfort(tab) == "In these, waiting: fine · stairs: a joy · kneeling: sore"

  bay_width = tab.bounding_box(css("#place-0")).width
  tab.finger_down(css(".rail:first-child"), 6.0, 100.0)
  tab.finger_move(css("#place-0"), 2.2 * bay_width, 100.0)
  expect comfort(tab) == "In these, waiting: fine · dancing: a joy · kneeling: easy"
  tab.finger_up()

  tab.click("Roll the ladder right")
  expect comfort(tab) == "In these, walking: easy · stairs: fine · wading: a joy"
  expect shopkeeper.saved_in(tab) == saved
}

test "the ladder rolls along the shelf that you're on, and stops at each end" {
  tab = fitting_edith()
  tab.click("Roll the ladder left")
  expect held(tab) == ["Crepe soles"]
  shopkeeper.take_down(tab, :brogues)
  for _ in 0..3 { tab.click("Roll the ladder right") }
  expect held(tab) == ["Yellow wellies"]
  expect tab.texts(css(".in-reach strong")) == ["Yellow wellies", "Cork clogs", "Tan tourers"]
}

test "the ladder can be dragged, and is let go if the touch is canceled" {
  tab = fitting_edith()
  rail = css(".rail:first-child")
  bay_width = tab.bounding_box(css("#place-0")).width
  tab.finger_down(rail, 6.0, 100.0)
  tab.finger_move(css("#place-0"), 2.2 * bay_width, 100.0)
  expect held(tab) == ["Satin straps"] and tab.count(css(".gripped")) == 1
  tab.cancel_touch()
  expect held(tab) == ["Satin straps"] and tab.count(css(".gripped")) == 0
}

test "the next customer finds the old pair where the fitted pair was" {
  tab = fitting_edith()
  shopkeeper.take_down(tab, :plimsolls)
  tab.click("Fit them")
  expect tab.texts(css(".ticket strong")) == ["Red plimsolls"]
  tab.click("Next customer")
  shopkeeper.ask_about(tab, :dancing)
  names = tab.texts(css(".place strong"))
  expect names.size == 15 and names[1] == "Brown sensibles" and not names.has("Red plimsolls")
  expect held(tab) == ["Nothing down yet"]
}

test "the old pair can be resoled instead, even after another was taken down" {
  tab = fitting_edith()
  shopkeeper.take_down(tab, :plimsolls)
  tab.click("Keep the old pair")
  expect tab.count(css(".place[aria-pressed=true]")) == 0
  tab.click("Resole them")
  expect tab.is_visible("Edith walks out on fresh soles, and will be back in two seasons.")
  expect tab.texts(css(".ticket strong")) == ["Brown sensibles"]
}

test "a last call has the wall and all three scales, and the pair is theirs to keep" {
  tab = shopkeeper.open_at(:fitting(:edith, :last))
  shopkeeper.take_down(tab, :marsh_boots)
  expect tab.texts(css(".hours .verdict"))
    == ["These would tip it to walking.", "Still stairs.", "These would tip it to wading."]
  tab.click("Fit them")
  expect tab.is_visible("These are Edith’s to keep, and she’ll write.")
  expect tab.texts(css(".ticket strong")) == ["Marsh boots"]

  tab.click("Next customer")
  shopkeeper.ask_about(tab, :stairs)
  expect tab.texts(css("#place-8 strong")) == ["Brown sensibles"]
  tab.click("Keep the old pair")
  tab.click("Resole them")
  expect tab.is_visible("These are Bram’s to keep, and he’ll write.")
  expect tab.texts(css(".ticket strong")) == ["Suede loafers"]
}

test "on a phone, the wall follows the ladder" {
  tab = fitting_edith()
  tab.resize(360, 740)
  for _ in 0..4 { tab.click("Roll the ladder right") }
  place = tab.bounding_box(css(".place[aria-pressed=true]"))
  expect held(tab) == ["Cork clogs"] and place.x >= 0.0 and place.x + place.width <= 360.0
}

test "each pair on the wall has its own ticket" {
  tab = fitting_edith()
  expect tab.texts(css("#place-0 .feel span"))
    == ["+2 walking, +1 stairs", "−2 dancing, −1 kneeling"]
  expect tab.texts(css("#place-8 .feel span"))
    == ["+2 wading, +1 walking", "−2 waiting, −1 kneeling"]
}

fn is_inside(inner: BoundingBox, outer: BoundingBox) -> Bool {
  inner.x >= outer.x
    and inner.y >= outer.y
    and inner.x + inner.width <= outer.x + outer.width
    and inner.y + inner.height <= outer.y + outer.height
}

// The pair that's down, its line, the three hours, their verdicts and the button are whole and
// uncovered.
fn expect_choice_in_view(tab: BrowserTab, width: Int, height: Int) {
  window = BoundingBox { x: 0.0, y: 0.0, width: F64(width), height: F64(height) }
  pair = tab.bounding_box(css(".place[aria-pressed=true]"))
  expect is_inside(pair, window) and is_inside(pair, tab.bounding_box(css(".scroller")))
  expect not pair.overlaps(tab.bounding_box(css(".tray")))

  parts = tab.bounding_boxes(css(".comfort, .hours li, .hours .verdict, .tray .brass"))
  expect parts.size == 8 and not tab.overflows_horizontally(css(".comfort"))
  for part in parts { expect is_inside(part, window) }
}

test "on a small laptop, a pair from the top or bottom shelf is in view with its verdicts" {
  (width, height) = each((1280, 650), (1366, 657))
  tab = shopkeeper.open_at(:fitting(:edith, :second))
  tab.resize(width, height)
  for place in [1, 13] {
    tab.click(css("#place-{place}"))
    expect_choice_in_view(tab, width, height)
  }
}

// Opens a regular's fitting, with these of their hours asked about in turn.
fn open_with_hours_asked(regular: Regular, hours: [Int]) -> BrowserTab {
  errands = cast.script_of(regular).hours.map(hour => hour.first_habit().doing.motion)
  questions = hours.map(hour => (regular, errands[hour]))
  shopkeeper.open_at(:fitting(regular, Call.all[hours.size - 1]), questions: questions)
}

// These are everyone's second calls, which have two hours weighed.
test "in the smallest such window, every pair is in view with every regular's verdicts" {
  set_time_limit(120s)
  tab = open_with_hours_asked(each(Regular.all), [0, each(1, 2)])
  tab.resize(1280, 650)
  for place in 0..15 {
    tab.click(css("#place-{place}"))
    expect_choice_in_view(tab, 1280, 650)
  }
}

// First calls have two guesses, and so the longest lines.
test "in the smallest such window, every pair is in view at every regular's first call" {
  set_time_limit(120s)
  tab = shopkeeper.open_at(:fitting(each(Regular.all), :first))
  tab.resize(1280, 650)
  for place in 0..15 {
    tab.click(css("#place-{place}"))
    expect_choice_in_view(tab, 1280, 650)
  }
}

// A last call has all three weighed, so these have the tallest scales that each regular gets.
test "in the smallest such window, every pair is in view at every regular's last call" {
  set_time_limit(120s)
  (regular, named) =
    each((Regular.edith, 2), (:bram, 1), (:thorne, 2), (:wren, 1), (:noor, 2), (:ivo, 3))
  tab = shopkeeper.open_at(:fitting(regular, :last))
  tab.resize(1280, 650)
  marks = tab.bounding_boxes(css(".company"))
  hours = tab.bounding_boxes(css(".hours li"))
  expect marks.size == named and marks.all(mark => hours.any(hour => is_inside(mark, hour)))
  for place in 0..15 {
    tab.click(css("#place-{place}"))
    expect_choice_in_view(tab, 1280, 650)
    expect not comfort(tab).contains("if still")
  }
}

fn ticket_sizes(tab: BrowserTab) -> List<(F64, F64)> {
  tab.bounding_boxes(css(".label strong, .label .feel span"))
    .map(line => (line.width.round(), line.height.round()))
}

test "any window from 1280 by 650 up shows the whole choice, with tickets at their full size" {
  set_time_limit(120s)
  hours: List<Int> = each([0, 2], [0, 1, 2])
  tab = open_with_hours_asked(:thorne, hours)
  width = each(1280, 1920)
  tab.resize(width, 1200)
  full_size = ticket_sizes(tab)
  for height in 650..=900 by 25 {
    tab.resize(width, height)
    expect ticket_sizes(tab) == full_size
    for step in [css("#place-0"), "Roll the ladder right", css("#place-14")] {
      tab.click(step)
      expect_choice_in_view(tab, width, height)
    }
  }
}

test "a pair that the ladder is dragged to is in view, even at the foot of a long answer" {
  tab = shopkeeper.open_at(:fitting(each(Regular.thorne, :noor, :ivo), :second))
  tab.resize(1280, 650)
  tab.click(css("#place-0"))
  tab.scroll_by(css(".words"), 0.0, 1000.0)
  tab.finger_down(css(".rail:first-child"), 6.0, 200.0)
  tab.finger_move(css("#place-7"), 6.0, 50.0)
  tab.finger_up()
  expect held(tab) == tab.texts(css("#place-2 strong"))
  expect_choice_in_view(tab, 1280, 650)
}
