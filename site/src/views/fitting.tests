import test_tabs { BoundingBox, BrowserTab, css }
import ../shopkeeper
import ../story/playing

with test_tabs

fn fitting_edith() -> BrowserTab {
  shopkeeper.open_after(0, then: [:welcome, :turn_over, :ask(:waiting)])
}

fn held(tab: BrowserTab) -> List<Text> { tab.texts(css(".tray h2")) }

test "nothing can be fitted until a pair is down" {
  tab = fitting_edith()
  expect tab.is_disabled("Fit them")
  expect tab.texts(css(".comfort"))
    == ["In the old pair, waiting: fine · stairs: a joy · kneeling: sore"]
  shopkeeper.take_down(tab, :marsh_boots)
  expect tab.is_enabled("Fit them")
  expect tab.texts(css(".comfort"))
    == ["In these, waiting: painful · stairs: fine · kneeling: sore"]
}

test "the ladder rolls along the shelf that you're on, and stops at each end" {
  tab = fitting_edith()
  tab.click("Roll the ladder left")
  expect held(tab) == ["Crepe soles"]
  shopkeeper.take_down(tab, :brogues)
  for _ in 0..3 { tab.click("Roll the ladder right") }
  expect held(tab) == ["Yellow wellies"]
  expect tab.texts(css(".in-reach strong")) == ["Yellow wellies", "Cork clogs", "Tan tourers"]
}

test "the ladder can be dragged, and is let go if the touch is canceled" {
  tab = fitting_edith()
  rail = css(".rail:first-child")
  bay_width = tab.bounding_box(css("#place-0")).width
  tab.finger_down(rail, 6.0, 100.0)
  tab.finger_move(css("#place-0"), 2.2 * bay_width, 100.0)
  expect held(tab) == ["Satin straps"] and tab.count(css(".gripped")) == 1
  tab.cancel_touch()
  expect held(tab) == ["Satin straps"] and tab.count(css(".gripped")) == 0
}

test "the next customer finds the old pair where the fitted pair was" {
  tab = fitting_edith()
  shopkeeper.take_down(tab, :plimsolls)
  tab.click("Fit them")
  expect tab.texts(css(".ticket strong")) == ["Red plimsolls"]
  tab.click("Next customer")
  shopkeeper.ask_about(tab, :dancing)
  names = tab.texts(css(".place strong"))
  expect names.size == 15 and names[1] == "Brown sensibles" and not names.has("Red plimsolls")
  expect held(tab) == ["Nothing down yet"]
}

test "the old pair can be resoled instead, even after another was taken down" {
  tab = fitting_edith()
  shopkeeper.take_down(tab, :plimsolls)
  tab.click("Keep the old pair")
  expect tab.count(css(".place[aria-pressed=true]")) == 0
  tab.click("Resole them")
  expect tab.is_visible("Edith walks out on fresh soles, and will be back in two seasons.")
  expect tab.texts(css(".ticket strong")) == ["Brown sensibles"]
}

test "a last call has the wall and all three scales, and the pair is theirs to keep" {
  tab = shopkeeper.open_after(10, then: [:welcome, :turn_over, :ask(:kneeling)])
  shopkeeper.take_down(tab, :marsh_boots)
  expect tab.texts(css(".hours .verdict"))
    == ["These would tip it to walking.", "Still stairs.", "These would tip it to wading."]
  tab.click("Fit them")
  expect tab.is_visible("These are Edith’s to keep, and she’ll write.")
  expect tab.texts(css(".ticket strong")) == ["Marsh boots"]

  tab.click("Next customer")
  shopkeeper.ask_about(tab, :stairs)
  expect tab.texts(css("#place-8 strong")) == ["Brown sensibles"]
  tab.click("Keep the old pair")
  tab.click("Resole them")
  expect tab.is_visible("These are Bram’s to keep, and he’ll write.")
  expect tab.texts(css(".ticket strong")) == ["Suede loafers"]
}

test "on a phone, the wall follows the ladder" {
  tab = fitting_edith()
  tab.resize(360, 740)
  for _ in 0..4 { tab.click("Roll the ladder right") }
  place = tab.bounding_box(css(".place[aria-pressed=true]"))
  expect held(tab) == ["Cork clogs"] and place.x >= 0.0 and place.x + place.width <= 360.0
}

test "each pair on the wall has its own ticket" {
  tab = fitting_edith()
  expect tab.texts(css("#place-0 .feel span"))
    == ["+2 walking, +1 stairs", "−2 dancing, −1 kneeling"]
  expect tab.texts(css("#place-8 .feel span"))
    == ["+2 wading, +1 walking", "−2 waiting, −1 kneeling"]
}

fn is_inside(inner: BoundingBox, outer: BoundingBox) -> Bool {
  inner.x >= outer.x
    and inner.y >= outer.y
    and inner.x + inner.width <= outer.x + outer.width
    and inner.y + inner.height <= outer.y + outer.height
}

// The pair that's down, the three hours, their verdicts and the button are whole and uncovered.
fn expect_choice_in_view(tab: BrowserTab, width: Int, height: Int) {
  window = BoundingBox { x: 0.0, y: 0.0, width: F64(width), height: F64(height) }
  pair = tab.bounding_box(css(".place[aria-pressed=true]"))
  expect is_inside(pair, window) and is_inside(pair, tab.bounding_box(css(".scroller")))
  expect not pair.overlaps(tab.bounding_box(css(".tray")))

  parts = tab.bounding_boxes(css(".hours li, .hours .verdict")) + [tab.bounding_box("Fit them")]
  expect parts.size == 7
  for part in parts { expect is_inside(part, window) }
}

test "on a small laptop, a pair from the top or bottom shelf is in view with its verdicts" {
  (width, height) = each((1280, 650), (1366, 657))
  tab = shopkeeper.open_after(4, then: [:welcome, :turn_over, :ask(:stairs)])
  tab.resize(width, height)
  for place in [1, 13] {
    tab.click(css("#place-{place}"))
    expect_choice_in_view(tab, width, height)
  }
}

// Opens the fitting that comes after `calls_over` calls, with the caller's `hour` just asked about.
fn fitting_after(calls_over: Int, hour: Int) -> BrowserTab {
  game = playing.game_through(calls_over, [])
  caller = game.next_caller() else panic("the story is over")
  motion = game.shop.life(caller).habits[hour].doing.motion
  shopkeeper.open_after(calls_over, then: [:welcome, :turn_over, :ask(motion)])
}

// These are everyone's second calls, which have two hours weighed.
test "in the smallest such window, every pair is in view with every regular's verdicts" {
  set_time_limit(120s)
  tab = fitting_after(each(4, 5, 7, 8, 12, 15), each(1, 2))
  tab.resize(1280, 650)
  for place in 0..15 {
    tab.click(css("#place-{place}"))
    expect_choice_in_view(tab, 1280, 650)
  }
}

// A last call has all three weighed, so these have the tallest scales that each regular gets.
test "in the smallest such window, every pair is in view at every regular's last call" {
  set_time_limit(120s)
  (calls_over, named) = each((10, 2), (11, 1), (13, 2), (14, 1), (16, 2), (17, 3))
  tab = fitting_after(calls_over, 2)
  tab.resize(1280, 650)
  marks = tab.bounding_boxes(css(".company"))
  hours = tab.bounding_boxes(css(".hours li"))
  expect marks.size == named and marks.all(mark => hours.any(hour => is_inside(mark, hour)))
  for place in 0..15 {
    tab.click(css("#place-{place}"))
    expect_choice_in_view(tab, 1280, 650)
  }
}

fn ticket_sizes(tab: BrowserTab) -> List<(F64, F64)> {
  tab.bounding_boxes(css(".label strong, .label .feel span"))
    .map(line => (line.width.round(), line.height.round()))
}

test "any window from 1280 by 650 up shows the whole choice, with tickets at their full size" {
  set_time_limit(120s)
  tab = fitting_after(each(7, 13), 2)
  width = each(1280, 1920)
  tab.resize(width, 1200)
  full_size = ticket_sizes(tab)
  for height in 650..=900 by 25 {
    tab.resize(width, height)
    expect ticket_sizes(tab) == full_size
    for step in [css("#place-0"), "Roll the ladder right", css("#place-14")] {
      tab.click(step)
      expect_choice_in_view(tab, width, height)
    }
  }
}

test "a pair that the ladder is dragged to is in view, even at the foot of a long answer" {
  tab = fitting_after(each(7, 12, 15), 1)
  tab.resize(1280, 650)
  tab.click(css("#place-0"))
  tab.scroll_by(css(".words"), 0.0, 1000.0)
  tab.finger_down(css(".rail:first-child"), 6.0, 200.0)
  tab.finger_move(css("#place-7"), 6.0, 50.0)
  tab.finger_up()
  expect held(tab) == tab.texts(css("#place-2 strong"))
  expect_choice_in_view(tab, 1280, 650)
}
