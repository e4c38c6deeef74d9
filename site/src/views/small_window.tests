// In a window of at least 1280 by 650, all that goes into choosing a pair is in view together.
import test_tabs { BoundingBox, BrowserTab, css }
import ../rules/life { Regular }
import ../rules/visit { Call }
import ../shopkeeper { comfort, held }
import ../story/cast

with test_tabs

fn is_inside(inner: BoundingBox, outer: BoundingBox) -> Bool {
  inner.x >= outer.x
    and inner.y >= outer.y
    and inner.x + inner.width <= outer.x + outer.width
    and inner.y + inner.height <= outer.y + outer.height
}

// The pair that's down, its line, the three hours, their verdicts and the button are whole and
// uncovered.
fn expect_choice_in_view(tab: BrowserTab, width: Int, height: Int) {
  window = BoundingBox { x: 0.0, y: 0.0, width: F64(width), height: F64(height) }
  pair = tab.bounding_box(css(".place[aria-pressed=true]"))
  expect is_inside(pair, window) and is_inside(pair, tab.bounding_box(css(".scroller")))
  expect not pair.overlaps(tab.bounding_box(css(".tray")))

  parts = tab.bounding_boxes(css(".comfort, .hours li, .hours .verdict, .tray .brass"))
  expect parts.size == 8 and not tab.overflows_horizontally(css(".comfort"))
  for part in parts { expect is_inside(part, window) }
}

test "on a small laptop, a pair from the top or bottom shelf is in view with its verdicts" {
  (width, height) = each((1280, 650), (1366, 657))
  tab = shopkeeper.open_at(:fitting(:edith, :second))
  tab.resize(width, height)
  for place in [1, 13] {
    tab.click(css("#place-{place}"))
    expect_choice_in_view(tab, width, height)
  }
}

test "a line that says if still twice is in view with its pair, in the smallest such window" {
  tab = shopkeeper.open_at(:fitting(:edith, :first), questions: [(:edith, :kneeling)])
  tab.resize(1280, 650)
  shopkeeper.take_down(tab, :marsh_boots)
  expect comfort(tab)
    == "In these, if still waiting: painful · if still stairs: fine · wading: a joy"
  expect_choice_in_view(tab, 1280, 650)
}

// Opens a regular's fitting, with these of their hours asked about in turn.
fn open_with_hours_asked(regular: Regular, hours: [Int]) -> BrowserTab {
  errands = cast.script_of(regular).hours.map(hour => hour.first_habit().doing.motion)
  questions = hours.map(hour => (regular, errands[hour]))
  shopkeeper.open_at(:fitting(regular, Call.all[hours.size - 1]), questions: questions)
}

// How many errands are marked for company at a last call, if everyone has been resoled.
table company_at_last(regular: Regular) -> Int {
  :bram or :wren             => 1
  :edith or :thorne or :noor => 2
  :ivo                       => 3
}

// A first call has two guesses, and so the longest line. A last one has the tallest scales.
test "in the smallest such window, every pair is in view at each of every regular's calls" {
  set_time_limit(120s)
  regular = each(Regular.all)
  asked: List<Int> = each([0], [0, 1], [0, 2], [0, 1, 2])
  is_last_call = asked.size == 3
  tab = open_with_hours_asked(regular, asked)
  tab.resize(1280, 650)
  if is_last_call {
    marks = tab.bounding_boxes(css(".company"))
    hours = tab.bounding_boxes(css(".hours li"))
    expect marks.size == company_at_last(regular)
    expect marks.all(mark => hours.any(hour => is_inside(mark, hour)))
  }

  for place in 0..15 {
    tab.click(css("#place-{place}"))
    expect_choice_in_view(tab, 1280, 650)
    expect comfort(tab).contains("if still") == not is_last_call
  }
}

fn ticket_sizes(tab: BrowserTab) -> List<(F64, F64)> {
  tab.bounding_boxes(css(".label strong, .label .feel span"))
    .map(line => (line.width.round(), line.height.round()))
}

test "any window from 1280 by 650 up shows the whole choice, with tickets at their full size" {
  set_time_limit(120s)
  hours: List<Int> = each([0, 2], [0, 1, 2])
  tab = open_with_hours_asked(:thorne, hours)
  width = each(1280, 1920)
  tab.resize(width, 1200)
  full_size = ticket_sizes(tab)
  for height in 650..=900 by 25 {
    tab.resize(width, height)
    expect ticket_sizes(tab) == full_size
    for step in [css("#place-0"), "Roll the ladder right", css("#place-14")] {
      tab.click(step)
      expect_choice_in_view(tab, width, height)
    }
  }
}

test "a pair that the ladder is dragged to is in view, even at the foot of a long answer" {
  tab = shopkeeper.open_at(:fitting(each(Regular.thorne, :noor, :ivo), :second))
  tab.resize(1280, 650)
  tab.click(css("#place-0"))
  tab.scroll_by(css(".words"), 0.0, 1000.0)
  tab.finger_down(css(".rail:first-child"), 6.0, 200.0)
  tab.finger_move(css("#place-7"), 6.0, 50.0)
  tab.finger_up()
  expect held(tab) == tab.texts(css("#place-2 strong"))
  expect_choice_in_view(tab, 1280, 650)
}
