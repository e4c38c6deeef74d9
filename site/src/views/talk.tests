import test_tabs { BrowserTab, css }
import ../rules/life { Regular }
import ../rules/motion { Motion }
import ../rules/pair { Pair }
import ../rules/visit { Call }
import ../shopkeeper { entry_of }
import ../story/cast
import ../story/model { model_report, model_week }
import ../story/playing { Fittings }

with test_tabs

test "a customer answers the question, and blushes only when caught out" {
  caught = shopkeeper.open_at(:counter(:edith, :first))
  shopkeeper.ask_about(caught, :wading)
  expect caught.texts(css(".asked q")) == ["When did you last get your feet wet?"]
  expect caught.has_text(css(".speech"), "I weed Arthur’s grave")
  expect caught.attribute(css(".portrait"), "data-mood") == "caught_out"
  expect caught.texts(css(".retracted .tag")) == ["Wading"]

  honest = shopkeeper.open_at(:counter(:edith, :first))
  shopkeeper.ask_about(honest, :stairs)
  expect honest.has_text(css(".speech"), "Quite true.")
  expect honest.attribute(css(".portrait"), "data-mood") == "glad"
  expect honest.count(css(".retracted")) == 0
}

test "a customer comes back with news of what the shoes changed" {
  tab = shopkeeper.open_at(:counter(:edith, :second), [(:edith, :marsh_boots)])
  [monday, sunday, feet] = tab.texts(css(".news p")) else panic("two habits changed")
  expect monday.contains("There are seals") and sunday.contains("I went in the sea!")
  expect feet == "And not one blister. I looked."
  expect tab.texts(css(".ticket strong")) == ["Marsh boots"]
}

test "going back to an old habit is news too" {
  tab = shopkeeper.open_at(:counter(:edith, :last), [(:edith, :satin_straps), (:edith, :runners)])
  expect tab.texts(css(".news p")) == [
    "I am back at the library. They had put Fossils under Fiction.",
    "They pinch, at times. I shan’t say at which.",
  ]
}

// The card doesn't offer this question, but a save may have it.
test "a question about a wish that's still secret has words, and gets no blush" {
  tab = shopkeeper.open_at(:fitting(:bram, :first), questions: [(:bram, :kneeling)])
  expect tab.has_text(css(".speech"), "That one’s true!")
  expect tab.texts(css(".asked q")) == ["Do you really, on Saturday mornings?"]
  expect tab.attribute(css(".portrait"), "data-mood") == "glad"
}

test "any question that the rules take is worded, and gets a blush just when a fib is struck out" {
  set_time_limit(120s)

  // Edith's second call has a fib that was made true and a truth that was made a fib.
  fittings: Fittings = [(:edith, :brogues)]
  (regular, call) =
    each((Regular.edith, Call.first), (:bram, :first), (:edith, :second), (:edith, :last))
  motion = each(Motion.all)
  var game = playing.game_at(:soles(regular, call), fittings)
  game.play(:ask(motion)) catch _ { return }

  tab = shopkeeper.open_save(playing.moves_to(:soles(regular, call), fittings) + [:ask(motion)])
  asked = tab.texts(css(".asked q"))[0]
  expect asked.ends_with("?")
  expect (tab.attribute(css(".portrait"), "data-mood") == "caught_out")
    == (tab.count(css(".retracted")) == 1)

  tab.click("Ledger")
  expect tab.texts(css("{entry_of(regular)} dt")).last() == asked
}

fn speech(tab: BrowserTab) -> Text { tab.texts(css(".speech"))[0] }

fn answers_in_ledger(tab: BrowserTab, regular: Regular) -> List<Text> {
  tab.click("Ledger")
  tab.texts(css("{entry_of(regular)} dd"))
}

test "Bram, back on his round, owns to his spell on the allotment, and the ledger has it too" {
  tab = shopkeeper.open_at(
    :counter(:bram, :last),
    [(:bram, :wellingtons), (:bram, :fell_boots)],
    questions: [(:bram, :waiting), (:bram, :stairs)],
  )
  shopkeeper.ask_about(tab, :cycling)
  answer = speech(tab)
  expect answer.contains("on my round again") and answer.contains("I did work Dad’s allotment")
  expect answers_in_ledger(tab, :bram)[2] == answer
}

test "Bram, back at the gate, owns to having danced, and still blushes" {
  tab = shopkeeper.open_at(
    :counter(:bram, :last),
    [(:bram, :brogues), (:bram, :runners)],
    questions: [(:bram, :stairs), (:bram, :cycling)],
  )
  shopkeeper.ask_about(tab, :waiting)
  expect speech(tab).contains("I did go in! I danced") and speech(tab).contains("back at the gate")
  expect tab.attribute(css(".portrait"), "data-mood") == "caught_out"
}

test "Captain Lind, back up the tower, owns to having ridden out to Greta's" {
  tab = shopkeeper.open_at(
    :counter(:ivo, :last),
    [(:ivo, :sandals), (:ivo, :fell_boots)],
    questions: [(:ivo, :waiting), (:ivo, :wading)],
  )
  shopkeeper.ask_about(tab, :stairs)
  expect speech(tab).contains("I did ride out to Greta’s")
  expect speech(tab).contains("up the tower again")
}

test "a spell changes neither another hour's answer nor one that was given before it" {
  tab = shopkeeper.open_at(
    :counter(:bram, :last),
    [(:bram, :wellingtons), (:bram, :fell_boots)],
    questions: [(:bram, :cycling), (:bram, :stairs)],
  )
  shopkeeper.ask_about(tab, :waiting)
  expect speech(tab)
    == "I get as far as the gate. You can hear the band beautifully from there. Every week I buy a ticket, and every week I nearly go in."
  expect answers_in_ledger(tab, :bram)[0].ends_with("It’s all brambles. I keep thinking I’ll stop.")
}

test "a spell that's still going on is answered for as it's spent now" {
  tab = shopkeeper.open_at(:counter(:bram, :second), [(:bram, :wellingtons)], questions: [
    (:bram, :waiting),
  ])
  shopkeeper.ask_about(tab, :kneeling)
  expect speech(tab)
    == "I stopped at Dad’s allotment. His labels were still there under the brambles, in his writing. I do miss the ride, though."
}

// Two pairs, of which the first tips this hour and the second tips it back.
fn there_and_back(regular: Regular, hour: Int) -> List<Pair> {
  began = model_week(regular, [])[hour]
  shelves = model.first_notes().shelves
  there = shelves.first_where(pair => model_week(regular, [pair])[hour] != began)
    else panic("nothing tips this hour")
  back = shelves.first_where(pair => model_week(regular, [there, pair])[hour] == began)
    else panic("nothing tips this hour back")
  [there, back]
}

test "each of the 18 hours can come and go, and the news, the answer and the ledger all tell of it" {
  set_time_limit(120s)
  (regular, at) = (each(Regular.all), each(0..3))
  hours = cast.script_of(regular).hours
  (hour, pairs) = (hours[at], there_and_back(regular, at))
  other_hours = [1, 2].map(step => (regular, hours[(at + step) % 3].told.motion))
  tab = shopkeeper.open_at(
    :counter(regular, :last),
    pairs.map(pair => (regular, pair)),
    questions: other_hours,
  )
  expect tab.texts(css(".news p")) == model_report(:spoken, regular, pairs)
  shopkeeper.ask_about(tab, hour.told.motion)
  expect speech(tab) == hour.answer_after_a_spell
  expect answers_in_ledger(tab, regular)[2] == hour.answer_after_a_spell
}

test "Bram speaks of keeping his old pair when it's resoled, and admires only a new one" {
  resoled = shopkeeper.open_at(:parting(:bram, :first))
  expect speech(resoled).contains("keep my old pair")

  fitted = shopkeeper.open_at(:parting(:bram, :first), [(:bram, :fell_boots)])
  expect speech(fitted) == "Oh, these are… I look like somebody. Thank you. Sorry. Thank you."
}

test "everyone speaks of keeping the old pair just when their first call ends in a resoling" {
  set_time_limit(120s)
  regular = each(Regular.all)
  part = cast.script_of(regular)
  (own, new) = (part.first_pair, Pair.fell_boots)

  // The pairs fitted at each call so far. The first pair can also come back off the shelf.
  pairs: List<Pair> =
    each([own], [new], [own, own], [own, new], [new, new], [new, own], [own, own, own])
  call = Call.all[pairs.size - 1]
  questions = part.hours.map(hour => (regular, hour.told.motion))
  tab = shopkeeper.open_at(:parting(regular, call), pairs.map(pair => (regular, pair)), questions)
  if pairs == [own] {
    expect speech(tab).contains("keep") and speech(tab).contains("old pair")
  } else {
    expect speech(tab) == part.partings[pairs.size - 1]
  }
}

test "Edith walks in looking polite, with a greeting for each call" {
  (call, greeting) = each(
    (Call.first, "Good morning. Stand up straight, dear. I need shoes for a very full retirement."),
    (:second, "Good morning. I have brought them back for marking."),
    (:last, "One last inspection, I think. You may be as strict as you like."),
  )
  tab = shopkeeper.open_at(:counter(:edith, call))
  expect speech(tab) == greeting and tab.attribute(css(".portrait"), "data-mood") == "polite"
}
