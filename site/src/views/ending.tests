import test_tabs { BrowserTab, css }
import ../rules/life { Regular }
import ../rules/motion { Motion }
import ../shopkeeper { entry_of, epilogue_of }
import ../story/model
import ../story/playing { Fittings, at_last_call, dancers }

with test_tabs

fn a_finished_story() -> BrowserTab {
  shopkeeper.open_at(:closing_time, [
    (:edith, :marsh_boots), (:bram, :tourers), (:thorne, :runners), (:noor, :garden_boots),
  ])
}

test "the ending says which life each regular was fitted for" {
  tab = a_finished_story()
  expect tab.texts(css(".verdict")) == [
    "You fitted the life she claimed.",
    "You fitted some of the life he had, and some that he claimed.",
    "You fitted a life that he never dared to claim.",
    "You fitted the life she had.",
    "You fitted the life she claimed.",
    "You fitted the life he had.",
  ]

  bram = epilogue_of(:bram)
  expect tab.texts(css("{bram} .turn")) == ["Fib made true", "True all along", "Secret kept"]
  expect tab.has_text(css(bram), "never once off the beat")
  expect tab.has_text(css(bram), "he climbs to Nan")
  expect tab.texts(css("{bram} figcaption strong"))
    == ["Suede loafers", "Tan tourers", "Tan tourers", "Tan tourers"]
  expect tab.texts(css("{bram} figcaption span"))
    == ["Spring, first year", "Autumn, first year", "Spring, second year", "Came by post"]
}

test "if everyone is always resoled, no paths cross, and the story closes in winter" {
  tab = shopkeeper.open_at(:closing_time)
  expect tab.is_visible("Paths that crossed: 0 of 7")
  expect tab.is_visible(
    "Everyone kept to their own corner of the town. Some of them are free at the same hour, you know."
  )
  expect tab.texts(css(".verdict"))
    == ["she", "he", "he", "she", "she", "he"].map(they => "You fitted the life {they} had.")
  expect tab.count(css(".tacks .past")) == 8 and tab.count(css(".tacks .now")) == 0
  expect tab.attribute(css("main"), "data-season") == "winter"
}

test "a wish that's granted decides the verdict, whatever became of the other hours" {
  tab = shopkeeper.open_at(:closing_time, [(:edith, :brogues)])
  edith = epilogue_of(:edith)
  expect tab.texts(css("{edith} .turn")) == ["Fib made true", "Wish granted", "Secret kept"]
  expect tab.texts(css("{edith} .verdict")) == ["You fitted a life that she never dared to claim."]
}

test "the ending says which errands are still made in pain" {
  tab = a_finished_story()
  expect tab.count(css("{epilogue_of(:edith)} .pains")) == 0

  // Blue runners are bad for the tango, but not bad enough to stop it.
  thorne = epilogue_of(:thorne)
  expect tab.count(css("{thorne} .pains")) == 1
  expect tab.texts(css("{thorne} li:nth-child(2) .pains")) == ["The shoes hurt for it."]
}

// Whether each line of a regular's epilogue ends by saying that the shoes hurt.
fn said_to_hurt(tab: BrowserTab, regular: Regular) -> List<Bool> {
  tab.texts(css("{epilogue_of(regular)} li")).map(line => line.ends_with("The shoes hurt for it."))
}

test "Edith's own sensibles hurt a little on Sundays, and that's enough to be said" {
  expect said_to_hurt(shopkeeper.open_at(:closing_time), :edith) == [false, false, true]
}

// Not everyone can end at -2, since such a pair tends to tip the hour. Mr Thorne does, above.
test "anyone's epilogue says that the last pair hurts at an ease of -1, and not at 0" {
  set_time_limit(120s)
  (regular, ease) = (each(Regular.all), each(-1, 0))
  last = model.first_notes().shelves.first_where(pair => {
    model.model_week(regular, [pair]).any(motion => pair.ease(motion) == ease)
  }) else panic("no pair leaves them an errand with that ease")

  own = cast.script_of(regular).first_pair
  tab = shopkeeper.open_at(:closing_time, [(regular, own), (regular, last)])
  expect said_to_hurt(tab, regular)
    == model.model_week(regular, [last]).map(motion => model.hurts(last, motion))
}

test "the ending's figures are those of its drawings and its meetings" {
  tab = a_finished_story()
  drawn = tab.count(css(".mark")).with_commas()
  expect tab.has_text(css(".summary"), "you read {drawn} marks and asked 18 questions")
  expect tab.is_visible("Paths that crossed: 2 of 7")
  expect tab.texts(css(".gossip strong")) == ["On the cliff path.", "Up the church tower."]
}

test "the count of marks includes all six letters, though none was opened" {
  tab = shopkeeper.open_at(:closing_time)
  expect tab.has_text(css(".summary"), "you read 1,529 marks and asked 18 questions")
}

test "an hour that was given up and taken up again is true again, and not true all along" {
  tab = shopkeeper.open_at(:closing_time, [(:edith, :satin_straps), (:edith, :runners)])
  edith = epilogue_of(:edith)
  expect tab.texts(css("{edith} .turn")) == ["Secret kept", "True again", "Secret kept"]
  expect tab.texts(css("{edith} .verdict")) == ["You fitted the life she had."]
}

test "an hour that never changed is true all along, though the others changed and changed back" {
  tab = shopkeeper.open_at(:closing_time, [(:edith, :marsh_boots), (:edith, :felt_boots)])
  expect tab.texts(css("{epilogue_of(:edith)} .turn"))
    == ["Secret kept", "True all along", "Secret kept"]
}

test "a last fitting can make the life that was claimed come true" {
  fittings = at_last_call([(:edith, :marsh_boots), (:wren, :sensibles)])
  tab = shopkeeper.open_at(:closing_time, fittings)
  edith = epilogue_of(:edith)
  expect tab.texts(css("{edith} .turn")) == ["Fib made true", "True all along", "Fib made true"]
  expect tab.texts(css("{edith} .verdict")) == ["You fitted the life she claimed."]
  expect said_to_hurt(tab, :edith) == [false, false, false]
  expect tab.texts(css("{epilogue_of(:wren)} figure:nth-child(4) strong")) == ["Brown sensibles"]
}

test "a last fitting can make an hour true again, and leaves the answers as they were given" {
  tab = shopkeeper.open_at(:closing_time, [
    (:edith, :satin_straps), (:edith, :satin_straps), (:edith, :runners),
  ])
  expect tab.texts(css("{epilogue_of(:edith)} .turn"))[1] == "True again"
  expect said_to_hurt(tab, :edith) == [false, false, true]

  tab.click("Ledger")
  expect tab.texts(css("{entry_of(:edith)} dd")) == [Motion.waiting, :dancing, :kneeling].map(
    motion => cast.script_of(:edith).errand(motion).answer
  )
}

test "a last fitting can grant a wish and bring two people together" {
  fittings = at_last_call(dancers)
  summer = shopkeeper.open_at(:morning(:summer, :second_year), fittings)
  expect summer.texts(css(".season h2")) == ["Summer, second year"]
  expect summer.texts(css(".gossip strong")) == ["At the Corn Exchange."]

  tab = shopkeeper.open_at(:closing_time, fittings)
  expect tab.texts(css("{epilogue_of(:edith)} .turn"))[1] == "Wish granted"
  expect rubbings_show(tab, :edith, :dancing) == [false, false, false, true]
  expect tab.count(css("{epilogue_of(:edith)} .mark[data-motion=dancing]")) == 24
}

fn gossip(tab: BrowserTab) -> List<Text> { tab.texts(css(".gossip p")) }

const cyclists: Fittings = [(:thorne, :plimsolls), (:wren, :tourers), (:thorne, :wellingtons)]

test "a meeting that has stopped is told as past, and ends with who gave it up" {
  past = "On the road to night school. Mr Thorne mended Wren Tully’s puncture, and for a time he waited for her at the crossroads. He was there every Tuesday, exactly when he had said he would be."
  one_stops = shopkeeper.open_at(:closing_time, cyclists)
  expect one_stops.is_visible("Paths that crossed: 1 of 7")
  expect gossip(one_stops) == ["{past} Mr Thorne no longer goes."]

  both_stop = shopkeeper.open_at(:closing_time, cyclists + [(:wren, :felt_boots)])
  expect gossip(both_stop) == ["{past} Neither of them goes now."]
}

test "the lane tells of a meeting as it is at the time" {
  tab = shopkeeper.open_at(:morning(:autumn, :first_year), cyclists)
  expect tab.texts(css(".season h2")) == ["Autumn, first year"]
  expect gossip(tab) == [
    "On the road to night school. Mr Thorne mended Wren Tully’s puncture, and now waits for her at the crossroads. He is there every Tuesday, exactly when he said he would be.",
  ]
}

test "a meeting that stopped and began again is told as going on" {
  fittings: Fittings = [(:thorne, :runners), (:ivo, :sandals)]
  stays_away = shopkeeper.open_at(:closing_time, fittings)
  expect stays_away.is_visible("Paths that crossed: 2 of 7")
  expect gossip(stays_away) == [
    "Out on the flats. Wren dug up a brass whistle, and the man digging bait beside her had to sit down on his bucket. He dropped it overboard on his first day.",
    "Up the church tower. The banker and the captain used to pass on the ninetieth step, where both pretended to admire the stonework. For a while they kept a chessboard there. Captain Lind no longer goes.",
  ]

  goes_back = shopkeeper.open_at(:closing_time, fittings + [(:ivo, :lace_ups)])
  expect goes_back.is_visible("Paths that crossed: 2 of 7")
  expect gossip(goes_back) == [
    "Out on the flats. Wren once dug up a brass whistle, and the man digging bait beside her had to sit down on his bucket. He had dropped it overboard on his first day. Captain Lind no longer goes.",
    "Up the church tower. The banker and the captain pass on the ninetieth step, where both pretend to admire the stonework. They have begun leaving a chessboard there.",
  ]
}

fn rubbing_shows(tab: BrowserTab, regular: Regular, place: Int, motion: Motion) -> Bool {
  rubbing = "{epilogue_of(regular)} figure:nth-child({place})"
  tab.count(css("{rubbing} .mark[data-motion={motion.name}]")) > 0
}

// Whether each of a regular's four rubbings has marks of this motion, oldest first.
fn rubbings_show(tab: BrowserTab, regular: Regular, motion: Motion) -> List<Bool> {
  [1, 2, 3, 4].map(place => rubbing_shows(tab, regular, place, motion))
}

// The rubbing that came by post shows the week as it ends.
fn still_goes(tab: BrowserTab, regular: Regular, motion: Motion) -> Bool {
  rubbing_shows(tab, regular, 4, motion)
}

const present_tense: List<Text> = [
  "now", "still", "is", "are", "has", "have", "can’t", "take", "share", "waits", "pretend",
]

fn expect_meetings_to_match_rubbings(tab: BrowserTab, fittings: Fittings) {
  met = crossed_paths.so_far(playing.game_at(:closing_time, fittings))
  expect tab.is_visible("Paths that crossed: {met.size} of 7") and gossip(tab).size == met.size
  for i, shown in gossip(tab) {
    meeting = met[i]
    story = shown.strip_prefix("{meeting.title}. ") else panic("out of its place: {shown}")
    (one, other) = meeting.between
    last_words = match (
      still_goes(tab, one, meeting.motion),
      still_goes(tab, other, meeting.motion),
    ) {
      (true, true) => {
        expect story == meeting.story
        continue
      }
      (false, true) => " {cast.script_of(one).short_name} no longer goes."
      (true, false) => " {cast.script_of(other).short_name} no longer goes."
      (false, false) => " Neither of them goes now."
    }

    expect story.ends_with(last_words)
    for word in story.replace(last_words, "").words() { expect not present_tense.has(word) }
  }
}

fn expect_endings_to_match_rubbings(tab: BrowserTab, regular: Regular) {
  for errand in cast.script_of(regular).hours.flat_map(hour => [hour.told, hour.untold]) {
    expect tab.has_text(css(epilogue_of(regular)), errand.ending)
      == still_goes(tab, regular, errand.motion)
  }
}

// An hour's label, from whether each of the four rubbings shows it spent as told.
table label_for(first: Bool, second: Bool, third: Bool, last: Bool) -> Str {
  true  | true | true | true  => "True all along"
  true  | _    | _    | true  => "True again"
  true  | _    | _    | false => "Wish granted"
  false | _    | _    | true  => "Fib made true"
  false | _    | _    | false => "Secret kept"
}

fn expect_labels_to_match_rubbings(tab: BrowserTab, regular: Regular) {
  labels = cast.script_of(regular).hours.map(hour => {
    as_told = rubbings_show(tab, regular, hour.told.motion)
    Text(label_for(as_told[0], as_told[1], as_told[2], as_told[3]))
  })

  expect tab.texts(css("{epilogue_of(regular)} .turn")) == labels
}

test "whatever is fitted, the meetings, endings and labels say what the rubbings show" (seed: u16) {
  set_time_limit(120s)
  fittings = playing.random_fittings(seed)
  tab = shopkeeper.open_at(:closing_time, fittings)
  expect_meetings_to_match_rubbings(tab, fittings)
  for regular in Regular.all {
    expect_endings_to_match_rubbings(tab, regular)
    expect_labels_to_match_rubbings(tab, regular)
  }
}

test "each of the seven meetings can stop, and is then told as past" {
  ways: List<Fittings> = [
    dancers + [(:edith, :runners)],
    [(:edith, :marsh_boots), (:noor, :garden_boots), (:noor, :runners)],
    [(:bram, :wellingtons), (:noor, :garden_boots), (:noor, :runners)],
    [(:thorne, :plimsolls), (:wren, :tourers), (:thorne, :plimsolls), (:wren, :felt_boots)],
    [(:ivo, :sandals), (:ivo, :lace_ups)],
    [(:thorne, :runners), (:thorne, :garden_boots)],
    [(:ivo, :tourers), (:ivo, :felt_boots)],
  ]

  i = each(0..7)
  tab = shopkeeper.open_at(:closing_time, ways[i])
  meeting = meetings.all[i]
  expect gossip(tab).any(shown => shown.starts_with(meeting.title))
  expect not gossip(tab).any(shown => shown.ends_with(meeting.story))
  expect_meetings_to_match_rubbings(tab, ways[i])
}

test "beginning again asks first" {
  tab = a_finished_story()
  tab.click("Begin again")
  tab.click("Cancel")
  expect tab.count(css("article")) == 6
  tab.click("Begin again")
  tab.click("Wipe the ledger")
  expect tab.texts(css(".season h2")) == ["Spring, first year"]
}
