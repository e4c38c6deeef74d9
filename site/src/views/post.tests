import test_tabs { BrowserTab, css }
import ../rules/life { Regular }
import ../rules/motion { Motion }
import ../rules/pair { Pair }
import ../shopkeeper { entry_of }
import ../story/playing { Fittings, Scene, at_last_call, dancers }

with test_tabs

const from_edith = "A letter from Edith Marlow"

fn senders(tab: BrowserTab, within: Str) -> List<Text> {
  tab.texts(css("{within} .envelope strong"))
}

const names: List<Text> = [
  "Edith Marlow", "Bram Okafor", "Percival Thorne", "Wren Tully", "Dr Noor Haddad",
  "Captain Ivo Lind",
]

test "a screen has the envelopes that have just come, and the ledger has all that have come" {
  (scene, from, to): (Scene, Int, Int) = each(
    (:morning(:summer, :second_year), 0, 0),
    (:parting(:wren, :last), 0, 0),
    (:morning(:autumn, :second_year), 0, 2),
    (:morning(:winter, :second_year), 2, 4),
    (:closing_time, 4, 6),
  )
  tab = shopkeeper.open_at(scene)
  expect senders(tab, "main") == names[from..to]
  expect tab.is_visible("In the post") == (to > 0)
  tab.click("Ledger")
  expect senders(tab, ".ledger") == names[..to]
}

test "the last two letters don't come until the shop is locked up for the last time" {
  tab = shopkeeper.open_at(:parting(:ivo, :last), at_last_call([(:ivo, :sandals)]))
  tab.click("Ledger")
  expect senders(tab, "body") == names[..4]
}

test "a letter has a greeting, its lines, a signature and its postscript, and changes nothing" {
  tab = shopkeeper.open_at(:morning(:autumn, :second_year), at_last_call(dancers))
  (screen, saved) = (tab.screen(), shopkeeper.saved_in(tab))
  tab.click(from_edith)
  expect tab.texts(css(".letter h2 small")) == ["Autumn, second year"]
  expect tab.texts(css(".sheet p")) == [
    "Best handwriting, and no blots",
    "My dear Shopkeeper,",
    "On Thursdays I dance at the Corn Exchange. There, it is in ink. I am told that I lead, and I do not see why not.",
    "As for the shoes, they have not given me a moment’s trouble, which I could never say of a child. Ten out of ten.",
    "Yours, in my best joined-up,",
    "Edith Marlow",
    "P.S. Bram Okafor is at the Corn Exchange too, and partners me. He apologizes on the turns, but I always said that he would come on.",
  ]

  tab.click("Fold it up")
  expect tab.screen() == screen and shopkeeper.saved_in(tab) == saved
}

test "a letter opens and closes by keyboard, and leaves the ledger open behind it" {
  tab = shopkeeper.open_at(:morning(:autumn, :second_year))
  tab.resize(1280, 650)
  tab.click("Ledger")
  envelope = css("{entry_of(:bram)} .envelope")
  expect tab.bounding_box(envelope).height > 44.0
  tab.focus(envelope)
  tab.press("enter")
  expect tab.texts(css(".signature")) == ["Bram Okafor"] and tab.is_focused("Fold it up")
  tab.click(css(".signature"))
  expect tab.count(css(".letter")) == 1
  tab.press("escape")
  expect tab.count(css(".letter")) == 0 and tab.count(css(".ledger")) == 1
  expect tab.is_focused(envelope)
}

test "an open letter goes if another tab takes the story back to before it came" {
  tab = shopkeeper.open_at(:morning(:autumn, :second_year))
  if each(false, true) {
    tab.click("Ledger")
    tab.click(css("{entry_of(:edith)} .envelope"))
  } else {
    tab.click(from_edith)
  }

  expect tab.count(css(".letter")) == 1
  in_summer = playing.moves_to(:morning(:summer, :second_year))
  tab.store(:local, shopkeeper.save_key, shopkeeper.save_of(in_summer))
  expect tab.count(css(".letter, .envelope")) == 0
}

// These bring about five meetings, and Mr Thorne and Captain Lind are each in three.
fn a_sociable_town() -> Fittings {
  thorne: Fittings = [(:thorne, :plimsolls), (:thorne, :runners)]
  thorne + at_last_call(dancers + [(:wren, :tourers), (:ivo, :galoshes)])
}

test "later postscripts are P.P.S. and so on" {
  tab = shopkeeper.open_at(:closing_time, a_sociable_town())
  expect tab.is_visible("Paths that crossed: 5 of 7")
  tab.click("A letter from Captain Ivo Lind")
  expect tab.texts(css(".letter h2 small")) == ["Closing time"]
  expect tab.texts(css(".postscript")).map(line => Text(line.cut(' ').0))
    == ["P.S.", "P.P.S.", "P.P.P.S."]
}

test "the envelopes are in view on a small laptop, however much there is to hear in the lane" {
  scene: Scene =
    each(:morning(:autumn, :second_year), :morning(:winter, :second_year), :closing_time)
  tab = shopkeeper.open_at(scene, a_sociable_town())
  tab.resize(1280, 650)
  envelopes = tab.bounding_boxes(css(".envelope"))
  expect envelopes.size == 2
  for box in envelopes { expect box.y >= 0.0 and box.y + box.height <= 650.0 }
}

test "everyone's letter fits a phone, in writing of a size to read" {
  set_time_limit(120s)
  tab = shopkeeper.open_at(:closing_time, a_sociable_town())
  tab.resize(360, 740)
  tab.click("Ledger")
  expect not tab.overflows_horizontally(css(".ledger"))
  for writer in Regular.all {
    tab.click(css("{entry_of(writer)} .envelope"))
    box = tab.bounding_box(css(".letter"))
    expect box.x >= 0.0 and box.x + box.width <= 360.0
    expect not tab.overflows_horizontally(css(".letter"))
    expect tab.bounding_box(css(".greeting")).height >= 22.0
    tab.click("Fold it up")
  }
}

// How many marks of each motion the open letter's rubbing has.
fn marks_enclosed(tab: BrowserTab) -> List<(Motion, Int)> {
  Motion.all
    .map(motion => (motion, tab.count(css(".enclosure .mark[data-motion={motion.name}]"))))
    .filter(((_, count)) => count > 0)
}

fn caption(tab: BrowserTab) -> Text { tab.texts(css(".enclosure .trace p"))[0] }

test "Edith's rubbing is of the pair that she left in, in autumn and at closing time alike" {
  (pair, marks): (Pair, List<(Motion, Int)>) = each(
    (:sensibles, [(:kneeling, 20), (:stairs, 20), (:waiting, 21)]),
    (:marsh_boots, [(:stairs, 20), (:wading, 23), (:walking, 24)]),
  )
  scene: Scene = each(:morning(:autumn, :second_year), :closing_time)
  tab = shopkeeper.open_at(scene, at_last_call([(:edith, pair)]))
  tab.click("Ledger")
  tab.click(css("{entry_of(:edith)} .envelope"))
  expect tab.is_visible("Enclosed: {pair.label}") and marks_enclosed(tab) == marks
}

test "the glass traces each of Captain Lind's marks to its errand, and to a week of winter" {
  set_time_limit(120s)
  tab = shopkeeper.open_at(:closing_time, at_last_call([(:ivo, :sandals)]))
  expect tab.is_visible("Paths that crossed: 1 of 7")
  tab.click("A letter from Captain Ivo Lind")
  expect marks_enclosed(tab) == [(:cycling, 10), (:waiting, 13), (:wading, 12)]
  expect caption(tab) == "35 marks, and each one an outing."

  diary =
    copy playing.game_at(:closing_time, at_last_call([(:ivo, :sandals)])).shop.life(:ivo).diary
  tab.focus("Later mark")
  for outing in diary[diary.size - 35..] {
    tab.press("enter")
    errand = cast.script_of(:ivo).errand(outing.motion)
    expect caption(tab) == "{errand.label}, in week {outing.week - 116} of winter."
  }
}

test "a letter that's read over the bench has a glass of its own" {
  tab = shopkeeper.open_at(:soles(:noor, :last), at_last_call([(:edith, :marsh_boots)]))
  tab.click("Later mark")
  on_the_bench = tab.texts(css("#soles .trace p"))
  tab.click("Ledger")
  tab.click(from_edith)

  // This is the heel of the right sole.
  tab.point_at(css(".enclosure .upturned"), 104.0, 384.0)
  expect caption(tab).starts_with("Walking the cliff path, in week ")
  expect tab.texts(css("#soles .trace p")) == on_the_bench

  magnified = tab.attribute(css(".enclosure use"), "href") else panic("the glass shows nothing")
  expect tab.count(css(magnified)) == 1 and tab.count(css(".enclosure {magnified}")) == 1
}
