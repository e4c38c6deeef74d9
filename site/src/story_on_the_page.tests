// Whole stories, played by pressing the page's own buttons, with each screen read back.
import random
import test_tabs { BrowserTab, css, open_tab }
import ./rules/life { Life, Regular }
import ./rules/motion { Motion }
import ./rules/pair { Pair }
import ./shopkeeper { entry_of, epilogue_of }
import ./story/cast
import ./story/model { Notes, model_answer, model_report, model_week }

with test_tabs

// The soles in `picture` have as many marks of each motion as the diary has outings on them.
fn expect_soles(tab: BrowserTab, picture: Str, life: Life, weeks: Int = 26) {
  for motion in Motion.all {
    made = life.diary.count(outing => outing.motion == motion and outing.week >= life.week - weeks)
    expect tab.count(css("{picture} .mark .shape[data-motion={motion.name}]")) == made
  }
}

fn expect_stock_book(tab: BrowserTab, notes: Notes) {
  places = Pair.all.map(pair => {
    owner = Regular.all.first_where(regular => notes.wearing(regular) == pair)
      else return Text("On the shelves")
    "With {cast.script_of(owner).short_name}"
  })

  tab.click("Stock")
  expect tab.texts(css(".ledger tbody tr > :nth-child(1)"))
    == Pair.all.map(pair => Text(pair.label))
  expect tab.texts(css(".ledger tbody tr > :nth-child(4)")) == places
}

// The scales of each hour that's been asked about say what the pair that's down will really do.
fn expect_verdicts(tab: BrowserTab, worn: [Pair], caller: Regular, pair: Pair, hours_asked: Int) {
  (now, next) = (model_week(caller, worn), model_week(caller, worn + [pair]))
  verdicts = tab.texts(css(".hours .verdict:not(.hint)"))
  expect verdicts.size == hours_asked
  for hour, verdict in verdicts {
    expect verdict.ends_with(" {next[hour].name}.")
    expect verdict.starts_with("These would tip it") == (next[hour] != now[hour])
  }
}

fn word_for(pair: Pair, motion: Motion) -> Str {
  if motion == pair.best { return "a joy" }
  if motion == pair.good { return "easy" }
  if motion == pair.poor { return "sore" }
  if motion == pair.worst { "painful" } else { "fine" }
}

// The line at the head of the scales has each hour's errand and its word, in red if that hurts.
fn expect_comfort(tab: BrowserTab, notes: Notes, caller: Regular, pair: Pair) {
  week = notes.foretold(caller, pair)
  opening = if pair == notes.wearing(caller) { "In the old pair" } else { "In these" }
  verdicts = week.map(errand => {
    hedge = if errand.is_guess { "if still " } else { "" }
    "{hedge}{errand.motion.name}: {word_for(pair, errand.motion)}"
  })

  expect tab.texts(css(".comfort")) == ["{opening}, {verdicts.join(" · ")}"]
  expect tab.texts(css(".comfort .pains"))
    == verdicts.filter(verdict => verdict.ends_with("sore") or verdict.ends_with("painful"))
}

fn expect_company(tab: BrowserTab, notes: Notes, caller: Regular) {
  for i, hour in cast.script_of(caller).hours {
    named = notes.company(caller, hour.told.motion) + notes.company(caller, hour.untold.motion)
    expect tab.texts(css(".hours li:nth-child({i + 1}) .company"))
      == named.map(other => "{cast.script_of(other).short_name} wants this too")
  }
}

// Opens a regular's letter from the ledger. `as_it_came` is their life on that day.
fn expect_letter(tab: BrowserTab, notes: Notes, as_it_came: Life) {
  writer = as_it_came.owner
  tab.click(css("{entry_of(writer)} .envelope"))
  expect tab.texts(css(".sheet .line")) == model_report(:written, writer, notes.worn[Int(writer)])
  expect tab.texts(css(".postscript")).map(line => Text(line.cut(' ').1 else ""))
    == notes.postscripts(writer)
  expect_soles(tab, ".enclosure", as_it_came, weeks: if writer == :ivo { 13 } else { 26 })
  tab.click("Fold it up")
}

test "the soles, the wall, the scales and the ledger keep in step with a whole story" {
  set_time_limit(120s)
  var luck = random.new(each(1, 2, 3))
  var notes = model.first_notes(), game = cast.new_game(), answers = List.filled(6, List<Text>())
  var writers = List<Life>()
  tab = open_tab("/")
  for calls_over, caller in model.callers {
    if tab.is_visible("Open the shop") { tab.click("Open the shop") }
    game.play(:welcome)
    worn = copy notes.worn[Int(caller)]
    expect tab.texts(css("#speaker")) == [cast.script_of(caller).name]
    expect tab.texts(css(".ticket strong")) == [notes.wearing(caller).label]
    expect tab.texts(css(".news p"))
      == if worn.size == 1 { [] } else { model_report(:spoken, caller, worn) }

    // The first call asks about the first hour, and so on.
    call = worn.size
    question = model_week(caller, worn)[call - 1]
    tab.click("Turn them over")
    expect_soles(tab, ".upturned", game.shop.life(caller))
    tab.click("Look for {question.name}")
    tab.click(css(".note button"))
    answer = model_answer(caller, worn, question)
    expect tab.texts(css(".speech")) == [answer]
    answers[Int(caller)].push(answer)
    notes.asked[Int(caller)].push(question)

    expect tab.texts(css(".place strong")) == notes.shelves.map(shelved => Text(shelved.label))
    expect_comfort(tab, notes, caller, notes.wearing(caller))
    place = luck.below(15)
    pair = notes.shelves[place]
    tab.click(css("#place-{place}"))
    expect_comfort(tab, notes, caller, pair)
    expect_verdicts(tab, worn, caller, pair, call)
    expect_company(tab, notes, caller)

    tab.click("Fit them")
    game.play(:turn_over)
    game.play(:ask(question))
    game.play(:fit(pair))
    notes.fit(caller, pair)
    expect tab.texts(css(".ticket strong")) == [pair.label]

    tab.click("Ledger")
    tab.click("Regulars")
    entry = entry_of(caller)
    expect tab.texts(css("{entry} small")) == ["Now in: {pair.label}"]
    for i, visit in game.visits_by(caller) {
      expect_soles(tab, "{entry} figure:nth-child({i + 1})", visit.life)
    }

    // Every answer so far stands as it was given, whatever has been fitted since.
    expect tab.texts(css(".entry dd")) == answers.flat_map(given => given)

    expect tab.count(css(".envelope")) == writers.size
    for life in writers { expect_letter(tab, notes, life) }

    expect_stock_book(tab, notes)
    tab.click("Close")
    if game.next_caller() is none {
      game.play(:lock_up)
      tab.click("Let the season turn")
      writers.append(
        game.shop.lives.filter(life => model.calls_before_letter[Int(life.owner)] == calls_over + 1)
      )
    } else {
      tab.click("Next customer")
    }
  }

  for regular in Regular.all {
    epilogue = epilogue_of(regular)
    expect tab.texts(css("{epilogue} figcaption strong"))
      == notes.worn[Int(regular)].map(pair => Text(pair.label))
    for i, visit in game.visits_by(regular) {
      expect_soles(tab, "{epilogue} figure:nth-child({i + 1})", visit.life)
    }
  }

  tab.click("Ledger")
  expect writers.size == 6
  for life in writers { expect_letter(tab, notes, life) }
}
