// Whole stories with generated fittings, checked against a plain model of the town.
import ../rules/game { Game }
import ../rules/life { Regular }
import ../rules/motion { Motion }
import ../rules/pair { Pair }
import ../rules/visit { Foretold }
import ./card
import ./cast
import ./company { company_for }
import ./meetings
import ./report { Voice }
import ./script { Errand }
import ./telling
import ./writing

// What a shopkeeper would jot down. It's kept from the choices alone, and never read from a game.
pub data Notes {
  shelves: List<Pair>,
  // For each regular, the pairs that they've worn in turn, and what they've been asked about.
  worn: List<List<Pair>>,
  asked: List<List<Motion>>,
}

pub fn first_notes() -> Notes {
  firsts = Regular.all.map(regular => cast.script_of(regular).first_pair)
  Notes {
    shelves: Pair.all.filter(pair => not firsts.has(pair)),
    worn: firsts.map(pair => List.filled(1, pair)),
    asked: List.filled(6, List<Motion>()),
  }
}

pub fn Notes.wearing(self, regular: Regular) -> Pair {
  @worn[Int(regular)].last() else panic("nobody is barefoot")
}

pub fn Notes.fit(edit self, regular: Regular, pair: Pair) {
  handed_in = @wearing(regular)
  @shelves = @shelves.map(shelved => if shelved == pair { handed_in } else { shelved })
  @worn[Int(regular)].push(pair)
}

// The eighteen calls, in order.
pub const callers: List<Regular> = [
  :edith, :bram, :thorne, :wren, :edith, :bram, :noor, :thorne, :wren, :ivo, :edith, :bram, :noor,
  :thorne, :wren, :ivo, :noor, :ivo,
]

fn worth(errand: Errand, pair: Pair) -> Int {
  ticket = [(pair.best, 2), (pair.good, 1), (pair.poor, -1), (pair.worst, -2)]
  errand.longing + ticket.sum(((motion, ease)) => if motion == errand.motion { ease } else { 0 })
}

// What someone does in each hour, after wearing these pairs in turn.
pub fn model_week(regular: Regular, pairs: [Pair]) -> List<Motion> {
  cast.script_of(regular).hours.map(hour => {
    var is_as_told = hour.told.longing > hour.untold.longing
    for pair in pairs {
      if worth(hour.told, pair) > worth(hour.untold, pair) { is_as_told = true }
      if worth(hour.told, pair) < worth(hour.untold, pair) { is_as_told = false }
    }

    if is_as_told { hour.told.motion } else { hour.untold.motion }
  })
}

// What someone answers about the hour that has this motion, after wearing these pairs in turn.
pub fn model_answer(regular: Regular, pairs: [Pair], motion: Motion) -> Text {
  hours = cast.script_of(regular).hours
  at = hours.find_where(hour => [hour.told.motion, hour.untold.motion].has(motion))
    else panic("a question is about an hour")
  spells = List.filled_by(pairs.size, i => model_week(regular, pairs[..i + 1])[at])
  now = spells[spells.size - 1]
  if now == spells[0] and spells.any(spell => spell != now) {
    return hours[at].answer_after_a_spell
  }

  if now == hours[at].told.motion { hours[at].told.answer } else { hours[at].untold.answer }
}

// Whether a pair's ticket lists this motion as painful.
pub fn hurts(pair: Pair, motion: Motion) -> Bool { motion == pair.poor or motion == pair.worst }

// What someone says as their news, or writes in their letter, about the last of these pairs.
pub fn model_report(voice: Voice, regular: Regular, pairs: [Pair]) -> List<Text> {
  part = cast.script_of(regular)
  remarks = if voice == :written { part.written } else { part.spoken }
  (was, now) = (model_week(regular, pairs[..pairs.size - 1]), model_week(regular, pairs))
  var lines = List<Text>()
  for i, hour in part.hours {
    if now[i] == was[i] { continue }
    errand = if now[i] == hour.told.motion { hour.told } else { hour.untold }
    lines.push(if voice == :written { errand.written } else { errand.news })
  }

  if now == was { lines.push(remarks.when_unchanged) }
  is_sore = now.any(motion => hurts(pairs[pairs.size - 1], motion))
  lines + [if is_sore { remarks.when_sore } else { remarks.when_comfortable }]
}

// The seven meetings, in the closing screen's order.
const couples: List<(Regular, Regular, Motion)> = [
  (:edith, :bram, :dancing), (:edith, :noor, :walking), (:bram, :noor, :kneeling),
  (:thorne, :wren, :cycling), (:wren, :ivo, :wading), (:thorne, :ivo, :stairs),
  (:thorne, :ivo, :dancing),
]

// Whom a regular could meet, and at what.
fn partners_of(regular: Regular) -> List<(Regular, Motion)> {
  couples
    .filter(((one, other, _)) => regular == one or regular == other)
    .map(((one, other, motion)) => (if regular == one { other } else { one }, motion))
}

fn Notes.has_asked(self, regular: Regular, motion: Motion) -> Bool {
  part = cast.script_of(regular)
  @asked[Int(regular)].any(asked => part.hour_of(asked)?.when == part.hour_of(motion)?.when)
}

// Who is named beside this errand on a regular's scales.
pub fn Notes.company(self, regular: Regular, motion: Motion) -> List<Regular> {
  partners_of(regular)
    .filter(((other, at)) => at == motion and @has_asked(regular, at) and @has_asked(other, at))
    .map(((other, _)) => other)
}

// The errands that the line on the scales names, with this pair down, and which say "if still".
pub fn Notes.foretold(self, regular: Regular, pair: Pair) -> List<Foretold> {
  worn = @worn[Int(regular)]
  (today, then) = (model_week(regular, worn), model_week(regular, worn + [pair]))
  List.filled_by(3, i => {
    if @has_asked(regular, today[i]) { return Foretold { motion: then[i], is_guess: false } }
    Foretold { motion: today[i], is_guess: @shelves.has(pair) }
  })
}

// How many calls are over when each regular's letter comes.
pub const calls_before_letter: List<Int> = [16, 16, 17, 17, 18, 18]

// A regular's postscripts, from the pairs that everyone had been fitted with by then.
pub fn Notes.postscripts(self, writer: Regular) -> List<Text> {
  calls = callers[..calls_before_letter[Int(writer)]]
  var added = List<Text>()
  for i, (one, other, motion) in couples {
    both_go = [one, other].all(regular => {
      fittings = calls.count(caller => caller == regular)
      model_week(regular, @worn[Int(regular)][..fittings + 1]).has(motion)
    })

    if both_go and writer == one { added.push(meetings.all[i].postscripts.0) }
    if both_go and writer == other { added.push(meetings.all[i].postscripts.1) }
  }

  added
}

// Serves the next caller, and checks what's on their soles and what they say.
fn serve(edit town: Game, edit notes: Notes, caller: Regular, choice: u8) {
  town.play(:welcome)
  town.play(:turn_over)
  visit = copy town.visits[town.visits.size - 1]
  expect visit.life.owner == caller and visit.life.pair == notes.wearing(caller)
  week = model_week(caller, notes.worn[Int(caller)])
  for motion in Motion.all {
    count = card.mark_count(visit, motion)
    expect if week.has(motion) { 18 <= count <= 26 } else { count == 0 }
  }

  // They keep to their story about an hour until they're asked, and then they tell the truth.
  hours = cast.script_of(caller).hours
  asked = copy notes.asked[Int(caller)]
  questions = Motion.all.filter(motion => card.question(visit, motion) is not none)
  var on_the_card = List<Motion>()
  for i, hour in hours {
    is_confided = asked.has(hour.told.motion) or asked.has(hour.untold.motion)
    told = telling.week_as_told(visit)[i].motion
    expect told == if is_confided { week[i] } else { hour.told.motion }
    if not is_confided { on_the_card.extend([told, week[i]]) }
  }

  // There's always something left to ask, and its answer is how that hour has really been spent.
  expect questions == Motion.all.filter(motion => on_the_card.has(motion))
  question = questions[choice % questions.size]
  expect telling.answer(visit, question) == model_answer(caller, notes.worn[Int(caller)], question)
  town.play(:ask(question))
  notes.asked[Int(caller)].push(question)
  for motion in Motion.all {
    expect company_for(town, caller, motion) == notes.company(caller, motion)
  }

  on_offer = [notes.wearing(caller)] + notes.shelves
  answered = copy town.visits[town.visits.size - 1]
  for down in on_offer {
    expect answered.week_foretold(down) == notes.foretold(caller, down)
  }

  pair = on_offer[choice % on_offer.size]
  town.play(:fit(pair))
  notes.fit(caller, pair)
  expect town.shop.shelves == notes.shelves
  expect town.shop.lives.all(life => life.pair == notes.wearing(life.owner))
}

test "whatever is asked and fitted, the soles show the week that the model predicts" (
  choices: [u8; 18],
) {
  set_time_limit(120s)
  var town = cast.new_game(), notes = first_notes()
  for call, choice in choices {
    serve(edit town, edit notes, callers[call], choice)
    if town.next_caller() is none { town.play(:lock_up) }
  }

  expect town.stage == :ended and town.shop.shelves.size == 15
  expect town.letters.map(writing.lines)
    == Regular.all.map(regular => model_report(:written, regular, notes.worn[Int(regular)]))
  expect town.letters.map(writing.postscripts)
    == Regular.all.map(writer => notes.postscripts(writer))
}
