// Whole stories with generated fittings, checked against a plain model of the town.
import ../rules/game { Game }
import ../rules/life { Regular }
import ../rules/motion { Motion }
import ../rules/pair { Pair }
import ./cast
import ./script { Errand }
import ./telling

fn worth(errand: Errand, pair: Pair) -> Int {
  ticket = [(pair.best, 2), (pair.good, 1), (pair.poor, -1), (pair.worst, -2)]
  errand.longing + ticket.sum(((motion, ease)) => if motion == errand.motion { ease } else { 0 })
}

// What someone does in each hour, after wearing these pairs in turn.
fn model_week(regular: Regular, pairs: [Pair]) -> List<Motion> {
  cast.script_of(regular).hours.map(hour => {
    var is_as_told = hour.told.longing > hour.untold.longing
    for pair in pairs {
      if worth(hour.told, pair) > worth(hour.untold, pair) { is_as_told = true }
      if worth(hour.told, pair) < worth(hour.untold, pair) { is_as_told = false }
    }

    if is_as_told { hour.told.motion } else { hour.untold.motion }
  })
}

// Serves the next caller, and checks what's on their soles.
fn serve(edit town: Game, choice: u8) {
  town.play(:welcome)
  town.play(:turn_over)
  visit = copy town.visits[town.visits.size - 1]
  week = model_week(visit.life.owner, town.visits_by(visit.life.owner).map(past => past.life.pair))
  for motion in Motion.all {
    count = telling.mark_count(visit, motion)
    expect if week.has(motion) { 18 <= count <= 26 } else { count == 0 }
  }

  // There's always something left to ask, and its answer is about what they really do.
  questions = Motion.all.filter(motion => telling.question(visit, motion) is not none)
  question = questions[choice % questions.size]
  answer = telling.answer(visit, question)
  expect week.any(motion => telling.part_of(visit).errand(motion).answer == answer)
  town.play(:ask(question))

  on_offer = [visit.life.pair] + if visit.call == :last { [] } else { town.shop.shelves }
  town.play(:fit(on_offer[choice % on_offer.size]))
}

test "whatever is asked and fitted, the soles show the week that the model predicts" (
  choices: [u8; 18],
) {
  set_time_limit(120s)
  var town = cast.new_game()
  for choice in choices {
    serve(edit town, choice)
    if town.next_caller() is none { town.play(:lock_up) }
  }

  expect town.stage == :ended and town.shop.shelves.size == 15
}
