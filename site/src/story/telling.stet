// What a customer says across the counter: their week, their news, an answer and a parting.
import ../art/marks { marks_on }
import ../rules/game { Game }
import ../rules/life { Life }
import ../rules/motion { Motion }
import ../rules/visit { Visit }
import ./cast { part_of }
import ./report { is_true_report, report }
import ./script { Errand, Hour }

// People stick to their story about an hour, until the call after they've been asked about it.
pub fn week_as_told(visit: Visit) -> List<Errand> {
  visit.life.habits.map(habit => if habit.is_confided_by(visit.asked_before) {
    part_of(visit).errand(habit.doing.motion)
  } else {
    part_of(visit).hour_behind(habit).told
  })
}

// Whether they've just owned up that this part of their week wasn't true.
pub fn is_retracted(visit: Visit, errand: Errand) -> Bool {
  visit.life.habits.any(habit => {
    habit.missing.motion == errand.motion and habit.is_confided_by(visit.asked_so_far())
  })
}

// What has changed since the `earlier` call, and then how the shoes have felt.
pub fn news(earlier: Visit, visit: Visit) -> List<Text> {
  claim is_true_report(result, :spoken, earlier.life, visit.life)

  report(:spoken, earlier.life, visit.life)
}

pub fn parting(visit: Visit) -> Text {
  part = part_of(visit)
  is_first_resoling = visit.call == :first and visit.fitted == visit.life.pair
  if is_first_resoling { part.first_parting_if_resoled } else { part.partings[Int(visit.call)] }
}

// The errand that an hour began with, and then its other one.
spec fn in_turn(hour: Hour) -> (Errand, Errand) {
  began_true = hour.told.longing >= hour.untold.longing
  if began_true { (hour.told, hour.untold) } else { (hour.untold, hour.told) }
}

// What each of an hour's three answers says of its speaker's life.
spec fn is_true_answer(words: Str, hour: Hour, life: Life) -> Bool {
  (first, other) = in_turn(hour)
  is_as_it_began = life.is_doing(first.motion)
  has_strayed = any outing in life.diary { outing.motion == other.motion }
  (words == first.answer and is_as_it_began and not has_strayed)
    or (words == hour.answer_after_a_spell and is_as_it_began and has_strayed)
    or (words == other.answer and not is_as_it_began)
}

// The answer is always the truth about the hour that was asked after, as of this visit.
pub fn answer(visit: Visit, motion: Motion) -> Text {
  claim part_of(visit).hour_of(motion) is some(hour) and is_true_answer(result, hour, visit.life)

  hour = part_of(visit).hour_of(motion) else panic("the rules allow no question about that")
  (first, other) = if hour.began_as_a_fib() {
    (hour.untold, hour.told)
  } else {
    (hour.told, hour.untold)
  }

  if not visit.life.is_doing(first.motion) { return other.answer }
  has_strayed = visit.life.diary.any(outing => outing.motion == other.motion)
  if has_strayed { hour.answer_after_a_spell } else { first.answer }
}

// Nobody answers as though an hour had never changed, if one of their rubbings shows that it did.
pub proof fn an_answer_fits_the_rubbings(game: Game, visit: Visit, motion: Motion, hour: Hour) {
  require game.stage == :choosing and identical(visit, game.visits[game.visits.size - 1])
  require part_of(visit).hour_of(motion) == hour

  first = in_turn(hour).0
  other = in_turn(hour).1
  claim if answer(visit, motion) == first.answer {
    every past in game.visits_by(visit.life.owner) {
      every mark in marks_on(past.life) { mark.outing.motion != other.motion }
    }
  }

  prove if answer(visit, motion) == first.answer {
    every outing in visit.life.diary { outing.motion != other.motion }
  }

  prove every past in game.visits_by(visit.life.owner) {
    every mark in marks_on(past.life) { visit.life.diary.has(mark.outing) }
  }
}

// Game never alters the life that a visit began with, or its question. So the ledger's answers
// stay.
pub proof fn an_answer_never_changes(then: Visit, now: Visit, motion: Motion) {
  require identical(now.life, then.life)
  claim answer(now, motion) == answer(then, motion)
}
