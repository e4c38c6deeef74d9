// What a customer says across the counter, and how it squares with their soles.
import ../art/marks { marks_on }
import ../rules/calendar
import ../rules/game { Game }
import ../rules/habit { Habit }
import ../rules/life { Life, Outing }
import ../rules/motion { Motion }
import ../rules/visit { Visit }
import ./cast
import ./report { is_true_report, report }
import ./script { Errand, Hour, Script }

pub fn part_of(visit: Visit) -> read Script { cast.script_of(visit.life.owner) }

// People stick to their story about an hour, until the call after they've been asked about it.
pub fn week_as_told(visit: Visit) -> List<Errand> {
  visit.life.habits.map(habit => if habit.is_confided_by(visit.asked_before) {
    part_of(visit).errand(habit.doing.motion)
  } else {
    part_of(visit).hour_behind(habit).told
  })
}

// Whether they've just owned up that this part of their week wasn't true.
pub fn is_retracted(visit: Visit, errand: Errand) -> Bool {
  visit.life.habits.any(habit => {
    habit.missing.motion == errand.motion and habit.is_confided_by(visit.asked_so_far())
  })
}

// What has changed since the `earlier` call, and then how the shoes have felt.
pub fn news(earlier: Visit, visit: Visit) -> List<Text> {
  claim is_true_report(result, :spoken, earlier.life, visit.life)

  report(:spoken, earlier.life, visit.life)
}

pub fn parting(visit: Visit) -> Text {
  part = part_of(visit)
  is_first_resoling = visit.call == :first and visit.fitted == visit.life.pair
  if is_first_resoling { part.first_parting_if_resoled } else { part.partings[Int(visit.call)] }
}

pub fn mark_count(visit: Visit, motion: Motion) -> Int {
  claim result == marks_on(visit.life).count(mark => mark.outing.motion == motion)

  visit.life.wear().count(outing => outing.motion == motion)
}

pub type Finding = borne_out | unmentioned | not_there | nothing

table finding_for(is_told: Bool, is_marked: Bool) -> Finding {
  true  | true  => :borne_out
  false | true  => :unmentioned
  true  | false => :not_there
  false | false => :nothing
}

pub fn finding(visit: Visit, motion: Motion) -> Finding {
  // The card finds marks just when the soles have some, and talk just when the customer said so.
  claim (result is :borne_out | :unmentioned)
    == any mark in marks_on(visit.life) { mark.outing.motion == motion }
  claim (result is :borne_out | :not_there)
    == any errand in week_as_told(visit) { errand.motion == motion }

  is_told = week_as_told(visit).any(errand => errand.motion == motion)
  finding_for(is_told, mark_count(visit, motion) > 0)
}

pub fn describe_finding(visit: Visit, motion: Motion) -> Text {
  they = part_of(visit).pronouns.they
  marks = mark_count(visit, motion).with_noun(motion.mark, motion.marks)
  match finding(visit, motion) {
    :borne_out => "{marks}, just as {they} said."
    :unmentioned => "{marks}, and {they} never mentioned {motion.name}."
    :not_there => "Not one {motion.mark}, whatever {they} says about {motion.name}."
    :nothing => "No {motion.marks}, and no talk of {motion.name}."
  }
}

// The finding, for someone who is looking at the soles from the `earlier` call.
pub fn compare_finding(earlier: Visit, visit: Visit, motion: Motion) -> Text {
  count = mark_count(earlier, motion)
  marks = if count == 0 { "no {motion.marks}" } else { count.with_noun(motion.mark, motion.marks) }
  "Last time: {marks}. Today: {describe_finding(visit, motion)}"
}

// Whether they've spoken of this errand, in telling their week or in an answer.
fn is_known(visit: Visit, motion: Motion) -> Bool {
  hour = part_of(visit).hour_of(motion) else return false
  hour.told.motion == motion or hour.first_habit().is_confided_by(visit.asked_so_far())
}

// A mark shows when it was made, and how. Only its owner can say where.
pub fn describe_outing(visit: Visit, outing: Outing) -> Text {
  when = calendar.describe_week(outing.week)
  if is_known(visit, outing.motion) {
    "{part_of(visit).errand(outing.motion).label}, in {when}."
  } else {
    "{outing.motion.label} somewhere, in {when}."
  }
}

table about_marks(motion: Motion) -> Str {
  :kneeling => "What brings you to your knees?"
  :stairs   => "Who’s at the top of all those stairs?"
  :dancing  => "Where have you been dancing?"
  :cycling  => "Where do you go on that bicycle?"
  :waiting  => "Whose gate do you wait at?"
  :wading   => "What takes you into the water?"
  :walking  => "Where do all these miles go?"
}

table about_no_marks(motion: Motion) -> Str {
  :kneeling => "When did you last kneel?"
  :stairs   => "When did you last climb those stairs?"
  :dancing  => "When did you last dance?"
  :cycling  => "When did you last ride that bicycle?"
  :waiting  => "When were you last at that gate?"
  :wading   => "When did you last get your feet wet?"
  :walking  => "When did you last take that walk?"
}

// The question that the card offers, which has to come from something that was said or seen.
pub fn question(visit: Visit, motion: Motion) -> Text? {
  if not visit.would_answer(motion) or finding(visit, motion) == :nothing { return none }
  wording(visit, motion)
}

// The words for any question that the rules take. A save may have one that the card wouldn't offer.
pub fn wording(visit: Visit, motion: Motion) -> Text {
  hour = part_of(visit).hour_of(motion) else panic("the rules allow no question about that")
  match finding(visit, motion) {
    :borne_out | :nothing => "Do you really, on {hour.when}?"
    :unmentioned => Text(about_marks(motion))
    :not_there => Text(about_no_marks(motion))
  }
}

// The errand that an hour began with, and then its other one.
spec fn in_turn(hour: Hour) -> (Errand, Errand) {
  began_true = hour.told.longing >= hour.untold.longing
  if began_true { (hour.told, hour.untold) } else { (hour.untold, hour.told) }
}

// What each of an hour's three answers says of its speaker's life.
spec fn is_true_answer(words: Str, hour: Hour, life: Life) -> Bool {
  (first, other) = in_turn(hour)
  is_as_it_began = life.is_doing(first.motion)
  has_strayed = any outing in life.diary { outing.motion == other.motion }
  (words == first.answer and is_as_it_began and not has_strayed)
    or (words == hour.answer_after_a_spell and is_as_it_began and has_strayed)
    or (words == other.answer and not is_as_it_began)
}

// The answer is always the truth about the hour that was asked after, as of this visit.
pub fn answer(visit: Visit, motion: Motion) -> Text {
  claim part_of(visit).hour_of(motion) is some(hour) and is_true_answer(result, hour, visit.life)

  hour = part_of(visit).hour_of(motion) else panic("the rules allow no question about that")
  (first, other) = if hour.began_as_a_fib() {
    (hour.untold, hour.told)
  } else {
    (hour.told, hour.untold)
  }

  if not visit.life.is_doing(first.motion) { return other.answer }
  has_strayed = visit.life.diary.any(outing => outing.motion == other.motion)
  if has_strayed { hour.answer_after_a_spell } else { first.answer }
}

// Nobody answers as though an hour had never changed, if one of their rubbings shows that it did.
pub proof fn an_answer_fits_the_rubbings(game: Game, visit: Visit, motion: Motion, hour: Hour) {
  require game.stage == :choosing and identical(visit, game.visits[game.visits.size - 1])
  require part_of(visit).hour_of(motion) == hour

  first = in_turn(hour).0
  other = in_turn(hour).1
  claim if answer(visit, motion) == first.answer {
    every past in game.visits_by(visit.life.owner) {
      every mark in marks_on(past.life) { mark.outing.motion != other.motion }
    }
  }

  prove if answer(visit, motion) == first.answer {
    every outing in visit.life.diary { outing.motion != other.motion }
  }

  prove every past in game.visits_by(visit.life.owner) {
    every mark in marks_on(past.life) { visit.life.diary.has(mark.outing) }
  }
}

// Game never alters the life that a visit began with, or its question. So the ledger's answers
// stay.
pub proof fn an_answer_never_changes(then: Visit, now: Visit, motion: Motion) {
  require identical(now.life, then.life)
  claim answer(now, motion) == answer(then, motion)
}
