// The cobbler's card: how the soles square with the week as it's told, and what there is to ask.
import ../art/marks { marks_on }
import ../rules/motion { Motion }
import ../rules/visit { Visit }
import ./cast { part_of }
import ./telling { week_as_told }

pub fn mark_count(visit: Visit, motion: Motion) -> Int {
  claim result == marks_on(visit.life).count(mark => mark.outing.motion == motion)

  visit.life.wear().count(outing => outing.motion == motion)
}

pub type Finding = borne_out | unmentioned | not_there | nothing

table finding_for(is_told: Bool, is_marked: Bool) -> Finding {
  true  | true  => :borne_out
  false | true  => :unmentioned
  true  | false => :not_there
  false | false => :nothing
}

pub fn finding(visit: Visit, motion: Motion) -> Finding {
  // The card finds marks just when the soles have some, and talk just when the customer said so.
  claim (result is :borne_out | :unmentioned)
    == any mark in marks_on(visit.life) { mark.outing.motion == motion }
  claim (result is :borne_out | :not_there)
    == any errand in week_as_told(visit) { errand.motion == motion }

  is_told = week_as_told(visit).any(errand => errand.motion == motion)
  finding_for(is_told, mark_count(visit, motion) > 0)
}

pub fn describe_finding(visit: Visit, motion: Motion) -> Text {
  they = part_of(visit).pronouns.they
  marks = mark_count(visit, motion).with_noun(motion.mark, motion.marks)
  match finding(visit, motion) {
    :borne_out => "{marks}, just as {they} said."
    :unmentioned => "{marks}, and {they} never mentioned {motion.name}."
    :not_there => "Not one {motion.mark}, whatever {they} says about {motion.name}."
    :nothing => "No {motion.marks}, and no talk of {motion.name}."
  }
}

// The finding, for someone who is looking at the soles from the `earlier` call.
pub fn compare_finding(earlier: Visit, visit: Visit, motion: Motion) -> Text {
  count = mark_count(earlier, motion)
  marks = if count == 0 { "no {motion.marks}" } else { count.with_noun(motion.mark, motion.marks) }
  "Last time: {marks}. Today: {describe_finding(visit, motion)}"
}

table about_marks(motion: Motion) -> Str {
  :kneeling => "What brings you to your knees?"
  :stairs   => "Who’s at the top of all those stairs?"
  :dancing  => "Where have you been dancing?"
  :cycling  => "Where do you go on that bicycle?"
  :waiting  => "Whose gate do you wait at?"
  :wading   => "What takes you into the water?"
  :walking  => "Where do all these miles go?"
}

table about_no_marks(motion: Motion) -> Str {
  :kneeling => "When did you last kneel?"
  :stairs   => "When did you last climb those stairs?"
  :dancing  => "When did you last dance?"
  :cycling  => "When did you last ride that bicycle?"
  :waiting  => "When were you last at that gate?"
  :wading   => "When did you last get your feet wet?"
  :walking  => "When did you last take that walk?"
}

// The question that the card offers, which has to come from something that was said or seen.
pub fn question(visit: Visit, motion: Motion) -> Text? {
  if not visit.would_answer(motion) or finding(visit, motion) == :nothing { return none }
  wording(visit, motion)
}

// The words for any question that the rules take. A save may have one that the card wouldn't offer.
pub fn wording(visit: Visit, motion: Motion) -> Text {
  hour = part_of(visit).hour_of(motion) else panic("the rules allow no question about that")
  match finding(visit, motion) {
    :borne_out | :nothing => "Do you really, on {hour.when}?"
    :unmentioned => Text(about_marks(motion))
    :not_there => Text(about_no_marks(motion))
  }
}
