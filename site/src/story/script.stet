// The shape of a regular's part in the story. The rules see only the motions and the longings.
import ../rules/habit { Habit, Longing, Want }
import ../rules/motion { Motion }
import ../rules/pair { Pair }

pub data Errand {
  motion: Motion,
  longing: Longing,
  label: Text,
  // How they put it when they describe their week.
  says: Text,
  // Their answer to a question about this hour, while this is how they spend it, unless they've
  // left it and come back.
  answer: Text,
  // What they report after taking it up. If it isn't what they tell people, they only hint.
  news: Text,
  // What their letter says, plainly, if the last fitting tipped the hour to this. It has to be true
  // whether this is new to them or taken up again.
  written: Text,
  // The last that we hear of the hour, if it's still spent this way.
  ending: Text,
}

pub data Hour {
  when: Text,
  // What they say that they do, whether or not they do it.
  told: Errand,
  untold: Errand,
  // Their answer once the hour is spent as it began, after a spell of its other errand. It owns to
  // that spell, and says what they do now.
  answer_after_a_spell: Text,
}
  where answer_after_a_spell.char_count() <= 160
    and answer_after_a_spell != told.answer
    and answer_after_a_spell != untold.answer
    and told.answer != untold.answer

pub fn Hour.began_as_a_fib(self) -> Bool { @untold.longing > @told.longing }

pub fn Hour.first_habit(self) -> Habit {
  // The two wants are the hour's own two errands, and it begins with the one that's wanted more.
  spec as_told = Habit {
    doing: Want { motion: @told.motion, longing: @told.longing },
    missing: Want { motion: @untold.motion, longing: @untold.longing },
  }

  claim result == as_told or result == Habit { doing: as_told.missing, missing: as_told.doing }
  claim result.doing.longing >= result.missing.longing

  told = Want { motion: @told.motion, longing: @told.longing }
  untold = Want { motion: @untold.motion, longing: @untold.longing }
  (doing, missing) = if @began_as_a_fib() { (untold, told) } else { (told, untold) }
  Habit { doing, missing }
}

pub table Pronouns | they: Str | them: Str {
  she              | "she"     | "her"
  he               | "he"      | "him"
}

// The parts of a report that aren't about one errand. Each has to suit a resoled pair as well.
pub data Remarks { when_unchanged: Text, when_comfortable: Text, when_sore: Text }

// What goes around the report in a letter.
pub data Stationery { letterhead: Text, greeting: Text, sign_off: Text, signature: Text }

pub data Script {
  name: Text,
  short_name: Text,
  about: Text,
  pronouns: Pronouns,
  first_pair: Pair,
  // There's one greeting and one parting for each call.
  greetings: List<Text>,
  partings: List<Text>,
  // The first of those greets a new pair, so this takes its place if they keep the old one.
  first_parting_if_resoled: Text,
  // These are said across the counter, as the news at a second or last call.
  spoken: Remarks,
  // These are in the letter that follows the last call.
  written: Remarks,
  stationery: Stationery,
  // No motion comes twice in these, so a motion picks out an errand.
  hours: List<Hour>,
}

// The hour that has this errand, on either side.
pub fn Script.hour_of(self, motion: Motion) -> read Hour? {
  @hours.first_where(hour => hour.told.motion == motion or hour.untold.motion == motion)
}

// The hour that one of this regular's habits was made from.
pub fn Script.hour_behind(self, habit: Habit) -> read Hour {
  @hour_of(habit.doing.motion) else panic("every habit comes from an hour")
}

pub fn Script.errand(self, motion: Motion) -> Errand {
  claim result.motion == motion
  claim any hour in @hours { result == hour.told or result == hour.untold }

  hour = @hour_of(motion) else panic("none of this regular's hours has that motion")
  if hour.told.motion == motion { hour.told } else { hour.untold }
}
