// A habit is one hour of someone's week, with two things that they want to spend it on.
import ./motion { Motion }
import ./pair { Pair }

pub type Longing = Int where 3 <= it <= 5

pub data Want { motion: Motion, longing: Longing }

// How hard a want pulls at someone who is wearing this pair.
pub fn Want.pull(self, pair: Pair) -> Int { @longing + pair.ease(@motion) }

pub data Habit { doing: Want, missing: Want }

pub fn Habit.involves(self, motion: Motion) -> Bool {
  @doing.motion == motion or @missing.motion == motion
}

// A question about either errand confides the whole hour. The caller says which questions count.
pub fn Habit.is_confided_by(self, questions: [Motion]) -> Bool {
  questions.any(motion => @involves(motion))
}

// Whether no two hours have a motion in common, so that a mark belongs to just one of them.
pub fn are_apart(habits: [Habit]) -> Bool {
  every later in 0..habits.size {
    every earlier in 0..later {
      not habits[earlier].involves(habits[later].doing.motion)
        and not habits[earlier].involves(habits[later].missing.motion)
    }
  }
}

// A level balance is settled too, since people keep to what they know.
pub fn Habit.is_settled(self, pair: Pair) -> Bool { @doing.pull(pair) >= @missing.pull(pair) }

// What becomes of the habit once its owner wears this pair.
pub fn Habit.in_shoes(self, pair: Pair) -> Habit {
  spec shoes_favor = pair.ease(@missing.motion) - pair.ease(@doing.motion)
  spec is_tipped = shoes_favor > @doing.longing - @missing.longing
  claim result == if is_tipped { Habit { doing: @missing, missing: @doing } } else { self }
  claim result.is_settled(pair)

  if @is_settled(pair) { self } else { Habit { doing: @missing, missing: @doing } }
}

// Whether a habit either stayed as it was, or gave way to the other thing that was already wanted
// because the new pair favors that more than the old pair did.
pub spec fn is_fair_change(was: Habit, old_pair: Pair, now: Habit, new_pair: Pair) -> Bool {
  taken_up_gain = new_pair.ease(now.doing.motion) - old_pair.ease(now.doing.motion)
  given_up_gain = new_pair.ease(was.doing.motion) - old_pair.ease(was.doing.motion)
  is_swapped = now.doing == was.missing and now.missing == was.doing
  is_outweighed = now.doing.pull(new_pair) > was.doing.pull(new_pair)
  now == was or (is_swapped and is_outweighed and taken_up_gain > given_up_gain)
}
