// One regular's hidden routine: their habits, what's on their feet, and everywhere they've been.
import ./habit { Habit, is_fair_change }
import ./motion { Motion }
import ./pair { Pair }

pub type Regular = edith | bram | thorne | wren | noor | ivo

pub data Outing { owner: Regular, week: Int, motion: Motion, pair: Pair }

pub type Life {
  pub readonly owner: Regular,
  pub readonly pair: Pair,
  pub readonly habits: List<Habit>,
  pub readonly diary: List<Outing>,
  // The next week to be lived.
  pub readonly week: Int,
  // The week from which the present soles have been gathering marks.
  pub readonly soled_in: Int,
}
  // Nobody passes over the thing that pulls harder.
  claim every habit in @habits { habit.is_settled(@pair) }
  // The diary is the owner's own, and has nothing in it that is yet to happen.
  claim every outing in @diary { outing.owner == @owner and outing.week < @week }
  // Each outing on the present soles was made in this pair, to keep one of the present habits.
  claim every outing in @diary {
    if outing.week >= @soled_in { outing.pair == @pair and @is_doing(outing.motion) }
  }
  // Whatever happens, a habit changes only when new shoes tip it toward something already wanted.
  claim every method { are_fair_changes(old self, self) }

pub spec fn are_fair_changes(was: Life, now: Life) -> Bool {
  now.habits.size == was.habits.size and every hour in 0..was.habits.size {
    is_fair_change(was.habits[hour], was.pair, now.habits[hour], now.pair)
  }
}

pub fn Life.new(owner: Regular, pair: Pair, habits: [Habit], soled_in: Int) -> Life {
  claim result.owner == owner and result.pair == pair and result.diary.is_empty()

  settled = habits.map(habit => habit.in_shoes(pair))
  Life { owner, pair, habits: settled, diary: [], week: 0, soled_in }
}

pub fn Life.is_doing(self, motion: Motion) -> Bool {
  @habits.any(habit => habit.doing.motion == motion)
}

// The outings that have marked the present soles, oldest first.
pub fn Life.wear(self) -> List<Outing> {
  claim every outing in result {
    @diary.has(outing)
      and outing.owner == @owner
      and outing.pair == @pair
      and @is_doing(outing.motion)
  }

  claim every outing in @diary {
    if outing.week >= @soled_in { result.has(outing) }
  }

  claim every outing in result { outing.week >= @soled_in }
  claim result.size == @diary.count(outing => outing.week >= @soled_in)

  @diary.filter(outing => outing.week >= @soled_in)
}

// Rain, colds and visitors keep everyone at home about one time in seven.
fn stays_home(owner: Regular, week: Int, motion: Motion) -> Bool {
  (week * (week + 3) / 2 + 5 * Int(owner) + 11 * Int(motion) + week / 3).floor_mod(7) == 0
}

pub fn Life.live_a_week(edit self) {
  claim identical(self, Life { ..old self, diary: @diary, week: old @week + 1 })
  claim @diary.size >= old @diary.size and @diary[..old @diary.size] == old @diary
  claim every outing in @diary[old @diary.size..] {
    outing.week == old @week and outing.pair == @pair and @is_doing(outing.motion)
  }

  (owner, week, pair) = (@owner, @week, @pair)
  kept = @habits.filter(habit => not stays_home(owner, week, habit.doing.motion))
  @diary.append(kept.map(habit => Outing { owner, week, motion: habit.doing.motion, pair }))
  @week += 1
}

// The pair goes out with fresh soles, even if it's the one that came in.
pub fn Life.put_on(edit self, pair: Pair) {
  claim @pair == pair and @owner == old @owner and @diary == old @diary and @week == old @week
  claim @habits == (old @habits).map(habit => habit.in_shoes(pair))
  claim @wear().is_empty()

  @habits = @habits.map(habit => habit.in_shoes(pair))
  @pair = pair
  @soled_in = @week
}

pub fn Life.weeks_later(self, count: Size) -> Life {
  claim identical(result, Life { ..self, diary: result.diary, week: @week + count })
  claim every outing in @diary { result.diary.has(outing) }

  var later = copy self
  for weeks in 0..count {
    invariant identical(later, Life { ..self, diary: later.diary, week: @week + weeks })

    later.live_a_week()
  }

  later
}
