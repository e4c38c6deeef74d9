// One regular's hidden routine: their habits, what's on their feet, and everywhere they've been.
import ./calendar { weeks_a_season }
import ./habit { Habit, are_apart, is_fair_change }
import ./motion { Motion }
import ./pair { Pair }

pub type Regular = edith | bram | thorne | wren | noor | ivo

pub data Outing { owner: Regular, week: Int, motion: Motion, pair: Pair }

pub type Life {
  pub readonly owner: Regular,
  pub readonly pair: Pair,
  pub readonly habits: List<Habit>,
  pub readonly diary: List<Outing>,
  // The next week to be lived.
  pub readonly week: Int,
  // The week from which the present soles have been gathering marks.
  pub readonly soled_in: Int,
}
  // Nobody passes over the thing that pulls harder.
  claim every habit in @habits { habit.is_settled(@pair) }
  // A motion belongs to just one of their hours.
  claim are_apart(@habits)
  // The diary is the owner's own, and has nothing in it that is yet to happen.
  claim every outing in @diary { outing.owner == @owner and outing.week < @week }
  // Each outing on the present soles was made in this pair, to keep one of the present habits.
  claim every outing in @diary {
    if outing.week >= @soled_in { outing.pair == @pair and @is_doing(outing.motion) }
  }
  // None of those habits' outings is left out, and none is made up for a week spent at home.
  claim every week in max(@soled_in, 0)..@week {
    every habit in @habits {
      @diary.has(Outing { owner: @owner, week, motion: habit.doing.motion, pair: @pair })
        == not stays_home(@owner, week, habit.doing.motion)
    }
  }
  // The diary is in order, and a habit makes at most one outing in a week.
  claim every later in 0..@diary.size {
    every earlier in 0..later { comes_before(@diary[earlier], @diary[later]) }
  }
  // Whatever happens, nothing in the diary is changed, and nothing is added to a past week. What's
  // added was done in the pair that they had on, to keep a habit that they had.
  claim every method { carries_on(old self, self) }
  // Whatever happens, a habit changes only when new shoes tip it toward something already wanted.
  claim every method { are_fair_changes(old self, self) }

spec fn comes_before(one: Outing, other: Outing) -> Bool {
  one.week < other.week or (one.week == other.week and one.motion != other.motion)
}

pub spec fn carries_on(was: Life, now: Life) -> Bool {
  now.owner == was.owner
    and now.week >= was.week
    and now.diary.size >= was.diary.size
    and now.diary[..was.diary.size] == was.diary
    and every outing in now.diary[was.diary.size..] {
      outing.week >= was.week and outing.pair == was.pair and was.is_doing(outing.motion)
    }
}

// Whether someone still has the pair, the soles and the habits that they had.
pub spec fn is_undisturbed(was: Life, now: Life) -> Bool {
  now.pair == was.pair and now.soled_in == was.soled_in and now.habits == was.habits
}

// Whether someone has just gone out in this pair, on fresh soles, with the habits that it leaves.
pub spec fn is_fitted(was: Life, now: Life, pair: Pair) -> Bool {
  now.pair == pair
    and now.soled_in == was.week
    and now.habits == was.habits.map(habit => habit.in_shoes(pair))
    and now.week == was.week
    and now.diary == was.diary
}

pub spec fn are_fair_changes(was: Life, now: Life) -> Bool {
  now.habits.size == was.habits.size and every hour in 0..was.habits.size {
    is_fair_change(was.habits[hour], was.pair, now.habits[hour], now.pair)
  }
}

pub fn Life.new(owner: Regular, pair: Pair, habits: [Habit], soled_in: Int) -> Life {
  require are_apart(habits)
  claim result.owner == owner and result.pair == pair and result.diary.is_empty()
  claim result.week == 0 and result.soled_in == soled_in
  claim result.habits == habits.map(habit => habit.in_shoes(pair))

  settled = habits.map(habit => habit.in_shoes(pair))
  Life { owner, pair, habits: settled, diary: [], week: 0, soled_in }
}

pub fn Life.is_doing(self, motion: Motion) -> Bool {
  claim result == any hour in 0..@habits.size { @habits[hour].doing.motion == motion }

  @habits.any(habit => habit.doing.motion == motion)
}

// What they do now and didn't do then, in the week's order.
pub fn Life.taken_up_since(self, earlier: Life) -> List<Motion> {
  @habits.map(habit => habit.doing.motion).filter(motion => not earlier.is_doing(motion))
}

pub fn Life.is_sore(self) -> Bool { @habits.any(habit => @pair.hurts_for(habit.doing.motion)) }

// The outings that have marked the present soles, oldest first.
pub fn Life.wear(self) -> List<Outing> {
  claim every outing in result {
    @diary.has(outing)
      and outing.owner == @owner
      and outing.pair == @pair
      and @is_doing(outing.motion)
  }

  claim every outing in @diary {
    if outing.week >= @soled_in { result.has(outing) }
  }

  claim every outing in result { outing.week >= @soled_in }
  claim result.size == @diary.count(outing => outing.week >= @soled_in)

  @diary.filter(outing => outing.week >= @soled_in)
}

// Rain, colds and visitors keep everyone at home about one time in seven, in a pattern that comes
// round every 21 weeks.
fn stays_home(owner: Regular, week: Int, motion: Motion) -> Bool {
  claim never panics

  turn = week.floor_mod(21)
  (turn * (turn + 3) / 2 + 5 * Int(owner) + 11 * Int(motion) + turn / 3).floor_mod(7) == 0
}

// Nobody stays home for long, so after four weeks the soles show every habit, and nothing else.
pub proof fn soles_show_every_habit(life: Life, motion: Motion) {
  require life.week >= max(life.soled_in, 0) + 4
  claim life.wear().any(outing => outing.motion == motion) == life.is_doing(motion)

  (owner, last) = (life.owner, life.week - 1)
  prove not stays_home(owner, last, motion)
    or not stays_home(owner, last - 1, motion)
    or not stays_home(owner, last - 2, motion)
    or not stays_home(owner, last - 3, motion)
}

// Two people who have had the same habit for a season have both kept it in some week of it.
pub proof fn paths_cross(one: Life, other: Life, motion: Motion) {
  require one.week == other.week
    and one.week >= max(max(one.soled_in, other.soled_in), 0) + weeks_a_season
  require one.is_doing(motion) and other.is_doing(motion)
  claim any week in one.week - weeks_a_season..one.week {
    one.diary.has(Outing { owner: one.owner, week, motion, pair: one.pair })
      and other.diary.has(Outing { owner: other.owner, week, motion, pair: other.pair })
  }

  both_go_out_soon(one.owner, other.owner, motion, one.week - 5)
}

spec fn both_go_out(one: Regular, other: Regular, motion: Motion, week: Int) -> Bool {
  not stays_home(one, week, motion) and not stays_home(other, week, motion)
}

spec fn both_go_out_in_five(one: Regular, other: Regular, motion: Motion, week: Int) -> Bool {
  both_go_out(one, other, motion, week)
    or both_go_out(one, other, motion, week + 1)
    or both_go_out(one, other, motion, week + 2)
    or both_go_out(one, other, motion, week + 3)
    or both_go_out(one, other, motion, week + 4)
}

proof fn both_go_out_soon(one: Regular, other: Regular, motion: Motion, week: Int) {
  require 0 <= week <= Int.max_value() - 5
  claim both_go_out_in_five(one, other, motion, week)

  // The weeks at home come round every 21, so it's enough to try each start in one round.
  turn = week.floor_mod(21)
  prove both_go_out_in_five(one, other, motion, turn) by { cases turn }
  prove (week + 1).floor_mod(21) == (turn + 1).floor_mod(21)
  prove (week + 2).floor_mod(21) == (turn + 2).floor_mod(21)
  prove (week + 3).floor_mod(21) == (turn + 3).floor_mod(21)
  prove (week + 4).floor_mod(21) == (turn + 4).floor_mod(21)
}

pub fn Life.live_a_week(edit self) {
  claim identical(self, Life { ..old self, diary: @diary, week: old @week + 1 })
  claim @diary.size >= old @diary.size and @diary[..old @diary.size] == old @diary
  claim every outing in @diary[old @diary.size..] {
    outing.week == old @week and outing.pair == @pair and @is_doing(outing.motion)
  }

  (owner, week, pair) = (@owner, @week, @pair)
  kept = @habits.filter(habit => not stays_home(owner, week, habit.doing.motion))
  @diary.append(kept.map(habit => Outing { owner, week, motion: habit.doing.motion, pair }))
  @week += 1
}

// The pair goes out with fresh soles, even if it's the one that came in.
pub fn Life.put_on(edit self, pair: Pair) {
  claim is_fitted(old self, self, pair) and @owner == old @owner
  claim @wear().is_empty()

  @habits = @habits.map(habit => habit.in_shoes(pair))
  @pair = pair
  @soled_in = @week
}

pub fn Life.weeks_later(self, count: Size) -> Life {
  claim identical(result, Life { ..self, diary: result.diary, week: @week + count })
  claim every outing in @diary { result.diary.has(outing) }
  claim carries_on(self, result)

  var later = copy self
  for weeks in 0..count {
    invariant identical(later, Life { ..self, diary: later.diary, week: @week + weeks })

    later.live_a_week()
  }

  later
}
