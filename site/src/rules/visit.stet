// Who calls when, and what the shop remembers of each call.
import ./calendar { season_count }
import ./habit { Habit }
import ./life { Life, Regular }
import ./motion { Motion }
import ./pair { Pair }

// Everyone calls three times, two seasons apart.
pub type Call = first | second | last

pub table first_season(regular: Regular) -> Int {
  :edith or :bram  => 0
  :thorne or :wren => 1
  :noor            => 2
  :ivo             => 3
}

// All three of everyone's calls fall within the story's eight seasons.
claim every regular: Regular {
  0 <= first_season(regular) and first_season(regular) + 4 < season_count
}

pub fn call_in(season: Int, regular: Regular) -> Call? {
  claim (result == :first) == (season == first_season(regular))
  claim (result == :second) == (season == first_season(regular) + 2)
  claim (result == :last) == (season == first_season(regular) + 4)

  Call.all.first_where(call => season == first_season(regular) + 2 * Int(call))
}

pub fn callers_in(season: Int) -> List<Regular> {
  claim every regular: Regular {
    result.has(regular) == (call_in(season, regular) is not none)
  }

  Regular.all.filter(regular => call_in(season, regular) is not none)
}

expect callers_in(0) == [:edith, :bram]
expect callers_in(3) == [:thorne, :wren, :ivo]
expect callers_in(7) == [:ivo]
expect callers_in(8) == []

pub data Visit {
  season: Int,
  call: Call,
  // The customer as they walked in, with the soles that they put on the counter.
  life: Life,
  // The motions that they were asked about at earlier calls. Today's question is never among them.
  asked_before: List<Motion>,
  asked: Motion? = none,
  fitted: Pair? = none,
}

pub spec fn wants(habit: Habit, motion: Motion) -> Bool {
  motion == habit.doing.motion or motion == habit.missing.motion
}

pub spec fn was_asked_about(visit: Visit, habit: Habit) -> Bool {
  (visit.asked is some(motion) and wants(habit, motion))
    or any earlier in visit.asked_before { wants(habit, earlier) }
}

// The questions from earlier calls, and then today's once it's been asked.
pub fn Visit.asked_so_far(self) -> List<Motion> {
  if @asked is some(motion) { @asked_before + [motion] } else { @asked_before }
}

// An hour's errand, as the scales foretell it. A guess holds only if the pair doesn't tip the hour.
pub data Foretold { motion: Motion, is_guess: Bool }

// What the customer would do with each hour in this pair, as far as they've let on. An hour that
// they haven't confided is left as it is today, or its other want would be given away. That's
// a guess for every pair but the old one, whether or not the pair would tip it.
pub fn Visit.week_foretold(self, pair: Pair) -> List<Foretold> {
  claim result.size == @life.habits.size
  claim every hour, habit in @life.habits {
    result[hour].motion
      == if was_asked_about(self, habit) {
        habit.in_shoes(pair).doing.motion
      } else {
        habit.doing.motion
      }
  }

  claim every hour, habit in @life.habits {
    result[hour].is_guess == (pair != @life.pair and not was_asked_about(self, habit))
  }

  // An errand that isn't marked as a guess is the one that they'd do.
  claim every hour, habit in @life.habits {
    result[hour].is_guess or result[hour].motion == habit.in_shoes(pair).doing.motion
  }

  // No want is named that they neither act on nor have confided.
  claim every errand in result {
    @life.is_doing(errand.motion)
      or any habit in @life.habits { wants(habit, errand.motion) and was_asked_about(self, habit) }
  }

  // The old pair foretells the week that they have.
  claim if pair == @life.pair {
    result == @life.habits.map(habit => Foretold { motion: habit.doing.motion, is_guess: false })
  }

  @life.habits.map(habit => if habit.is_confided_by(@asked_so_far()) {
    Foretold { motion: habit.in_shoes(pair).doing.motion, is_guess: false }
  } else {
    Foretold { motion: habit.doing.motion, is_guess: pair != @life.pair }
  })
}

// A question has to touch one of the customer's hours, and one that they haven't yet confided.
pub fn Visit.would_answer(self, motion: Motion) -> Bool {
  claim result == any habit in @life.habits {
    wants(habit, motion) and every asked in @asked_before { not wants(habit, asked) }
  }

  @life.habits.any(habit => habit.involves(motion) and not habit.is_confided_by(@asked_before))
}
