import ./habit { Want }

fn a_shy_dancer() -> Life {
  at_the_gate = Habit {
    doing: Want { motion: :waiting, longing: 4 },
    missing: Want { motion: :dancing, longing: 3 },
  }

  Life(:bram, :oxfords, [at_the_gate], 0)
}

test "soles are marked by what their owner does, and not by what they'd like to do" {
  life = a_shy_dancer().weeks_later(26)
  expect life.wear().size > 0
  expect life.wear().all(outing => outing.motion == :waiting and outing.pair == :oxfords)
}

test "new shoes start with clean soles, and the diary remembers the old ones" {
  var life = a_shy_dancer().weeks_later(26)
  before = copy life.diary
  life.put_on(:brogues)
  expect life.wear().is_empty()
  life = life.weeks_later(26)
  expect life.wear().size > 0
  expect life.wear().all(outing => outing.motion == :dancing and outing.pair == :brogues)
  expect life.diary == before + life.wear()
}

test "any habit is kept most weeks of any two seasons, so it can be read from the soles" {
  for owner in Regular.all {
    for motion in Motion.all {
      for first in 0..=104 by 13 {
        missed = List.filled_by(26, i => first + i).count(week => stays_home(owner, week, motion))
        expect missed <= 8
      }
    }
  }
}

test "a week has one outing for each habit that's kept, and none for one that's rained off" {
  on_the_stairs = Habit {
    doing: Want { motion: :stairs, longing: 5 },
    missing: Want { motion: :wading, longing: 3 },
  }

  life = Life(:edith, :sensibles, a_shy_dancer().habits + [on_the_stairs], 0).weeks_later(5)
  expect life.wear().map(outing => (outing.week, outing.motion)) == [
    (0, :waiting), (0, :stairs), (1, :waiting), (1, :stairs), (2, :stairs), (3, :waiting),
    (4, :waiting), (4, :stairs),
  ]
}
