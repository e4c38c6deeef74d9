import ../rules/habit { Habit }
import ../rules/pair { Pair }

fn habits_in(regular: Regular, pair: Pair) -> List<Habit> {
  script_of(regular).hours.map(hour => hour.first_habit().in_shoes(pair))
}

test "everyone has a line for each call, three hours, two fibs and no motion twice" {
  for part in scripts {
    motions = part.hours.flat_map(hour => [hour.told.motion, hour.untold.motion])
    expect part.greetings.size == 3 and part.partings.size == 3
    expect motions.size == 6 and Set.of(motions).size == 6
    expect part.hours.count(hour => hour.began_as_a_fib()) == 2
  }
}

test "the shoes that everyone starts in leave their habits as they were written" {
  for life in new_game().shop.lives {
    expect life.habits == script_of(life.owner).hours.map(hour => hour.first_habit())
  }
}

test "the shelves have a painless pair for the life that each regular has" {
  opening = new_game()
  for life in opening.shop.lives {
    expect opening.shop.shelves.any(pair => {
      habits_in(life.owner, pair) == life.habits
        and life.habits.all(habit => pair.ease(habit.doing.motion) >= 0)
    })
  }
}

test "the shelves have a painless pair for the life that each regular claims" {
  for regular in Regular.all {
    claimed = script_of(regular).hours.map(hour => hour.told.motion)
    expect new_game().shop.shelves.any(pair => {
      habits_in(regular, pair).map(habit => habit.doing.motion) == claimed
        and claimed.all(motion => pair.ease(motion) >= 0)
    })
  }
}

test "every habit can be tipped by something on the shelves" {
  opening = new_game()
  for life in opening.shop.lives {
    for habit in life.habits {
      expect opening.shop.shelves.any(pair => habit.in_shoes(pair) != habit)
    }
  }
}
