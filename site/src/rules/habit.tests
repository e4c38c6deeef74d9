const at_the_gate = Habit {
  doing: Want { motion: :waiting, longing: 4 },
  missing: Want { motion: :dancing, longing: 3 },
}

test "shoes that favor the other want by more than the longing's lead tip the habit" {
  expect at_the_gate.in_shoes(:satin_straps).doing.motion == :dancing
  expect at_the_gate.in_shoes(:satin_straps).missing.motion == :waiting
}

test "a level balance leaves the habit alone, whichever way it stands" {
  dancing = at_the_gate.in_shoes(:brogues)
  expect at_the_gate.in_shoes(:loafers) == at_the_gate
  expect dancing.in_shoes(:loafers) == dancing
}

test "a habit goes back when the shoes stop helping" {
  expect at_the_gate.in_shoes(:brogues).in_shoes(:oxfords) == at_the_gate
}

test "hours aren't apart if any want of one has the motion of any want of another" {
  (doing, missing) = (each(Motion.all), each(Motion.all))
  other = Habit {
    doing: Want { motion: doing, longing: 4 },
    missing: Want { motion: missing, longing: 3 },
  }

  is_shared = doing is :waiting | :dancing or missing is :waiting | :dancing
  expect are_apart([at_the_gate, other]) == not is_shared
}

test "a question about either errand confides the hour, and one about anything else doesn't" {
  expect at_the_gate.is_confided_by([:waiting]) and at_the_gate.is_confided_by([:stairs, :dancing])
  expect not at_the_gate.is_confided_by([:stairs]) and not at_the_gate.is_confided_by([])
}
