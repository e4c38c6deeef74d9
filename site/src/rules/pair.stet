// Every pair of shoes in the story. There is just one of each.
import ./motion { Motion }

// How a pair feels for a motion, from painful to a joy.
pub type Ease = Int where -2 <= it <= 2

// The last six are what the regulars are wearing when the shop opens.
pub table Pair | label: Str         | best: Motion | good: Motion | poor: Motion | worst: Motion {
  fell_boots   | "Fell boots"       | :walking     | :stairs      | :kneeling    | :dancing
  plimsolls    | "Red plimsolls"    | :cycling     | :stairs      | :waiting     | :wading
  felt_boots   | "Felt bootees"     | :waiting     | :kneeling    | :dancing     | :wading
  brogues      | "Two-tone brogues" | :dancing     | :walking     | :waiting     | :stairs
  wellingtons  | "Yellow wellies"   | :wading      | :waiting     | :stairs      | :cycling
  crepe_soles  | "Crepe soles"      | :kneeling    | :cycling     | :wading      | :dancing
  runners      | "Blue runners"     | :stairs      | :cycling     | :kneeling    | :dancing
  satin_straps | "Satin straps"     | :dancing     | :kneeling    | :walking     | :wading
  marsh_boots  | "Marsh boots"      | :wading      | :walking     | :kneeling    | :waiting
  clogs        | "Cork clogs"       | :waiting     | :stairs      | :cycling     | :walking
  garden_boots | "Garden boots"     | :kneeling    | :walking     | :cycling     | :stairs
  galoshes     | "Patent galoshes"  | :dancing     | :wading      | :cycling     | :kneeling
  sandals      | "Rope sandals"     | :wading      | :cycling     | :stairs      | :kneeling
  lace_ups     | "White lace-ups"   | :stairs      | :waiting     | :walking     | :wading
  tourers      | "Tan tourers"      | :cycling     | :dancing     | :wading      | :waiting
  sensibles    | "Brown sensibles"  | :stairs      | :walking     | :kneeling    | :dancing
  loafers      | "Suede loafers"    | :cycling     | :dancing     | :stairs      | :wading
  oxfords      | "Black Oxfords"    | :walking     | :kneeling    | :wading      | :stairs
  school_shoes | "School shoes"     | :walking     | :waiting     | :wading      | :dancing
  court_shoes  | "Grey court shoes" | :waiting     | :dancing     | :stairs      | :walking
  sea_boots    | "Sea boots"        | :waiting     | :wading      | :stairs      | :dancing
}

pub fn Pair.ease(self, motion: Motion) -> Ease {
  if motion == @best { return 2 }
  if motion == @good { return 1 }
  if motion == @poor { return -1 }
  if motion == @worst { return -2 }
  0
}

pub fn Pair.hurts_for(self, motion: Motion) -> Bool {
  // It hurts for just the two errands that its ticket calls painful.
  claim result == (motion == @poor or motion == @worst)

  @ease(motion) < 0
}

// No pair is good for everything, and each feels just as its ticket says.
claim every pair: Pair {
  pair.ease(pair.best) == 2
    and pair.ease(pair.good) == 1
    and pair.ease(pair.poor) == -1
    and pair.ease(pair.worst) == -2
}

// A pair makes no difference to anything that isn't on its ticket.
claim every pair: Pair {
  every motion: Motion {
    pair.ease(motion) == 0 or [pair.best, pair.good, pair.poor, pair.worst].has(motion)
  }
}
