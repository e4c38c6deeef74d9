// Proofs about the line on the scales, which shows Visit.week_foretold.
import ./claims/calls { has_called }
import ./claims/pairs { has_worn_since }
import ./claims/questions { repeats_an_hour }
import ./game { Game }
import ./pair { Pair }
import ./visit { Visit, was_asked_about }

// Any two pairs from the wall read alike for an hour that hasn't been asked about, so taking them
// down in turn can't show which of them would tip it.
pub proof fn a_guess_keeps_its_secret(visit: Visit, hour: Int, one: Pair, other: Pair) {
  require 0 <= hour < visit.life.habits.size and not was_asked_about(visit, visit.life.habits[hour])
  require one != visit.life.pair and other != visit.life.pair
  claim visit.week_foretold(one)[hour] == visit.week_foretold(other)[hour]
}

// An errand that isn't marked as a guess is what the customer does with that hour from the fitting
// until their next call, or for good, and it's the habit that they then walk in with.
pub proof fn a_promise_is_kept(game: Game, choosing: Visit, pair: Pair, hour: Int) {
  require game.visits.has(Visit { ..choosing, fitted: pair })
  require 0 <= hour < choosing.life.habits.size and not choosing.week_foretold(pair)[hour].is_guess

  spec (owner, promised) = (choosing.life.owner, choosing.week_foretold(pair)[hour].motion)
  claim has_called(game.visits, owner, choosing.season + 2)
    or game.shop.life(owner).habits[hour].doing.motion == promised
  claim every next in game.visits {
    if next.life.owner == owner and next.season == choosing.season + 2 {
      next.life.habits[hour].doing.motion == promised
    }
  }
}

// Three questions, no two about the same hour, leave none of three hours unasked.
pub proof fn a_last_call_has_no_secrets(game: Game, last: Visit) {
  require game.visits.has(last) and last.call == :last and last.asked is not none
  require last.life.habits.size == 3
  claim every habit in last.life.habits { was_asked_about(last, habit) }

  second = game.call_before(last) else return
  first = game.call_before(second) else return
  prove first.asked is some(motion) and last.asked_before.has(motion)
  prove second.asked is some(motion) and last.asked_before.has(motion)
  prove not repeats_an_hour(first, second)
  prove not repeats_an_hour(first, last)
  prove not repeats_an_hour(second, last)
  prove has_worn_since(first, second.life) and has_worn_since(second, last.life)
}
