// What every game keeps to about the letters.
import ../calendar { weeks_a_season, weeks_before }
import ../letter { Letter, season_due }
import ../life { Life, Regular }
import ../shop { Shop }
import ../visit { Visit }
import ./pairs { has_worn_since }

// Everyone writes, and there's no letter until it's due.
pub spec fn come_when_due(letters: [Letter], season: Int) -> Bool {
  every regular: Regular {
    (any sent in letters { sent.writer() == regular }) == (season_due(regular) <= season)
  }
}

pub spec fn come_only_once(letters: [Letter]) -> Bool {
  every later in 0..letters.size {
    every earlier in 0..later { letters[earlier].writer() != letters[later].writer() }
  }
}

// A letter follows its writer's last call, and is about the pair that they left it in.
pub spec fn follow_a_last_call(letters: [Letter], visits: [Visit]) -> Bool {
  every sent in letters {
    visits.has(sent.last_call)
      and sent.last_call.call == :last
      and has_worn_since(sent.last_call, sent.life())
  }
}

// A letter knows everyone's diary up to the week when it came, and the habits that they'd had all
// season.
pub spec fn know_the_town_as_it_was(letters: [Letter], shop: Shop) -> Bool {
  every sent in letters {
    every regular: Regular {
      sent.town.life(regular).week == weeks_before(sent.season())
        and sent.town.life(regular).soled_in <= sent.town.life(regular).week - weeks_a_season
        and is_the_past_of(sent.town.life(regular), shop.life(regular))
    }
  }
}

// Whether `then` has just those of the outings in `now` that had been made by its week.
spec fn is_the_past_of(then: Life, now: Life) -> Bool {
  (every outing in then.diary { now.diary.has(outing) })
    and every outing in now.diary { outing.week >= then.week or then.diary.has(outing) }
}

pub spec fn stay_as_they_came(was: [Letter], now: [Letter]) -> Bool {
  now.size >= was.size and every i, sent in was { identical(now[i], sent) }
}
