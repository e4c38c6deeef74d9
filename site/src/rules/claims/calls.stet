// What every game keeps to about who calls when, and what's recorded of each call.
import ../calendar { weeks_before }
import ../game { Stage }
import ../life { Regular }
import ../shop { Shop }
import ../visit { Visit, call_in }

pub spec fn has_called(visits: [Visit], regular: Regular, season: Int) -> Bool {
  any past in visits { past.life.owner == regular and past.season == season }
}

pub spec fn include_the_one_going_on(visits: [Visit], stage: Stage) -> Bool {
  stage == :new_season or stage == :ended or not visits.is_empty()
}

// Until they're fitted, the customer at the counter is just as they walked in.
pub spec fn show_the_customer_as_they_are(visits: [Visit], stage: Stage, shop: Shop) -> Bool {
  stage is :new_season | :parting | :ended
    or (visits.last() is some(last) and identical(last.life, shop.life(last.life.owner)))
}

pub spec fn were_all_due(visits: [Visit], season: Int, stage: Stage) -> Bool {
  every past in visits {
    0 <= past.season <= season
      and (stage != :new_season or past.season < season)
      and past.life.week == weeks_before(past.season)
      and call_in(past.season, past.life.owner) == past.call
  }
}

// They're in the seasons' order, and nobody calls twice in one.
pub spec fn are_in_order(visits: [Visit]) -> Bool {
  every later in 0..visits.size {
    every earlier in 0..later { comes_before(visits[earlier], visits[later]) }
  }
}

spec fn comes_before(one: Visit, other: Visit) -> Bool {
  one.season < other.season or (one.season == other.season and one.life.owner != other.life.owner)
}

pub spec fn pass_nobody_over(visits: [Visit], seasons_over: Int) -> Bool {
  every season in 0..seasons_over {
    every regular: Regular {
      call_in(season, regular) is none or has_called(visits, regular, season)
    }
  }
}

// Only the visit that's going on can lack its question or its fitting.
pub spec fn have_a_question_and_a_fitting(visits: [Visit], season: Int, stage: Stage) -> Bool {
  every i, past in visits {
    if i < visits.size - 1 or stage is :new_season | :parting | :ended {
      past.asked is not none and past.fitted is not none
    } else {
      past.season == season
        and past.fitted is none
        and (past.asked is not none) == (stage == :choosing)
    }
  }
}

// The soles that were put on the counter stay as they were.
pub spec fn keep_their_soles(was: [Visit], now: [Visit]) -> Bool {
  now.size >= was.size and every i, past in was { identical(now[i].life, past.life) }
}
