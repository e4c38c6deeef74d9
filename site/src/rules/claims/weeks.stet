// What every game keeps to about the passing weeks, and the diaries that record them.
import ../calendar { season_count, weeks_before }
import ../game { Stage }
import ../life { Regular, carries_on }
import ../shop { Shop }
import ../visit { Visit, first_season }

pub spec fn end_with_the_last_season(season: Int, stage: Stage) -> Bool {
  0 <= season <= season_count and (stage == :ended) == (season == season_count)
}

// Everyone has lived the seasons that are over, and the two before the story opens.
pub spec fn pass_alike_for_everyone(shop: Shop, season: Int) -> Bool {
  every regular: Regular { shop.life(regular).week == weeks_before(season) }
}

// Once someone has called, their soles date from a week that has come.
pub spec fn have_reached_every_soling(shop: Shop, season: Int) -> Bool {
  every regular: Regular {
    season <= first_season(regular) or shop.life(regular).soled_in <= shop.life(regular).week
  }
}

// Nothing that a customer had done by the time of a visit ever drops out of their diary.
pub spec fn stay_in_the_diaries(visits: [Visit], shop: Shop) -> Bool {
  every past in visits {
    every outing in past.life.diary { shop.life(past.life.owner).diary.has(outing) }
  }
}

pub spec fn only_add_to_the_diaries(was: Shop, now: Shop) -> Bool {
  every regular: Regular { carries_on(was.life(regular), now.life(regular)) }
}
