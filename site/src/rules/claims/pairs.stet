// What every game keeps to about who has which pair, and the habits that it leaves them with.
import ../game { Game }
import ../life { Life, Regular, is_fitted, is_undisturbed }
import ../pair { Pair }
import ../shop { Shop, is_exchanged }
import ../visit { Visit }
import ./calls { has_called }

// A pair stays on its owner's feet, gathering marks, until they bring it back two seasons later.
pub spec fn are_worn_until_the_next_call(visits: [Visit], shop: Shop) -> Bool {
  every past in visits {
    if past.fitted is not none and not has_called(visits, past.life.owner, past.season + 2) {
      has_worn_since(past, shop.life(past.life.owner))
    }
  }
}

pub spec fn come_back_at_the_next_call(visits: [Visit]) -> Bool {
  every earlier in visits {
    every later in visits {
      if later.life.owner == earlier.life.owner and later.season == earlier.season + 2 {
        has_worn_since(earlier, later.life)
      }
    }
  }
}

// Whether `life` has the pair that was fitted at a visit, and the soles and habits that it left.
pub spec fn has_worn_since(past: Visit, life: Life) -> Bool {
  past.fitted == life.pair
    and life.soled_in == past.life.week
    and life.habits == past.life.habits.map(habit => habit.in_shoes(life.pair))
}

pub spec fn leaves_shoes_alone(was: Game, now: Game) -> Bool {
  now.shop.shelves == was.shop.shelves and every regular: Regular {
    is_undisturbed(was.shop.life(regular), now.shop.life(regular))
  }
}

// Whether the customer who was waiting for a pair now has the one that their visit records.
pub spec fn is_a_fitting(was: Game, now: Game) -> Bool {
  customer = was.visits.last()?.life else return false
  pair = now.visits.last()?.fitted else return false
  was.stage == :choosing
    and now.stage == :parting
    and is_fitted(was.shop.life(customer.owner), now.shop.life(customer.owner), pair)
    and is_exchanged(was.shop.shelves, now.shop.shelves, pair, customer.pair)
    and every other: Regular {
      other == customer.owner or identical(now.shop.life(other), was.shop.life(other))
    }
}

// However the story goes on, a pair that left at a last call is on that owner's feet, and no shelf.
pub proof fn a_last_pair_is_for_good(game: Game, past: Visit, pair: Pair) {
  require game.visits.has(past) and past.call == :last and past.fitted == pair
  claim every regular: Regular {
    (game.shop.life(regular).pair == pair) == (regular == past.life.owner)
  }

  claim not game.shop.shelves.has(pair)

  // There's no fourth call, so the pair is never brought back.
  prove not has_called(game.visits, past.life.owner, past.season + 2)
  prove game.shop.life(past.life.owner).pair == pair

  game.shop.has_one_owner(past.life.owner)
}
