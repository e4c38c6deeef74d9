// The shelves, and the people who are wearing the rest of the stock.
import ./life { Life, Regular, are_fair_changes, carries_on, is_fitted, is_undisturbed }
import ./pair { Pair }

pub data NotInStock {}

pub type Shop { pub readonly shelves: List<Pair>, pub readonly lives: List<Life> }
  // Each pair is on one shelf or with one owner.
  claim every pair: Pair { places_of(pair, @shelves, @lives) == 1 }
  claim is_in_order(@lives)
  claim every method {
    every regular: Regular { are_fair_changes(old @life(regular), @life(regular)) }
  }
  claim every method {
    every regular: Regular { carries_on(old @life(regular), @life(regular)) }
  }

// Whether the pair that was handed in has the place of the one that went out, and no other moved.
pub spec fn is_exchanged(was: [Pair], now: [Pair], taken: Pair, handed_in: Pair) -> Bool {
  now.size == was.size and every place in 0..was.size {
    now[place] == if was[place] == taken { handed_in } else { was[place] }
  }
}

spec fn places_of(pair: Pair, shelves: [Pair], lives: [Life]) -> Int {
  shelves.count(shelved => shelved == pair) + lives.count(life => life.pair == pair)
}

fn wearer_count(pair: Pair, lives: [Life]) -> Int { lives.count(life => life.pair == pair) }

fn is_in_order(lives: [Life]) -> Bool {
  lives.size == Regular.all.size and every i in 0..lives.size { Int(lives[i].owner) == i }
}

// Shelves every pair that nobody is wearing. This is none if two people have the same pair.
pub fn Shop.stocked_for(take lives: List<Life>) -> Shop? {
  claim (result is not none)
    == (is_in_order(lives) and every pair: Pair { wearer_count(pair, lives) <= 1 })
  claim if result is some(shop) { identical(shop.lives, lives) }

  if not is_in_order(lives) { return none }
  if Pair.all.any(pair => wearer_count(pair, lives) > 1) { return none }

  var shelves = List<Pair>()
  for done, pair in Pair.all {
    invariant every other: Pair {
      shelves.count(shelved => shelved == other)
        == if Int(other) < done { 1 - wearer_count(other, lives) } else { 0 }
    }

    if wearer_count(pair, lives) == 0 { shelves.push(pair) }
  }

  Shop { shelves, lives }
}

pub fn Shop.life(self, regular: Regular) -> read Life {
  claim result.owner == regular

  @lives[Int(regular)]
}

pub fn Shop.wearer_of(self, pair: Pair) -> Regular? {
  claim (result is none) == @shelves.has(pair)
  claim if result is some(regular) { @life(regular).pair == pair }

  @lives.first_where(life => life.pair == pair)?.owner
}

pub proof fn Shop.has_one_owner(self, owner: Regular) {
  claim not @shelves.has(@life(owner).pair)
  claim every other: Regular { other == owner or @life(other).pair != @life(owner).pair }
}

// Fits a pair from the shelves, or resoles the customer's own. The pair that comes off is resoled
// too, and takes the empty place.
pub fn Shop.fit(edit self, customer: Regular, pair: Pair) {
  spec handed_in = old @life(customer).pair
  claim succeeds == (pair == handed_in or old @shelves.has(pair))
  claim if fails { identical(self, old self) } else { @life(customer).pair == pair }
  claim if succeeds { is_fitted(old @life(customer), @life(customer), pair) }
  claim if succeeds { is_exchanged(old @shelves, @shelves, pair, handed_in) }
  claim every other: Regular {
    other == customer or identical(@life(other), old @life(other))
  }

  worn = @life(customer).pair
  if pair != worn {
    place = @shelves.find(pair) else fail NotInStock {}
    @shelves[place] = worn
  }

  @lives[Int(customer)].put_on(pair)
}

pub fn Shop.pass_weeks(edit self, count: Size) {
  claim @shelves == old @shelves
  claim every regular: Regular { is_undisturbed(old @life(regular), @life(regular)) }
  claim every regular: Regular { @life(regular).week == old @life(regular).week + count }

  claim every regular: Regular {
    every outing in old @life(regular).diary { @life(regular).diary.has(outing) }
  }

  @lives = @lives.map(life => life.weeks_later(count))
}
