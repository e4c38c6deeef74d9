// The course of the story, as the moves that a shopkeeper can make.
import json { Json }
import ./calendar { season_count, weeks_a_season, weeks_before, weeks_worn }
import ./letter { Letter, season_due }
import ./life { Life, Regular, are_fair_changes, carries_on, is_fitted, is_undisturbed }
import ./motion { Motion }
import ./pair { Pair }
import ./shop { Shop, is_exchanged }
import ./visit { Visit, wants, was_asked_about }

pub type Stage = new_season | listening | examining | choosing | parting | ended

pub type Move = welcome | turn_over | ask(Motion) | fit(Pair) | lock_up
pub Move is Json

pub data OutOfTurn {}

pub type Game {
  pub readonly shop: Shop,
  pub readonly season: Int = 0,
  pub readonly stage: Stage = :new_season,
  pub readonly visits: List<Visit> = [],
  pub readonly letters: List<Letter> = [],
}
  claim @stage == :new_season or @stage == :ended or not @visits.is_empty()
  claim if @stage is :listening | :examining { @visits[@visits.size - 1].asked is none }
  // Nothing that a customer had done by the time of a visit ever drops out of their diary.
  claim every past in @visits {
    every outing in past.life.diary { @shop.life(past.life.owner).diary.has(outing) }
  }
  // There are eight seasons of 13 weeks. Everyone has lived those that are over, and two before.
  claim 0 <= @season <= season_count and (@stage == :ended) == (@season == season_count)
  claim every regular: Regular { @shop.life(regular).week == weeks_before(@season) }
  // Once someone has called, their soles date from a week that has come.
  claim every regular: Regular {
    @season <= visit.first_season(regular)
      or @shop.life(regular).soled_in <= @shop.life(regular).week
  }
  // Until they're fitted, the customer at the counter is just as they walked in.
  claim if @stage is :listening | :examining | :choosing {
    @visits.last() is some(last) and identical(last.life, @shop.life(last.life.owner))
  }
  // Each visit is one that was due, and nobody calls twice in a season or is passed over.
  claim every past in @visits {
    0 <= past.season <= @season
      and (@stage != :new_season or past.season < @season)
      and past.life.week == weeks_before(past.season)
      and visit.call_in(past.season, past.life.owner) == past.call
  }
  claim every later in 0..@visits.size {
    every earlier in 0..later { comes_before(@visits[earlier], @visits[later]) }
  }
  claim every season in 0..@season {
    every regular: Regular {
      visit.call_in(season, regular) is none or has_called(@visits, regular, season)
    }
  }
  // Only the visit that's going on can lack its question or its fitting.
  claim every i, past in @visits {
    if i < @visits.size - 1 or @stage is :new_season | :parting | :ended {
      past.asked is not none and past.fitted is not none
    } else {
      past.season == @season
        and past.fitted is none
        and (past.asked is not none) == (@stage == :choosing)
    }
  }
  // A customer remembers just what they were asked before, and no hour is asked about twice.
  claim every i, past in @visits {
    past.asked_before
      == @visits[..i]
        .filter(other => other.life.owner == past.life.owner)
        .filter_map(other => other.asked)
  }
  claim every later in 0..@visits.size {
    every earlier in 0..later { not repeats_an_hour(@visits[earlier], @visits[later]) }
  }
  // Each question was about one of the customer's hours.
  claim every past in @visits {
    if past.asked is some(motion) {
      any habit in past.life.habits { wants(habit, motion) }
    }
  }
  // A pair stays on its owner's feet, gathering marks, until they bring it back two seasons later.
  claim every past in @visits {
    if past.fitted is not none and not has_called(@visits, past.life.owner, past.season + 2) {
      has_worn_since(past, @shop.life(past.life.owner))
    }
  }
  claim every earlier in @visits {
    every later in @visits {
      if later.life.owner == earlier.life.owner and later.season == earlier.season + 2 {
        has_worn_since(earlier, later.life)
      }
    }
  }
  // Everyone writes once, and there's no letter until it's due.
  claim every regular: Regular {
    (any sent in @letters { sent.writer() == regular }) == (season_due(regular) <= @season)
  }
  claim every later in 0..@letters.size {
    every earlier in 0..later { @letters[earlier].writer() != @letters[later].writer() }
  }
  // A letter follows its writer's last call, and is about the pair that they left it in.
  claim every sent in @letters {
    @visits.has(sent.last_call)
      and sent.last_call.call == :last
      and has_worn_since(sent.last_call, sent.life())
  }
  // It knows everyone's diary up to the week when it came, and the habits that they'd had all
  // season.
  claim every sent in @letters {
    every regular: Regular {
      sent.town.life(regular).week == weeks_before(sent.season())
        and sent.town.life(regular).soled_in <= sent.town.life(regular).week - weeks_a_season
        and is_the_past_of(sent.town.life(regular), @shop.life(regular))
    }
  }
  // Whatever happens, a letter that has come stays as it was.
  claim every method {
    @letters.size >= old @letters.size
      and every i, was in old @letters { identical(@letters[i], was) }
  }
  // Whatever happens, diaries only grow, and only a fitting resoles a pair, moves a pair or changes
  // a habit. That's only for the customer at the counter.
  claim every method {
    every regular: Regular { carries_on(old @shop.life(regular), @shop.life(regular)) }
  }
  claim every method {
    is_a_fitting(old self, self) or leaves_shoes_alone(old self, self)
  }
  // Whatever happens, the soles that were put on the counter stay as they were.
  claim every method {
    @visits.size >= old @visits.size
      and every i, was in old @visits { identical(@visits[i].life, was.life) }
  }

spec fn comes_before(one: Visit, other: Visit) -> Bool {
  one.season < other.season or (one.season == other.season and one.life.owner != other.life.owner)
}

spec fn has_called(visits: [Visit], regular: Regular, season: Int) -> Bool {
  any past in visits { past.life.owner == regular and past.season == season }
}

spec fn repeats_an_hour(earlier: Visit, later: Visit) -> Bool {
  first = earlier.asked else return false
  second = later.asked else return false
  earlier.life.owner == later.life.owner
    and any habit in later.life.habits { wants(habit, first) and wants(habit, second) }
}

// Whether `life` has the pair that was fitted at a visit, and the soles and habits that it left.
spec fn has_worn_since(past: Visit, life: Life) -> Bool {
  past.fitted == life.pair
    and life.soled_in == past.life.week
    and life.habits == past.life.habits.map(habit => habit.in_shoes(life.pair))
}

// Whether `then` has just those of the outings in `now` that had been made by its week.
spec fn is_the_past_of(then: Life, now: Life) -> Bool {
  (every outing in then.diary { now.diary.has(outing) })
    and every outing in now.diary { outing.week >= then.week or then.diary.has(outing) }
}

spec fn leaves_shoes_alone(was: Game, now: Game) -> Bool {
  now.shop.shelves == was.shop.shelves and every regular: Regular {
    is_undisturbed(was.shop.life(regular), now.shop.life(regular))
  }
}

// Whether the customer who was waiting for a pair now has the one that their visit records.
spec fn is_a_fitting(was: Game, now: Game) -> Bool {
  customer = was.visits.last()?.life else return false
  pair = now.visits.last()?.fitted else return false
  was.stage == :choosing
    and now.stage == :parting
    and is_fitted(was.shop.life(customer.owner), now.shop.life(customer.owner), pair)
    and is_exchanged(was.shop.shelves, now.shop.shelves, pair, customer.pair)
    and every other: Regular {
      other == customer.owner or identical(now.shop.life(other), was.shop.life(other))
    }
}

pub fn Game.new(shop: Shop) -> Game {
  require shop.lives.all(life => life.week == 0)
  claim result.season == 0 and result.stage == :new_season and result.visits.is_empty()
  claim result.shop.shelves == shop.shelves
  claim every regular: Regular {
    is_undisturbed(shop.life(regular), result.shop.life(regular))
  }

  var opening = copy shop
  opening.pass_weeks(weeks_worn)
  Game { shop: opening }
}

// The visit that's going on.
pub fn Game.at_counter(self) -> read Visit? {
  claim (result is none) == (@stage is :new_season | :ended)
  claim if result is some(current) { identical(current, @visits[@visits.size - 1]) }

  if @stage is :new_season | :ended { none } else { @visits.last() }
}

pub fn Game.visits_by(self, regular: Regular) -> List<Visit> {
  claim result == @visits.filter(past => past.life.owner == regular)

  @visits.filter(visit => visit.life.owner == regular)
}

pub fn Game.questions_put_to(self, regular: Regular) -> List<Motion> {
  claim result == @visits.filter(past => past.life.owner == regular).filter_map(past => past.asked)
  claim every motion: Motion {
    result.has(motion)
      == any past in @visits { past.life.owner == regular and past.asked == motion }
  }

  @visits_by(regular).filter_map(past => past.asked)
}

pub fn Game.letter_from(self, regular: Regular) -> read Letter? {
  claim (result is none) == (@season < season_due(regular))
  claim if result is some(sent) { @letters.has(sent) and sent.writer() == regular }

  @letters.first_where(sent => sent.writer() == regular)
}

// The same customer's call before this one.
pub fn Game.call_before(self, later: Visit) -> Visit? {
  claim if @visits.has(later) { (result is none) == (later.call == :first) }
  claim if @visits.has(later) and result is some(earlier) {
    @visits.has(earlier)
      and earlier.life.owner == later.life.owner
      and earlier.season == later.season - 2
  }

  // Nobody is passed over, so the call that was due two seasons earlier was made.
  spec (owner, due) = (later.life.owner, later.season - 2)
  prove if @visits.has(later) and later.call != :first { has_called(@visits, owner, due) }
  @visits.last_where(past => past.life.owner == later.life.owner and past.season < later.season)
}

pub fn Game.next_caller(self) -> Regular? {
  claim if result is some(caller) {
    visit.call_in(@season, caller) is not none and not has_called(@visits, caller, @season)
  } else {
    every regular: Regular {
      visit.call_in(@season, regular) is none or has_called(@visits, regular, @season)
    }
  }

  visit.callers_in(@season).first_where(regular => {
    not @visits.any(past => past.season == @season and past.life.owner == regular)
  })
}

pub fn Game.play(edit self, move: Move) {
  claim if fails { identical(self, old self) }

  claim every regular: Regular {
    are_fair_changes(old @shop.life(regular), @shop.life(regular))
  }

  // Each move is taken when it's that move's turn, and at no other time.
  claim if move is :welcome {
    succeeds == (old @stage is :new_season | :parting and old @next_caller() is not none)
  }

  claim if move is :turn_over { succeeds == (old @stage == :listening) }
  claim if move is :ask(motion) {
    succeeds
      == (old @stage == :examining
        and old @visits.last() is some(last)
        and last.would_answer(motion))
  }

  claim if move is :lock_up {
    succeeds == (old @stage == :parting and old @next_caller() is none)
  }

  // A move that's taken moves the story on.
  claim if succeeds {
    match move {
      :welcome => @stage == :listening
      :turn_over => @stage == :examining
      :ask(_) => @stage == :choosing
      :fit(_) => @stage == :parting
      :lock_up => @stage is :new_season | :ended
    }
  }

  // The question that's recorded is the one that was asked.
  claim if succeeds and move is :ask(motion) { @visits.last()?.asked == motion }

  // The customer can have their own pair, or any pair from the shelves.
  claim if move is :fit(pair) {
    succeeds
      == (old @stage == :choosing
        and old @visits.last() is some(last)
        and (pair == last.life.pair or old @shop.shelves.has(pair)))
  }

  // They get the pair that was chosen, and no other move touches anyone's shoes or habits.
  claim if succeeds and move is :fit(pair) {
    is_a_fitting(old self, self) and @visits.last()?.fitted == pair
  } else {
    leaves_shoes_alone(old self, self)
  }

  // Only locking up lets time pass, and that's by one season.
  claim @season == old @season + if succeeds and move is :lock_up { 1 } else { 0 }

  // The soles on the counter are those of the life that the customer has been living.
  claim if succeeds and move is :welcome {
    @visits.last() is some(last) and identical(last.life, @shop.life(last.life.owner))
  }

  // Only a welcome adds a visit. Nothing redraws a visit's soles, or gives it a second question.
  claim @visits.size == old @visits.size + if succeeds and move is :welcome { 1 } else { 0 }
  claim every i, was in old @visits {
    identical(@visits[i].life, was.life) and (was.asked is none or @visits[i].asked == was.asked)
  }

  // A letter comes as a season turns, and has the town as that season left it.
  claim every sent in @letters[old @letters.size..] {
    move is :lock_up and identical(sent.town, @shop)
  }

  match (@stage, move) {
    (:new_season | :parting, :welcome) => @welcome()
    (:listening, :turn_over) => @stage = :examining
    (:examining, :ask(motion)) => @ask(motion)
    (:choosing, :fit(pair)) => @fit(pair)
    (:parting, :lock_up) => @lock_up()
    else => fail OutOfTurn {}
  }
}

fn Game.welcome(edit self) {
  proved require @stage is :new_season | :parting

  caller = @next_caller() else fail OutOfTurn {}
  call = visit.call_in(@season, caller) else fail OutOfTurn {}
  asked_before = @questions_put_to(caller)
  @visits.push(Visit { season: @season, call, life: @shop.life(caller), asked_before })
  @stage = :listening
}

fn Game.ask(edit self, motion: Motion) {
  proved require @stage == :examining

  edit current = @visits[@visits.size - 1]
  if not current.would_answer(motion) { fail OutOfTurn {} }
  current.asked = motion
  @stage = :choosing
}

fn Game.fit(edit self, pair: Pair) {
  proved require @stage == :choosing

  edit current = @visits[@visits.size - 1]
  @shop.fit(current.life.owner, pair)
  current.fitted = pair
  @stage = :parting
}

fn Game.lock_up(edit self) {
  proved require @stage == :parting

  if @next_caller() is not none { fail OutOfTurn {} }
  @shop.pass_weeks(weeks_a_season)
  @season += 1
  prove every regular: Regular {
    if season_due(regular) == @season {
      has_called(@visits, regular, visit.first_season(regular) + 4)
    }
  }

  due = @visits.filter(past => past.call == :last and season_due(past.life.owner) == @season)
  prove every later in 0..due.size {
    every earlier in 0..later { due[earlier].life.owner != due[later].life.owner }
  }

  prove every sent in @letters { sent.season() < @season }
  @letters.append(due.map(last_call => Letter { last_call, town: @shop }))
  prove every past in due {
    any sent in @letters { sent.writer() == past.life.owner }
  }

  @stage = if @season < season_count { :new_season } else { :ended }
}

// However the story goes on, a pair that left at a last call is on that owner's feet, and no shelf.
pub proof fn a_last_pair_is_for_good(game: Game, past: Visit, pair: Pair) {
  require game.visits.has(past) and past.call == :last and past.fitted == pair
  claim every regular: Regular {
    (game.shop.life(regular).pair == pair) == (regular == past.life.owner)
  }

  claim not game.shop.shelves.has(pair)

  // There's no fourth call, so the pair is never brought back.
  prove not has_called(game.visits, past.life.owner, past.season + 2)
  prove game.shop.life(past.life.owner).pair == pair

  game.shop.has_one_owner(past.life.owner)
}

// An errand that isn't marked as a guess is what the customer does with that hour from the fitting
// until their next call, or for good, and it's the habit that they then walk in with.
pub proof fn a_promise_is_kept(game: Game, choosing: Visit, pair: Pair, hour: Int) {
  require game.visits.has(Visit { ..choosing, fitted: pair })
  require 0 <= hour < choosing.life.habits.size and not choosing.week_foretold(pair)[hour].is_guess

  spec (owner, promised) = (choosing.life.owner, choosing.week_foretold(pair)[hour].motion)
  claim has_called(game.visits, owner, choosing.season + 2)
    or game.shop.life(owner).habits[hour].doing.motion == promised
  claim every next in game.visits {
    if next.life.owner == owner and next.season == choosing.season + 2 {
      next.life.habits[hour].doing.motion == promised
    }
  }
}

// Three questions, no two about the same hour, leave none of three hours unasked.
pub proof fn a_last_call_has_no_secrets(game: Game, last: Visit) {
  require game.visits.has(last) and last.call == :last and last.asked is not none
  require last.life.habits.size == 3
  claim every habit in last.life.habits { was_asked_about(last, habit) }

  second = game.call_before(last) else return
  first = game.call_before(second) else return
  prove first.asked is some(motion) and last.asked_before.has(motion)
  prove second.asked is some(motion) and last.asked_before.has(motion)
  prove not repeats_an_hour(first, second)
  prove not repeats_an_hour(first, last)
  prove not repeats_an_hour(second, last)
  prove has_worn_since(first, second.life) and has_worn_since(second, last.life)
}
