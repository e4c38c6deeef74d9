// The course of the story, as the moves that a shopkeeper can make.
import json { Json }
import ./calendar { season_count, weeks_a_season, weeks_worn }
import ./claims/calls { has_called }
import ./claims/letters
import ./claims/pairs { is_a_fitting, leaves_shoes_alone }
import ./claims/questions
import ./claims/weeks
import ./letter { Letter, season_due }
import ./life { Regular, are_fair_changes, is_undisturbed }
import ./motion { Motion }
import ./pair { Pair }
import ./shop { Shop }
import ./visit { Visit }

pub type Stage = new_season | listening | examining | choosing | parting | ended

pub type Move = welcome | turn_over | ask(Motion) | fit(Pair) | lock_up
pub Move is Json

pub data OutOfTurn {}

// Each file in claims/ spells out what's claimed here about its subject.
pub type Game {
  pub readonly shop: Shop,
  pub readonly season: Int = 0,
  pub readonly stage: Stage = :new_season,
  pub readonly visits: List<Visit> = [],
  pub readonly letters: List<Letter> = [],
}
  claim weeks.end_with_the_last_season(@season, @stage)
  claim weeks.pass_alike_for_everyone(@shop, @season)
  claim weeks.have_reached_every_soling(@shop, @season)
  claim weeks.stay_in_the_diaries(@visits, @shop)
  claim calls.include_the_one_going_on(@visits, @stage)
  claim calls.show_the_customer_as_they_are(@visits, @stage, @shop)
  claim calls.were_all_due(@visits, @season, @stage)
  claim calls.are_in_order(@visits)
  claim calls.pass_nobody_over(@visits, @season)
  claim calls.have_a_question_and_a_fitting(@visits, @season, @stage)
  claim questions.wait_for_their_turn(@visits, @stage)
  claim questions.are_remembered(@visits)
  claim questions.never_repeat_an_hour(@visits)
  claim questions.are_about_the_customers_hours(@visits)
  claim pairs.are_worn_until_the_next_call(@visits, @shop)
  claim pairs.come_back_at_the_next_call(@visits)
  claim letters.come_when_due(@letters, @season)
  claim letters.come_only_once(@letters)
  claim letters.follow_a_last_call(@letters, @visits)
  claim letters.know_the_town_as_it_was(@letters, @shop)
  // These compare the game before and after, whatever happens.
  claim every method { weeks.only_add_to_the_diaries(old @shop, @shop) }
  claim every method { calls.keep_their_soles(old @visits, @visits) }
  claim every method { letters.stay_as_they_came(old @letters, @letters) }
  // Only a fitting resoles a pair, moves a pair or changes a habit.
  claim every method {
    is_a_fitting(old self, self) or leaves_shoes_alone(old self, self)
  }

pub fn Game.new(shop: Shop) -> Game {
  require shop.lives.all(life => life.week == 0)
  claim result.season == 0 and result.stage == :new_season and result.visits.is_empty()
  claim result.shop.shelves == shop.shelves
  claim every regular: Regular {
    is_undisturbed(shop.life(regular), result.shop.life(regular))
  }

  var opening = copy shop
  opening.pass_weeks(weeks_worn)
  Game { shop: opening }
}

// The visit that's going on.
pub fn Game.at_counter(self) -> read Visit? {
  claim (result is none) == (@stage is :new_season | :ended)
  claim if result is some(current) { identical(current, @visits[@visits.size - 1]) }

  if @stage is :new_season | :ended { none } else { @visits.last() }
}

pub fn Game.visits_by(self, regular: Regular) -> List<Visit> {
  claim result == @visits.filter(past => past.life.owner == regular)

  @visits.filter(visit => visit.life.owner == regular)
}

pub fn Game.questions_put_to(self, regular: Regular) -> List<Motion> {
  claim result == @visits.filter(past => past.life.owner == regular).filter_map(past => past.asked)
  claim every motion: Motion {
    result.has(motion)
      == any past in @visits { past.life.owner == regular and past.asked == motion }
  }

  @visits_by(regular).filter_map(past => past.asked)
}

pub fn Game.letter_from(self, regular: Regular) -> read Letter? {
  claim (result is none) == (@season < season_due(regular))
  claim if result is some(sent) { @letters.has(sent) and sent.writer() == regular }

  @letters.first_where(sent => sent.writer() == regular)
}

// The same customer's call before this one.
pub fn Game.call_before(self, later: Visit) -> Visit? {
  claim if @visits.has(later) { (result is none) == (later.call == :first) }
  claim if @visits.has(later) and result is some(earlier) {
    @visits.has(earlier)
      and earlier.life.owner == later.life.owner
      and earlier.season == later.season - 2
  }

  // Nobody is passed over, so the call that was due two seasons earlier was made.
  spec (owner, due) = (later.life.owner, later.season - 2)
  prove if @visits.has(later) and later.call != :first { has_called(@visits, owner, due) }
  @visits.last_where(past => past.life.owner == later.life.owner and past.season < later.season)
}

pub fn Game.next_caller(self) -> Regular? {
  claim if result is some(caller) {
    visit.call_in(@season, caller) is not none and not has_called(@visits, caller, @season)
  } else {
    every regular: Regular {
      visit.call_in(@season, regular) is none or has_called(@visits, regular, @season)
    }
  }

  visit.callers_in(@season).first_where(regular => {
    not @visits.any(past => past.season == @season and past.life.owner == regular)
  })
}

pub fn Game.play(edit self, move: Move) {
  claim if fails { identical(self, old self) }

  claim every regular: Regular {
    are_fair_changes(old @shop.life(regular), @shop.life(regular))
  }

  // Each move is taken when it's that move's turn, and at no other time.
  claim if move is :welcome {
    succeeds == (old @stage is :new_season | :parting and old @next_caller() is not none)
  }

  claim if move is :turn_over { succeeds == (old @stage == :listening) }
  claim if move is :ask(motion) {
    succeeds
      == (old @stage == :examining
        and old @visits.last() is some(last)
        and last.would_answer(motion))
  }

  claim if move is :lock_up {
    succeeds == (old @stage == :parting and old @next_caller() is none)
  }

  // A move that's taken moves the story on.
  claim if succeeds {
    match move {
      :welcome => @stage == :listening
      :turn_over => @stage == :examining
      :ask(_) => @stage == :choosing
      :fit(_) => @stage == :parting
      :lock_up => @stage is :new_season | :ended
    }
  }

  // The question that's recorded is the one that was asked.
  claim if succeeds and move is :ask(motion) { @visits.last()?.asked == motion }

  // The customer can have their own pair, or any pair from the shelves.
  claim if move is :fit(pair) {
    succeeds
      == (old @stage == :choosing
        and old @visits.last() is some(last)
        and (pair == last.life.pair or old @shop.shelves.has(pair)))
  }

  // They get the pair that was chosen, and no other move touches anyone's shoes or habits.
  claim if succeeds and move is :fit(pair) {
    is_a_fitting(old self, self) and @visits.last()?.fitted == pair
  } else {
    leaves_shoes_alone(old self, self)
  }

  // Only locking up lets time pass, and that's by one season.
  claim @season == old @season + if succeeds and move is :lock_up { 1 } else { 0 }

  // The soles on the counter are those of the life that the customer has been living.
  claim if succeeds and move is :welcome {
    @visits.last() is some(last) and identical(last.life, @shop.life(last.life.owner))
  }

  // Only a welcome adds a visit. Nothing redraws a visit's soles, or gives it a second question.
  claim @visits.size == old @visits.size + if succeeds and move is :welcome { 1 } else { 0 }
  claim every i, was in old @visits {
    identical(@visits[i].life, was.life) and (was.asked is none or @visits[i].asked == was.asked)
  }

  // A letter comes as a season turns, and has the town as that season left it.
  claim every sent in @letters[old @letters.size..] {
    move is :lock_up and identical(sent.town, @shop)
  }

  match (@stage, move) {
    (:new_season | :parting, :welcome) => @welcome()
    (:listening, :turn_over) => @stage = :examining
    (:examining, :ask(motion)) => @ask(motion)
    (:choosing, :fit(pair)) => @fit(pair)
    (:parting, :lock_up) => @lock_up()
    else => fail OutOfTurn {}
  }
}

fn Game.welcome(edit self) {
  proved require @stage is :new_season | :parting

  caller = @next_caller() else fail OutOfTurn {}
  call = visit.call_in(@season, caller) else fail OutOfTurn {}
  asked_before = @questions_put_to(caller)
  @visits.push(Visit { season: @season, call, life: @shop.life(caller), asked_before })
  @stage = :listening
}

fn Game.ask(edit self, motion: Motion) {
  proved require @stage == :examining

  edit current = @visits[@visits.size - 1]
  if not current.would_answer(motion) { fail OutOfTurn {} }
  current.asked = motion
  @stage = :choosing
}

fn Game.fit(edit self, pair: Pair) {
  proved require @stage == :choosing

  edit current = @visits[@visits.size - 1]
  @shop.fit(current.life.owner, pair)
  current.fitted = pair
  @stage = :parting
}

fn Game.lock_up(edit self) {
  proved require @stage == :parting

  if @next_caller() is not none { fail OutOfTurn {} }
  @shop.pass_weeks(weeks_a_season)
  @season += 1
  prove every regular: Regular {
    if season_due(regular) == @season {
      has_called(@visits, regular, visit.first_season(regular) + 4)
    }
  }

  due = @visits.filter(past => past.call == :last and season_due(past.life.owner) == @season)
  prove every later in 0..due.size {
    every earlier in 0..later { due[earlier].life.owner != due[later].life.owner }
  }

  prove every sent in @letters { sent.season() < @season }
  @letters.append(due.map(last_call => Letter { last_call, town: @shop }))
  prove every past in due {
    any sent in @letters { sent.writer() == past.life.owner }
  }

  @stage = if @season < season_count { :new_season } else { :ended }
}
