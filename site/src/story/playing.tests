// Ways to get a game to a given point, for other tests.
import random
import ../rules/game { Game, Move }
import ../rules/life { Regular }
import ../rules/motion { Motion }
import ../rules/pair { Pair }
import ./cast

// Plays one call, and locks up if it's the season's last. Returns the moves that it made.
fn serve(edit game: Game, caller: Regular, pair: Pair, question: Motion? = none) -> List<Move> {
  motion = question else game.shop.life(caller).habits[game.visits_by(caller).size].doing.motion
  var moves: List<Move> = [:welcome, :turn_over, :ask(motion), :fit(pair)]
  for move in moves { game.play(move) }
  if game.next_caller() is none {
    game.play(:lock_up)
    moves.push(:lock_up)
  }

  moves
}

// Plays until `call_count` calls are over. Each asks about the next of the customer's hours. They
// get the next of `fittings` that's theirs, and otherwise have their own pair resoled.
pub fn moves_through(call_count: Int, take fittings: List<(Regular, Pair)>) -> List<Move> {
  var game = cast.new_game(), moves = List<Move>()
  for _ in 0..call_count {
    caller = game.next_caller() else panic("the story is over")
    var pair = game.shop.life(caller).pair
    if fittings.find_where(((regular, _)) => regular == caller) is some(at) {
      pair = fittings.remove(at).1
    }

    moves.append(serve(edit game, caller, pair))
  }

  moves
}

// Fittings in which a regular's earlier calls end in a resoling, and the last in this pair.
pub fn at_last_call(regular: Regular, pair: Pair) -> List<(Regular, Pair)> {
  own = cast.script_of(regular).first_pair
  [(regular, own), (regular, own), (regular, pair)]
}

pub fn game_through(call_count: Int, take fittings: List<(Regular, Pair)>) -> Game {
  var game = cast.new_game()
  for move in moves_through(call_count, fittings) { game.play(move) }
  game
}

// Plays a question and a fitting at each of a regular's first calls, and stops as they walk in for
// the next. Everyone else is resoled.
pub fn moves_to_call_after(regular: Regular, take calls: List<(Motion, Pair)>) -> List<Move> {
  var game = cast.new_game(), moves = List<Move>()
  loop {
    caller = game.next_caller() else panic("the story is over")
    if caller != regular {
      own = game.shop.life(caller).pair
      moves.append(serve(edit game, caller, own))
      continue
    }

    if calls.is_empty() { return moves + [:welcome] }
    (question, pair) = calls.remove(0)
    moves.append(serve(edit game, caller, pair, question: question))
  }
}

// Resoles everyone for `calls_over` calls, and stops once the next caller has answered. Those in
// `first_questions` are asked that at their first call. Any other is about the first hour left.
pub fn moves_to_fitting(calls_over: Int, first_questions: [(Regular, Motion)]) -> List<Move> {
  var game = cast.new_game(), moves = List<Move>()
  loop {
    caller = game.next_caller() else panic("the story is over")
    life = copy game.shop.life(caller)
    asked = game.visits_by(caller).filter_map(visit => visit.asked)
    hour_left = life.habits.first_where(habit => not asked.any(motion => habit.involves(motion)))
      else panic("there's an hour for each call")
    question = first_questions.first_where(
      ((regular, _)) => regular == caller and asked.is_empty()
    )?.1 else hour_left.doing.motion
    if game.visits.size == calls_over { return moves + [:welcome, :turn_over, :ask(question)] }
    moves.append(serve(edit game, caller, life.pair, question: question))
  }
}

// Fittings for a whole story, in which each call gets any pair that's on offer.
pub fn random_fittings(seed: Int) -> List<(Regular, Pair)> {
  var game = cast.new_game(), luck = random.new(seed), fittings = List<(Regular, Pair)>()
  while game.next_caller() is some(caller) {
    on_offer = [game.shop.life(caller).pair] + game.shop.shelves
    pair = on_offer[luck.below(on_offer.size)]
    fittings.push((caller, pair))
    _ = serve(edit game, caller, pair)
  }

  fittings
}
