// Ways to get a game to a given point, for other tests.
import ../rules/game { Game, Move }
import ../rules/life { Regular }
import ../rules/pair { Pair }
import ./cast

// Plays until `call_count` calls are over. Each asks about the next of the customer's hours. They
// get the next of `fittings` that's theirs, and otherwise have their own pair resoled.
pub fn moves_through(call_count: Int, take fittings: List<(Regular, Pair)>) -> List<Move> {
  var game = cast.new_game(), moves = List<Move>()
  for _ in 0..call_count {
    caller = game.next_caller() else panic("the story is over")
    habit = game.shop.life(caller).habits[game.visits_by(caller).size]
    var pair = game.shop.life(caller).pair
    if fittings.find_where(((regular, _)) => regular == caller) is some(at) {
      pair = fittings.remove(at).1
    }

    for move in [Move.welcome, :turn_over, :ask(habit.doing.motion), :fit(pair)] {
      game.play(move)
      moves.push(move)
    }

    if game.next_caller() is none {
      game.play(:lock_up)
      moves.push(:lock_up)
    }
  }

  moves
}

pub fn game_through(call_count: Int, take fittings: List<(Regular, Pair)>) -> Game {
  var game = cast.new_game()
  for move in moves_through(call_count, fittings) { game.play(move) }
  game
}
