// How a test gets to a moment in the story.
import random
import ../rules/calendar { Season }
import ../rules/game { Game, Move }
import ../rules/life { Regular }
import ../rules/motion { Motion }
import ../rules/pair { Pair }
import ../rules/visit { Call, Visit }
import ./cast

pub type Year = first_year | second_year

// Each moment of the story, named for what's on the screen. A call has four: the old shoes are on
// the counter, their soles are turned up, the question has been answered, and a pair is fitted.
pub type Scene =
  | morning(Season, Year)
  | counter(Regular, Call)
  | soles(Regular, Call)
  | fitting(Regular, Call)
  | parting(Regular, Call)
  | closing_time

// Each regular gets their own pairs from this list, one at a call. After that they're resoled.
pub type Fittings = List<(Regular, Pair)>

// Each is asked their own questions in the same way, and after that about the first hour left.
pub type Questions = List<(Regular, Motion)>

pub fn game_at(scene: Scene, fittings: Fittings = [], questions: Questions = []) -> Game {
  play_to(scene, fittings, questions).0
}

pub fn moves_to(scene: Scene, fittings: Fittings = [], questions: Questions = []) -> List<Move> {
  play_to(scene, fittings, questions).1
}

fn play_to(scene: Scene, fittings: Fittings, questions: Questions) -> (Game, List<Move>) {
  var game = cast.new_game(), moves = List<Move>()
  while scene_of(game) != scene {
    move = next_move(game, fittings, questions)
    game.play(move)
    moves.push(move)
  }

  (game, moves)
}

fn scene_of(game: Game) -> Scene {
  if game.stage == :ended { return :closing_time }
  current = game.at_counter()
    else return :morning(calendar.season_numbered(game.season), Year.all[game.season / 4])
  match game.stage {
    :listening => :counter(current.life.owner, current.call)
    :examining => :soles(current.life.owner, current.call)
    :choosing => :fitting(current.life.owner, current.call)
    else => :parting(current.life.owner, current.call)
  }
}

fn next_move(game: Game, fittings: Fittings, questions: Questions) -> Move {
  current = game.at_counter() else return :welcome
  match game.stage {
    :listening => :turn_over
    :examining => :ask(planned_for(current, questions) else first_errand_unasked(current))
    :choosing => :fit(planned_for(current, fittings) else current.life.pair)
    else => if game.next_caller() is none { :lock_up } else { :welcome }
  }
}

fn planned_for<T: Copy>(current: Visit, plan: [(Regular, T)]) -> T? {
  plan.filter(((regular, _)) => regular == current.life.owner).get(Int(current.call))?.1
}

fn first_errand_unasked(current: Visit) -> Motion {
  errands = current.life.habits.map(habit => habit.doing.motion)
  errands.first_where(motion => current.would_answer(motion))
    else panic("there's an hour for each call")
}

// These take Edith and Bram dancing, and so they meet at the Corn Exchange.
pub const dancers: Fittings = [(:edith, :satin_straps), (:bram, :brogues)]

// Puts each fitting off until that regular's last call, after two resolings.
pub fn at_last_call(fittings: Fittings) -> Fittings {
  fittings.flat_map(((regular, pair)) => {
    own = cast.script_of(regular).first_pair
    [(regular, own), (regular, own), (regular, pair)]
  })
}

// Fittings for a whole story, in which each call gets any pair that's on offer.
pub fn random_fittings(seed: Int) -> Fittings {
  var game = cast.new_game(), luck = random.new(seed), fittings: Fittings = []
  while game.stage != :ended {
    if scene_of(game) is :fitting(customer, _) {
      on_offer = [game.shop.life(customer).pair] + game.shop.shelves
      fittings.push((customer, on_offer[luck.below(on_offer.size)]))
    }

    move = next_move(game, fittings, [])
    game.play(move)
  }

  fittings
}

test "a regular's questions and pairs go to their calls in turn, and then the plain ones do" {
  game = game_at(
    :fitting(:bram, :last),
    [(:bram, :brogues), (:edith, :clogs), (:bram, :runners)],
    questions: [(:bram, :walking)],
  )
  expect game.visits_by(:bram).map(call => (call.asked, call.fitted))
    == [(:walking, :brogues), (:dancing, :runners), (:cycling, none)]
  expect game.visits_by(:edith).map(call => call.fitted) == [:clogs, :clogs, :clogs]
  expect (game.season, game.stage) == (4, :choosing)
}
