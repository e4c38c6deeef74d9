import ./habit { Habit, Want }
import ./life { Life }
import ./shop { NotInStock }

fn habit(doing: Motion, missing: Motion) -> Habit {
  Habit { doing: Want { motion: doing, longing: 4 }, missing: Want { motion: missing, longing: 3 } }
}

// Everyone in this town has the same three habits, and shoes that leave them alone.
fn a_game() -> Game {
  pairs = [Pair.sensibles, :loafers, :oxfords, :clogs, :court_shoes, :sea_boots]
  habits = [habit(:waiting, :dancing), habit(:stairs, :kneeling), habit(:cycling, :wading)]
  lives = Regular.all.map(regular => Life(regular, pairs[Int(regular)], habits, 0))
  Game(Shop.stocked_for(lives) else panic("a pair is shared"))
}

fn Game.serve(edit self, question: Motion, pair: Pair) {
  for move in [Move.welcome, :turn_over, :ask(question), :fit(pair)] { @play(move) }
}

fn Game.resole_everyone(edit self) {
  while @next_caller() is some(caller) {
    question = [Motion.waiting, :stairs, :cycling][@visits_by(caller).size]
    @serve(question, @shop.life(caller).pair)
  }

  @play(:lock_up)
}

test "a visit has one question, after the soles are turned and before the fitting" {
  var game = a_game()
  game.play(:welcome)
  expect game.play(:ask(:waiting)) fails OutOfTurn {}
  game.play(:turn_over)
  expect game.play(:fit(:brogues)) fails OutOfTurn {}
  expect game.play(:ask(:walking)) fails OutOfTurn {}
  game.play(:ask(:waiting))
  expect game.play(:ask(:stairs)) fails OutOfTurn {}
  expect game.play(:fit(:loafers)) fails NotInStock {}
  game.play(:fit(:brogues))
  expect game.play(:fit(:tourers)) fails OutOfTurn {}
  expect game.play(:lock_up) fails OutOfTurn {}
}

test "the shoes come back two seasons later, marked by the new habit" {
  var game = a_game()
  game.serve(:waiting, :brogues)
  for _ in 0..2 { game.resole_everyone() }
  game.play(:welcome)
  [before, after] = game.visits_by(:edith) else panic("she has called twice")
  expect before.life.wear().any(outing => outing.motion == :waiting)
  expect not after.life.wear().any(outing => outing.motion == :waiting)
  expect after.life.wear().any(outing => outing.motion == :dancing)
  expect after.life.wear().all(outing => 26 <= outing.week < 52)

  // She has already told about that hour, from either side of it.
  game.play(:turn_over)
  expect game.play(:ask(:dancing)) fails OutOfTurn {}
}

test "a pair that leaves at a last call can't be had again, and the one handed in can" {
  var game = a_game()
  for _ in 0..4 { game.resole_everyone() }
  game.serve(:cycling, :brogues)
  expect game.shop.life(:edith).is_doing(:dancing)
  expect game.serve(:cycling, :brogues) fails NotInStock {}
  game.play(:fit(:sensibles))
  for _ in 0..4 { game.resole_everyone() }
  expect game.shop.wearer_of(:brogues) == :edith and game.shop.wearer_of(:sensibles) == :bram
}

test "the story ends after eight seasons, and three calls from everyone" {
  var game = a_game()
  for _ in 0..8 { game.resole_everyone() }
  expect game.stage == :ended and game.visits.size == 18
  expect game.play(:welcome) fails OutOfTurn {}
}

test "the customer leaves in the pair that was chosen, and nobody else's soles are touched" {
  var game = a_game()
  before = copy game.shop
  game.serve(:waiting, :brogues)
  expect game.shop.life(:edith).pair == :brogues and game.shop.life(:edith).wear().is_empty()
  expect game.shop.lives[1..] == before.lives[1..]
}

test "a season passes for everyone, and adds to their marks without wiping any" {
  var game = a_game()
  game.resole_everyone()
  before = copy game.shop.lives
  game.resole_everyone()
  expect game.shop.lives.map(life => life.week) == List.filled(6, 52)

  // It was Mr Thorne's and Wren's season to be resoled.
  for regular in [Regular.edith, :bram, :noor, :ivo] {
    (was, now) = (before[Int(regular)].wear(), game.shop.life(regular).wear())
    expect now.size > was.size > 0 and now[..was.size] == was
  }
}

test "two letters come in the second autumn, two in winter and two at closing time" {
  var game = a_game(), counts = List<Int>()
  for _ in 0..8 {
    game.resole_everyone()
    counts.push(game.letters.size)
  }

  expect counts == [0, 0, 0, 0, 0, 2, 4, 6]
  expect game.letters.map(sent => sent.writer()) == Regular.all
}

test "a letter's soles run from the last call until it comes, though its writer lives on" {
  var game = a_game()
  for _ in 0..6 { game.resole_everyone() }
  as_they_came = copy game.letters
  expect game.letter_from(:bram) == as_they_came[1] and game.letter_from(:wren) is none
  for _ in 0..2 { game.resole_everyone() }
  expect game.letters[..2] == as_they_came

  weeks = game.letters.map(sent => sent.life().wear().map(outing => outing.week))
  expect weeks.map(marked => (marked.min(), marked.max()))
    == [(78, 103), (78, 103), (91, 116), (91, 116), (104, 129), (117, 129)]
}
