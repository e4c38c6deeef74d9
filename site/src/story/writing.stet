// What a regular's letter says.
import ../art/marks { marks_on }
import ../rules/game { Game }
import ../rules/letter { Letter }
import ../rules/life { soles_show_every_habit }
import ../rules/motion { Motion }
import ./cast

// All that comes between the greeting and the signature.
pub fn lines(letter: Letter) -> List<Text> {
  spec writer = cast.script_of(letter.last_call.life.owner)
  spec now = letter.town.life(letter.last_call.life.owner)

  // There's a line for each habit that they didn't have as they came in to their last call.
  spec changed = now.habits
    .map(habit => habit.doing.motion)
    .filter(motion => every was in letter.last_call.life.habits { was.doing.motion != motion })
  claim result.size == max(changed.size, 1) + 1
  claim every i, motion in changed { result[i] == writer.errand(motion).written }
  claim if changed.is_empty() { result[0] == writer.letter.when_unchanged }

  // The last line complains just when the pair hurts for something that they now do.
  spec hurts = any habit in now.habits { now.pair.ease(habit.doing.motion) < 0 }
  claim result.last()
    == if hurts { writer.letter.when_sore } else { writer.letter.when_comfortable }

  part = cast.script_of(letter.writer())
  taken_up = letter.life().taken_up_since(letter.last_call.life)
  var written = taken_up.map(motion => part.errand(motion).written)
  if written.is_empty() { written.push(part.letter.when_unchanged) }
  written.push(
    if letter.life().is_sore() { part.letter.when_sore } else { part.letter.when_comfortable }
  )
  written
}

// The rubbing that's enclosed bears the letter out. It shows all that they do, and nothing else,
// and each mark is a real outing from between the last call and the day that the letter came.
pub proof fn a_letter_fits_its_rubbing(game: Game, letter: Letter, motion: Motion) {
  require game.letters.has(letter)
  claim (any mark in marks_on(letter.life()) { mark.outing.motion == motion })
    == letter.life().is_doing(motion)
  claim every mark in marks_on(letter.life()) {
    game.shop.life(letter.writer()).diary.has(mark.outing)
  }

  claim every outing in game.shop.life(letter.writer()).diary {
    (any mark in marks_on(letter.life()) { mark.outing == outing })
      == (letter.last_call.life.week <= outing.week < 26 + 13 * letter.season())
  }

  soles_show_every_habit(letter.life(), motion)
}
