// How a regular's week has turned out, beside how it began and how they told it.
import ../art/marks
import ../rules/game { Game }
import ../rules/life { Life, Regular }
import ./cast
import ./script { Hour }

pub table Turn | label: Str {
  secret_kept  | "Secret kept"
  made_true    | "Fib made true"
  always_true  | "True all along"
  true_again   | "True again"
  wish_granted | "Wish granted"
}

table turn_for(began_as_a_fib: Bool, was_ever_a_fib: Bool, is_as_told: Bool) -> Turn {
  true  | _     | false => :secret_kept
  true  | _     | true  => :made_true
  false | false | true  => :always_true
  false | true  | true  => :true_again
  false | _     | false => :wish_granted
}

pub data Outcome { key when: Text, turn: Turn, ending: Text, is_sore: Bool }

// What each label means, which errand the hour's last words are about, and when it's said to hurt.
spec fn is_true_of(outcome: Outcome, hour: Hour, life: Life) -> Bool {
  began_true = hour.told.longing >= hour.untold.longing
  ends_true = life.is_doing(hour.told.motion)
  has_strayed = any outing in life.diary { outing.motion == hour.untold.motion }
  is_labeled_rightly = match outcome.turn {
    :secret_kept => not began_true and not ends_true
    :made_true => not began_true and ends_true
    :always_true => began_true and ends_true and not has_strayed
    :true_again => began_true and ends_true and has_strayed
    :wish_granted => began_true and not ends_true
  }

  last = if ends_true { hour.told } else { hour.untold }
  is_labeled_rightly
    and outcome.ending == last.ending
    and outcome.is_sore == (life.pair.ease(last.motion) < 0)
}

pub fn outcomes(life: Life) -> List<Outcome> {
  claim result.size == cast.script_of(life.owner).hours.size
  claim every i, hour in cast.script_of(life.owner).hours { is_true_of(result[i], hour, life) }

  cast.script_of(life.owner).hours.map(hour => {
    is_as_told = life.is_doing(hour.told.motion)
    was_ever_a_fib = life.diary.any(outing => outing.motion == hour.untold.motion)
    errand = if is_as_told { hour.told } else { hour.untold }
    Outcome {
      when: hour.when,
      turn: turn_for(hour.began_as_a_fib(), was_ever_a_fib, is_as_told),
      ending: errand.ending,
      is_sore: life.pair.hurts_for(errand.motion),
    }
  })
}

// "True all along" never stands beside a rubbing that has a mark of the hour's other errand.
pub proof fn true_all_along_fits_the_rubbings(game: Game, regular: Regular) {
  claim every i, hour in cast.script_of(regular).hours {
    if outcomes(game.shop.life(regular))[i].turn == :always_true {
      every visit in game.visits_by(regular) {
        every mark in marks.marks_on(visit.life) { mark.outing.motion != hour.untold.motion }
      }
    }
  }

  // The fourth rubbing is the one that came by post.
  claim every i, hour in cast.script_of(regular).hours {
    if outcomes(game.shop.life(regular))[i].turn == :always_true
        and game.letter_from(regular) is some(letter) {
      every mark in marks.marks_on(letter.life()) { mark.outing.motion != hour.untold.motion }
    }
  }

  life = game.shop.life(regular)
  prove every visit in game.visits_by(regular) {
    every mark in marks.marks_on(visit.life) { life.diary.has(mark.outing) }
  }

  prove if game.letter_from(regular) is some(letter) {
    every mark in marks.marks_on(letter.life()) { life.diary.has(mark.outing) }
  }
}

pub fn verdict(life: Life) -> Text {
  they = cast.script_of(life.owner).pronouns.they
  turns = outcomes(life).map(outcome => outcome.turn)
  if turns.has(:wish_granted) { return "You fitted a life that {they} never dared to claim." }
  if not turns.has(:made_true) { return "You fitted the life {they} had." }
  if not turns.has(:secret_kept) { return "You fitted the life {they} claimed." }
  "You fitted some of the life {they} had, and some that {they} claimed."
}
