// What a regular's letter says.
import ../art/marks { marks_on }
import ../rules/calendar { weeks_a_season, weeks_before }
import ../rules/foretelling { a_last_call_has_no_secrets }
import ../rules/game { Game }
import ../rules/letter { Letter }
import ../rules/life { Regular, paths_cross, soles_show_every_habit }
import ../rules/motion { Motion }
import ../rules/pair { Pair }
import ../rules/visit { Foretold, Visit }
import ./cast
import ./crossed_paths
import ./meetings { Meeting }
import ./report { is_true_report, report }

// All that comes between the greeting and the signature.
pub fn lines(letter: Letter) -> List<Text> {
  spec as_it_came = letter.town.life(letter.last_call.life.owner)
  claim is_true_report(result, :written, letter.last_call.life, as_it_came)

  report(:written, letter.last_call.life, letter.life())
}

// The week that's foretold as a last pair is chosen has no guess in it. It's the one that its owner
// then lives, and it has an errand that hurts just when their letter complains.
pub proof fn a_letter_is_as_foretold(game: Game, letter: Letter, choosing: Visit, pair: Pair) {
  require game.letters.has(letter)
  require identical(letter.last_call, Visit { ..choosing, fitted: pair })
  require choosing.life.habits.size == 3
  claim choosing.week_foretold(pair)
    == letter.life().habits.map(habit => Foretold { motion: habit.doing.motion, is_guess: false })
  claim if lines(letter) returns written {
    (any errand in choosing.week_foretold(pair) { pair.ease(errand.motion) < 0 })
      == (written.last() == cast.script_of(letter.writer()).written.when_sore)
  }

  a_last_call_has_no_secrets(game, letter.last_call)
}

// Whether this regular is one of a meeting's two, and both had its errand when the letter came.
spec fn is_kept_by(regular: Regular, meeting: Meeting, letter: Letter) -> Bool {
  (one, other) = meeting.between
  (regular == one or regular == other)
    and (any habit in letter.town.life(one).habits { habit.doing.motion == meeting.motion })
    and any habit in letter.town.life(other).habits { habit.doing.motion == meeting.motion }
}

pub fn postscripts(letter: Letter) -> List<Text> {
  spec writer = letter.last_call.life.owner
  claim result
    == meetings.all
      .filter(meeting => is_kept_by(writer, meeting, letter))
      .map(meeting => if writer == meeting.between.0 {
        meeting.postscripts.0
      } else {
        meeting.postscripts.1
      })

  meetings.all
    .filter(meeting => {
      other = meeting.partner_of(letter.writer()) else return false
      letter.life().is_doing(meeting.motion) and letter.town.life(other).is_doing(meeting.motion)
    })
    .map(meeting => {
      (ones, others) = meeting.postscripts
      if letter.writer() == meeting.between.0 { ones } else { others }
    })
}

// The rubbing that's enclosed bears the letter out. It shows all that they do, and nothing else,
// and each mark is a real outing from between the last call and the day that the letter came.
pub proof fn a_letter_fits_its_rubbing(game: Game, letter: Letter, motion: Motion) {
  require game.letters.has(letter)
  claim (any mark in marks_on(letter.life()) { mark.outing.motion == motion })
    == letter.life().is_doing(motion)
  claim every mark in marks_on(letter.life()) {
    game.shop.life(letter.writer()).diary.has(mark.outing)
  }

  claim every outing in game.shop.life(letter.writer()).diary {
    (any mark in marks_on(letter.life()) { mark.outing == outing })
      == (letter.last_call.life.week <= outing.week < weeks_before(letter.season()))
  }

  soles_show_every_habit(letter.life(), motion)
  prove letter.life().soled_in == letter.last_call.life.week
    and letter.life().week == weeks_before(letter.season())
  prove every outing in game.shop.life(letter.writer()).diary {
    outing.week >= letter.life().week or letter.life().diary.has(outing)
  }

  prove every outing in letter.life().wear() {
    any mark in marks_on(letter.life()) { mark.outing == outing }
  }
}

// Nobody writes of company that they haven't had. Both went in one week of the season just ended.
pub proof fn a_postscript_tells_of_a_real_meeting(game: Game, letter: Letter, meeting: Meeting) {
  require game.letters.has(letter) and meetings.all.has(meeting)
  require is_kept_by(letter.writer(), meeting, letter)

  spec came = weeks_before(letter.season())
  claim any week in came - weeks_a_season..came { crossed_paths.both_went(meeting, game, week) }

  (one, other) = (letter.town.life(meeting.between.0), letter.town.life(meeting.between.1))
  paths_cross(one, other, meeting.motion)
  prove every outing in one.diary { game.shop.life(meeting.between.0).diary.has(outing) }
  prove every outing in other.diary { game.shop.life(meeting.between.1).diary.has(outing) }
}
