// Who is named beside an errand on the scales, as in "Edith wants this too".
import ../rules/game { Game }
import ../rules/life { Regular }
import ../rules/motion { Motion }
import ./cast
import ./meetings

spec fn could_meet(one: Regular, other: Regular, motion: Motion) -> Bool {
  any meeting in meetings.all {
    meeting.motion == motion
      and (meeting.between == (one, other) or meeting.between == (other, one))
  }
}

// Whether someone has answered a question about the hour that has this errand, from either side.
spec fn has_answered(game: Game, regular: Regular, motion: Motion) -> Bool {
  any visit in game.visits {
    visit.life.owner == regular and any hour in cast.script_of(regular).hours {
      (motion == hour.told.motion or motion == hour.untold.motion)
        and (visit.asked == hour.told.motion or visit.asked == hour.untold.motion)
    }
  }
}

fn is_known_to_want(game: Game, regular: Regular, motion: Motion) -> Bool {
  claim result == has_answered(game, regular, motion)

  hour = cast.script_of(regular).hour_of(motion) else return false
  questions = game.questions_put_to(regular)
  prove hour.first_habit().is_confided_by(questions)
    == (questions.has(hour.told.motion) or questions.has(hour.untold.motion))
  hour.first_habit().is_confided_by(questions)
}

// Who is known to want this errand too.
pub fn company_for(game: Game, regular: Regular, motion: Motion) -> List<Regular> {
  // Only the questions come into this, so it can't give away whether the other one goes.
  claim every other: Regular {
    result.has(other)
      == (could_meet(regular, other, motion)
        and has_answered(game, regular, motion)
        and has_answered(game, other, motion))
  }

  if not is_known_to_want(game, regular, motion) { return [] }
  Regular.all.filter(other => {
    meetings.all.any(meeting => meeting.motion == motion and meeting.partner_of(regular) == other)
      and is_known_to_want(game, other, motion)
  })
}
