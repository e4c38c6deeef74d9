// What the glass says of the mark that's under it.
import ../rules/calendar
import ../rules/life { Outing }
import ../rules/motion { Motion }
import ../rules/visit { Visit }
import ./cast { part_of }

// Whether they've spoken of this errand, in telling their week or in an answer.
fn is_known(visit: Visit, motion: Motion) -> Bool {
  hour = part_of(visit).hour_of(motion) else return false
  hour.told.motion == motion or hour.first_habit().is_confided_by(visit.asked_so_far())
}

// A mark shows when it was made, and how. Only its owner can say where.
pub fn describe_outing(visit: Visit, outing: Outing) -> Text {
  when = calendar.describe_week(outing.week)
  if is_known(visit, outing.motion) {
    "{part_of(visit).errand(outing.motion).label}, in {when}."
  } else {
    "{outing.motion.label} somewhere, in {when}."
  }
}
