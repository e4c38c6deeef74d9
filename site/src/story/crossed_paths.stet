// Which meetings have really happened, and how the town tells of them.
import ../rules/calendar { weeks_a_season, weeks_before }
import ../rules/game { Game }
import ../rules/life { Life, Regular }
import ../rules/motion { Motion }
import ./cast
import ./meetings { Meeting }

fn went_out(life: Life, week: Int, motion: Motion) -> Bool {
  life.diary.any(outing => outing.week == week and outing.motion == motion)
}

pub spec fn both_went(meeting: Meeting, game: Game, week: Int) -> Bool {
  every regular in [meeting.between.0, meeting.between.1] {
    any outing in game.shop.life(regular).diary {
      outing.week == week and outing.motion == meeting.motion
    }
  }
}

// The first week in which both of them really went.
pub fn first_week(meeting: Meeting, game: Game) -> Int? {
  claim if result is some(first) { both_went(meeting, game, first) }
  claim every week: Int {
    if both_went(meeting, game, week) { result is some(first) and first <= week }
  }

  (one, other) = (game.shop.life(meeting.between.0), game.shop.life(meeting.between.1))
  one.diary.first_where(
    outing => outing.motion == meeting.motion and went_out(other, outing.week, meeting.motion)
  )?.week
}

// How a meeting that has happened is told, as things now stand.
pub fn story_now(meeting: Meeting, game: Game) -> Text {
  spec gone = [meeting.between.0, meeting.between.1].filter(
    regular => not game.shop.life(regular).is_doing(meeting.motion)
  )
  claim if gone.size == 0 { result == meeting.story }
  claim if gone.size == 1 {
    result == "{meeting.past_story} {cast.script_of(gone[0]).short_name} no longer goes."
  }

  claim if gone.size == 2 { result == "{meeting.past_story} Neither of them goes now." }

  (one, other) = meeting.between
  motion = meeting.motion
  match (game.shop.life(one).is_doing(motion), game.shop.life(other).is_doing(motion)) {
    (true, true) => meeting.story
    (false, true) => "{meeting.past_story} {cast.script_of(one).short_name} no longer goes."
    (true, false) => "{meeting.past_story} {cast.script_of(other).short_name} no longer goes."
    (false, false) => "{meeting.past_story} Neither of them goes now."
  }
}

// No meeting is ever told in the words for one that goes on, once either of them has given it up.
pub proof fn a_lapsed_meeting_is_told_as_past(game: Game, meeting: Meeting, regular: Regular) {
  require regular == meeting.between.0 or regular == meeting.between.1
  require not game.shop.life(regular).is_doing(meeting.motion)
  claim story_now(meeting, game).starts_with(meeting.past_story)
  claim story_now(meeting, game) != meeting.story
}

pub fn so_far(game: Game) -> List<Meeting> {
  claim every meeting in result { meetings.all.has(meeting) }
  claim every meeting in meetings.all {
    result.has(meeting) == any week: Int { both_went(meeting, game, week) }
  }

  meetings.all.filter(meeting => first_week(meeting, game) is not none)
}

// The meetings that first happened in the 13 weeks before this season.
pub fn last_season(game: Game) -> List<Meeting> {
  spec now = weeks_before(game.season)
  claim every meeting in result { meetings.all.has(meeting) }
  claim every meeting in meetings.all {
    result.has(meeting)
      == (first_week(meeting, game) is some(week) and now - weeks_a_season <= week < now)
  }

  since = calendar.first_week_of(game.season - 1)
  meetings.all.filter(meeting => first_week(meeting, game) is some(week) and week >= since)
}
