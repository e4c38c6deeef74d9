// When two regulars take to the same place at the same hour, the town hears about it.
import ../rules/calendar
import ../rules/game { Game }
import ../rules/life { Life, Regular }
import ../rules/motion { Motion }
import ./cast

pub data Meeting {
  key title: Text,
  between: (Regular, Regular),
  motion: Motion,
  // How it's told while both of them still go.
  story: Text,
  // How it's told once either has given it up. Nothing in this may say that it goes on.
  past_story: Text,
  // What each of the two adds to their letter about the other, in the order of `between`.
  postscripts: (Text, Text),
} where not story.starts_with(past_story)

pub const all: List<Meeting> = [
  Meeting {
    title: "At the Corn Exchange",
    between: (:edith, :bram),
    motion: :dancing,
    story: "Mrs Marlow found a former pupil trembling by the coats, and taught him the foxtrot as she once taught him his tables: out loud, in front of everyone.",
    past_story: "Mrs Marlow found a former pupil trembling by the coats, and for a while she taught him the foxtrot as she had once taught him his tables: out loud, in front of everyone.",
    postscripts: (
      "Bram Okafor is at the Corn Exchange too, and partners me. He apologizes on the turns, but I always said that he would come on.",
      "Mrs Marlow dances with me on Thursdays. She says I’m to call her Edith. I can do that or the foxtrot, but not both.",
    ),
  },
  Meeting {
    title: "On the cliff path",
    between: (:edith, :noor),
    motion: :walking,
    story: "Doctor and patient met at the light, each astonished to find the other following the prescription. They take turns to bring the flask.",
    past_story: "Doctor and patient met at the light, each astonished to find the other following the prescription. For a time they took turns to bring the flask.",
    postscripts: (
      "I meet Dr Haddad on the cliff path. She asks after my knees, and I ask whether she has had any lunch. We both fib.",
      "I keep meeting Edith Marlow on the cliff path. I’m the one who prescribed it, and she marks my posture.",
    ),
  },
  Meeting {
    title: "At the allotments",
    between: (:bram, :noor),
    motion: :kneeling,
    story: "Plots nine and ten share a tap. She has taken his pulse twice, and can’t account for it. He has mended her watch, which wasn’t broken.",
    past_story: "Plots nine and ten shared a tap, for a while. She took his pulse twice, and couldn’t account for it. He mended her watch, which wasn’t broken.",
    postscripts: (
      "Dr Haddad has the next allotment, and we’re both there on Saturdays. When I can’t think what to say I water her asparagus. It’s very well watered.",
      "Bram Okafor works the plot next to mine. My pulse runs fast at the shared tap. I have ruled out everything else.",
    ),
  },
  Meeting {
    title: "On the road to night school",
    between: (:thorne, :wren),
    motion: :cycling,
    story: "Mr Thorne mended Wren Tully’s puncture, and now waits for her at the crossroads. He is there every Tuesday, exactly when he said he would be.",
    past_story: "Mr Thorne mended Wren Tully’s puncture, and for a time he waited for her at the crossroads. He was there every Tuesday, exactly when he had said he would be.",
    postscripts: (
      "Miss Wren Tully and I ride the same road to night school. She permits me to keep up. I carry a spare inner tube, against contingencies.",
      "Mr Thorne bikes to night school the same way as me. He does hand signals when there’s nobody for miles. He turns up, though.",
    ),
  },
  Meeting {
    title: "Out on the flats",
    between: (:wren, :ivo),
    motion: :wading,
    story: "Wren dug up a brass whistle, and the man digging bait beside her had to sit down on his bucket. He dropped it overboard on his first day.",
    past_story: "Wren once dug up a brass whistle, and the man digging bait beside her had to sit down on his bucket. He had dropped it overboard on his first day.",
    postscripts: (
      "Captain Lind digs bait next to me on the flats. He tells me what all my finds are. Mostly he says they’re off his ferry.",
      "Young Wren Tully works the flats alongside me. I get the worms and she gets the history. Best deckhand I never had.",
    ),
  },
  Meeting {
    title: "Up the church tower",
    between: (:thorne, :ivo),
    motion: :stairs,
    story: "The banker and the captain pass on the ninetieth step, where both pretend to admire the stonework. They have begun leaving a chessboard there.",
    past_story: "The banker and the captain used to pass on the ninetieth step, where both pretended to admire the stonework. For a while they kept a chessboard there.",
    postscripts: (
      "I encounter Captain Lind on the tower stairs. He is a bishop ahead of me at chess, and I have asked to see the books.",
      "I fall in with Mr Thorne on the tower stairs. We heave to on the way up. That’s for the chess, you understand, and not for breath.",
    ),
  },
  Meeting {
    title: "In the net loft",
    between: (:thorne, :ivo),
    motion: :dancing,
    story: "Captain Lind came face to face with his bank manager, who had a rose in his teeth. Nothing was said. The overdraft has been extended.",
    past_story: "Captain Lind once came face to face with his bank manager, who had a rose in his teeth. Nothing was said. The overdraft was extended.",
    postscripts: (
      "Captain Lind also attends the tango. We have not referred to it. His turns are in better order than his account.",
      "Mr Thorne is at the tango too, under full sail. I dip my flag to him, and we say no more about it.",
    ),
  },
]

// Whom this regular meets there, if it's a meeting of theirs.
pub fn Meeting.partner_of(self, regular: Regular) -> Regular? {
  if @between.0 == regular { return @between.1 }
  if @between.1 == regular { return @between.0 }
  none
}

spec fn could_meet(one: Regular, other: Regular, motion: Motion) -> Bool {
  any meeting in all {
    meeting.motion == motion
      and (meeting.between == (one, other) or meeting.between == (other, one))
  }
}

// Whether someone has answered a question about the hour that has this errand, from either side.
spec fn has_answered(game: Game, regular: Regular, motion: Motion) -> Bool {
  any visit in game.visits {
    visit.life.owner == regular and any hour in cast.script_of(regular).hours {
      (motion == hour.told.motion or motion == hour.untold.motion)
        and (visit.asked == hour.told.motion or visit.asked == hour.untold.motion)
    }
  }
}

fn is_known_to_want(game: Game, regular: Regular, motion: Motion) -> Bool {
  claim result == has_answered(game, regular, motion)

  hour = cast.script_of(regular).hour_of(motion) else return false
  questions = game.questions_put_to(regular)
  prove hour.first_habit().is_confided_by(questions)
    == (questions.has(hour.told.motion) or questions.has(hour.untold.motion))
  hour.first_habit().is_confided_by(questions)
}

// Who is known to want this errand too.
pub fn company_for(game: Game, regular: Regular, motion: Motion) -> List<Regular> {
  // Only the questions come into this, so it can't give away whether the other one goes.
  claim every other: Regular {
    result.has(other)
      == (could_meet(regular, other, motion)
        and has_answered(game, regular, motion)
        and has_answered(game, other, motion))
  }

  if not is_known_to_want(game, regular, motion) { return [] }
  Regular.all.filter(other => {
    all.any(meeting => meeting.motion == motion and meeting.partner_of(regular) == other)
      and is_known_to_want(game, other, motion)
  })
}

fn went_out(life: Life, week: Int, motion: Motion) -> Bool {
  life.diary.any(outing => outing.week == week and outing.motion == motion)
}

pub spec fn both_went(meeting: Meeting, game: Game, week: Int) -> Bool {
  every regular in [meeting.between.0, meeting.between.1] {
    any outing in game.shop.life(regular).diary {
      outing.week == week and outing.motion == meeting.motion
    }
  }
}

// The first week in which both of them really went.
pub fn Meeting.week(self, game: Game) -> Int? {
  claim if result is some(first) { both_went(self, game, first) }
  claim every week: Int {
    if both_went(self, game, week) { result is some(first) and first <= week }
  }

  (one, other) = (game.shop.life(@between.0), game.shop.life(@between.1))
  one.diary.first_where(
    outing => outing.motion == @motion and went_out(other, outing.week, @motion)
  )?.week
}

// How a meeting that has happened is told, as things now stand.
pub fn Meeting.story_now(self, game: Game) -> Text {
  spec gone =
    [@between.0, @between.1].filter(regular => not game.shop.life(regular).is_doing(@motion))
  claim if gone.size == 0 { result == @story }
  claim if gone.size == 1 {
    result == "{@past_story} {cast.script_of(gone[0]).short_name} no longer goes."
  }

  claim if gone.size == 2 { result == "{@past_story} Neither of them goes now." }

  (one, other) = @between
  match (game.shop.life(one).is_doing(@motion), game.shop.life(other).is_doing(@motion)) {
    (true, true) => @story
    (false, true) => "{@past_story} {cast.script_of(one).short_name} no longer goes."
    (true, false) => "{@past_story} {cast.script_of(other).short_name} no longer goes."
    (false, false) => "{@past_story} Neither of them goes now."
  }
}

// No meeting is ever told in the words for one that goes on, once either of them has given it up.
pub proof fn a_lapsed_meeting_is_told_as_past(game: Game, meeting: Meeting, regular: Regular) {
  require regular == meeting.between.0 or regular == meeting.between.1
  require not game.shop.life(regular).is_doing(meeting.motion)
  claim meeting.story_now(game).starts_with(meeting.past_story)
  claim meeting.story_now(game) != meeting.story
}

pub fn so_far(game: Game) -> List<Meeting> {
  claim every meeting in result { all.has(meeting) }
  claim every meeting in all {
    result.has(meeting) == any week: Int { both_went(meeting, game, week) }
  }

  all.filter(meeting => meeting.week(game) is not none)
}

// The meetings that first happened in the 13 weeks before this season.
pub fn last_season(game: Game) -> List<Meeting> {
  spec now = 26 + 13 * game.season
  claim every meeting in result { all.has(meeting) }
  claim every meeting in all {
    result.has(meeting) == (meeting.week(game) is some(week) and now - 13 <= week < now)
  }

  since = calendar.first_week_of(game.season - 1)
  all.filter(meeting => meeting.week(game) is some(week) and week >= since)
}
