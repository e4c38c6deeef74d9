// When two regulars take to the same place at the same hour, the town hears about it.
import ../rules/calendar
import ../rules/game { Game }
import ../rules/life { Life, Regular }
import ../rules/motion { Motion }

pub data Meeting { key title: Text, between: (Regular, Regular), motion: Motion, story: Text }

pub const all: List<Meeting> = [
  Meeting {
    title: "At the Corn Exchange",
    between: (:edith, :bram),
    motion: :dancing,
    story: "Mrs Marlow found a former pupil trembling by the coats, and taught him the foxtrot as she once taught him his tables: out loud, in front of everyone.",
  },
  Meeting {
    title: "On the cliff path",
    between: (:edith, :noor),
    motion: :walking,
    story: "Doctor and patient met at the light, each astonished to find the other following the prescription. They take turns to bring the flask.",
  },
  Meeting {
    title: "At the allotments",
    between: (:bram, :noor),
    motion: :kneeling,
    story: "Plots nine and ten share a tap. She has taken his pulse twice, and can’t account for it. He has mended her watch, which wasn’t broken.",
  },
  Meeting {
    title: "On the road to night school",
    between: (:thorne, :wren),
    motion: :cycling,
    story: "Mr Thorne mended Wren Tully’s puncture, and now waits for her at the crossroads. He is there every Tuesday, exactly when he said he would be.",
  },
  Meeting {
    title: "Out on the flats",
    between: (:wren, :ivo),
    motion: :wading,
    story: "Wren dug up a brass whistle, and the man digging bait beside her had to sit down on his bucket. He dropped it overboard on his first day.",
  },
  Meeting {
    title: "Up the church tower",
    between: (:thorne, :ivo),
    motion: :stairs,
    story: "The banker and the captain pass on the ninetieth step, where both pretend to admire the stonework. They have begun leaving a chessboard there.",
  },
  Meeting {
    title: "In the net loft",
    between: (:thorne, :ivo),
    motion: :dancing,
    story: "Captain Lind came face to face with his bank manager, who had a rose in his teeth. Nothing was said. The overdraft has been extended.",
  },
]

fn went_out(life: Life, week: Int, motion: Motion) -> Bool {
  life.diary.any(outing => outing.week == week and outing.motion == motion)
}

// The first week in which both of them really went.
pub fn Meeting.week(self, game: Game) -> Int? {
  (one, other) = (game.shop.life(@between.0), game.shop.life(@between.1))
  one.diary.first_where(
    outing => outing.motion == @motion and went_out(other, outing.week, @motion)
  )?.week
}

pub fn so_far(game: Game) -> List<Meeting> { all.filter(meeting => meeting.week(game) is not none) }

pub fn last_season(game: Game) -> List<Meeting> {
  since = calendar.first_week_of(game.season - 1)
  all.filter(meeting => meeting.week(game) is some(week) and week >= since)
}
