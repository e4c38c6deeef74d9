// The seven ways that two regulars can take to the same place at the same hour, and their words.
import ../rules/life { Regular }
import ../rules/motion { Motion }

pub data Meeting {
  key title: Text,
  between: (Regular, Regular),
  motion: Motion,
  // How it's told while both of them still go.
  story: Text,
  // How it's told once either has given it up. Nothing in this may say that it goes on.
  past_story: Text,
  // What each of the two adds to their letter about the other, in the order of `between`.
  postscripts: (Text, Text),
} where not story.starts_with(past_story)

pub const all: List<Meeting> = [
  Meeting {
    title: "At the Corn Exchange",
    between: (:edith, :bram),
    motion: :dancing,
    story: "Mrs Marlow found a former pupil trembling by the coats, and taught him the foxtrot as she once taught him his tables: out loud, in front of everyone.",
    past_story: "Mrs Marlow found a former pupil trembling by the coats, and for a while she taught him the foxtrot as she had once taught him his tables: out loud, in front of everyone.",
    postscripts: (
      "Bram Okafor is at the Corn Exchange too, and partners me. He apologizes on the turns, but I always said that he would come on.",
      "Mrs Marlow dances with me on Thursdays. She says I’m to call her Edith. I can do that or the foxtrot, but not both.",
    ),
  },
  Meeting {
    title: "On the cliff path",
    between: (:edith, :noor),
    motion: :walking,
    story: "Doctor and patient met at the light, each astonished to find the other following the prescription. They take turns to bring the flask.",
    past_story: "Doctor and patient met at the light, each astonished to find the other following the prescription. For a time they took turns to bring the flask.",
    postscripts: (
      "I meet Dr Haddad on the cliff path. She asks after my knees, and I ask whether she has had any lunch. We both fib.",
      "I keep meeting Edith Marlow on the cliff path. I’m the one who prescribed it, and she marks my posture.",
    ),
  },
  Meeting {
    title: "At the allotments",
    between: (:bram, :noor),
    motion: :kneeling,
    story: "Plots nine and ten share a tap. She has taken his pulse twice, and can’t account for it. He has mended her watch, which wasn’t broken.",
    past_story: "Plots nine and ten shared a tap, for a while. She took his pulse twice, and couldn’t account for it. He mended her watch, which wasn’t broken.",
    postscripts: (
      "Dr Haddad has the next allotment, and we’re both there on Saturdays. When I can’t think what to say I water her asparagus. It’s very well watered.",
      "Bram Okafor works the plot next to mine. My pulse runs fast at the shared tap. I have ruled out everything else.",
    ),
  },
  Meeting {
    title: "On the road to night school",
    between: (:thorne, :wren),
    motion: :cycling,
    story: "Mr Thorne mended Wren Tully’s puncture, and now waits for her at the crossroads. He is there every Tuesday, exactly when he said he would be.",
    past_story: "Mr Thorne mended Wren Tully’s puncture, and for a time he waited for her at the crossroads. He was there every Tuesday, exactly when he had said he would be.",
    postscripts: (
      "Miss Wren Tully and I ride the same road to night school. She permits me to keep up. I carry a spare inner tube, against contingencies.",
      "Mr Thorne bikes to night school the same way as me. He does hand signals when there’s nobody for miles. He turns up, though.",
    ),
  },
  Meeting {
    title: "Out on the flats",
    between: (:wren, :ivo),
    motion: :wading,
    story: "Wren dug up a brass whistle, and the man digging bait beside her had to sit down on his bucket. He dropped it overboard on his first day.",
    past_story: "Wren once dug up a brass whistle, and the man digging bait beside her had to sit down on his bucket. He had dropped it overboard on his first day.",
    postscripts: (
      "Captain Lind digs bait next to me on the flats. He tells me what all my finds are. Mostly he says they’re off his ferry.",
      "Young Wren Tully works the flats alongside me. I get the worms and she gets the history. Best deckhand I never had.",
    ),
  },
  Meeting {
    title: "Up the church tower",
    between: (:thorne, :ivo),
    motion: :stairs,
    story: "The banker and the captain pass on the ninetieth step, where both pretend to admire the stonework. They have begun leaving a chessboard there.",
    past_story: "The banker and the captain used to pass on the ninetieth step, where both pretended to admire the stonework. For a while they kept a chessboard there.",
    postscripts: (
      "I encounter Captain Lind on the tower stairs. He is a bishop ahead of me at chess, and I have asked to see the books.",
      "I fall in with Mr Thorne on the tower stairs. We heave to on the way up. That’s for the chess, you understand, and not for breath.",
    ),
  },
  Meeting {
    title: "In the net loft",
    between: (:thorne, :ivo),
    motion: :dancing,
    story: "Captain Lind came face to face with his bank manager, who had a rose in his teeth. Nothing was said. The overdraft has been extended.",
    past_story: "Captain Lind once came face to face with his bank manager, who had a rose in his teeth. Nothing was said. The overdraft was extended.",
    postscripts: (
      "Captain Lind also attends the tango. We have not referred to it. His turns are in better order than his account.",
      "Mr Thorne is at the tango too, under full sail. I dip my flag to him, and we say no more about it.",
    ),
  },
]

// Whom this regular meets there, if it's a meeting of theirs.
pub fn Meeting.partner_of(self, regular: Regular) -> Regular? {
  if @between.0 == regular { return @between.1 }
  if @between.1 == regular { return @between.0 }
  none
}
