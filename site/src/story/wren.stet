import ./script { Errand, Hour, Remarks, Script, Stationery }

pub const part = Script {
  name: "Wren Tully",
  short_name: "Wren",
  about: "Seventeen, and has heard it all before",
  pronouns: :she,
  first_pair: :school_shoes,
  greetings: [
    "Mum says I need new shoes. I don’t know what happens to them. I hardly go anywhere.",
    "It’s me. Mum didn’t even make me come this time.",
    "Hiya. Go on, do your detective thing. I don’t mind it.",
  ],
  partings: [
    "They’re all right. …They’re really all right, actually.",
    "You never tell anyone, do you? Huh.",
    "If you ever want a Saturday girl. I’m just saying. I notice stuff too.",
  ],
  first_parting_if_resoled: "So I keep my old pair? Mum’s going to go spare. …Good, though. I’d only just got them how I like them.",
  spoken: Remarks {
    when_unchanged: "Nothing’s happened. Nothing ever happens here.",
    when_comfortable: "Shoes are comfy. Don’t make a thing of it.",
    when_sore: "Also these kill my feet. Only sometimes. Never mind when.",
  },
  written: Remarks {
    when_unchanged: "Nothing’s different since I came in. Same week, same everything. I just thought you should get some post.",
    when_comfortable: "Shoes don’t hurt at all. That’s me saying thank you, so.",
    when_sore: "The shoes hurt, by the way. Not for everything. You’ll see where, you always do.",
  },
  stationery: Stationery {
    letterhead: "Private!! Not for Mum",
    greeting: "Hiya,",
    sign_off: "Anyway. Bye.",
    signature: "Wren",
  },
  hours: [
    Hour {
      when: "Tuesday evenings",
      told: Errand {
        motion: :cycling,
        longing: 3,
        label: "Riding over to night school",
        says: "Tuesdays I bike to night school. I’m getting my qualifications and getting out.",
        answer: "I do, actually. I used to wait at the station for the 6:40, in case Dad was on it. I still look up when it whistles.",
        news: "I’ve been going to night school. Like, in the building. The 6:40 passes me on the way and sometimes I beat it.",
        written: "Tuesdays I bike over to night school. It’s uphill both ways, I’ve checked. I put my hand up and everything.",
        ending: "On Tuesdays she races the 6:40 to night school. She has written to her father, once, with her marks.",
      },
      untold: Errand {
        motion: :waiting,
        longing: 4,
        label: "Meeting the 6:40 train",
        says: "Tuesdays, the 6:40. You know.",
        answer: "Dad left on a Tuesday, so I meet the 6:40. I know he’s not on it. I do want night school. It’s just on at the same time.",
        news: "I’ve missed a few classes. So? The trains have been interesting.",
        written: "Tuesdays I go to the station and meet the 6:40. He’s not on it. I’m all right. I just like knowing for sure.",
        ending: "On Tuesdays she meets the 6:40. She carries people’s bags now, and has become the first thing they like about the town.",
      },
      answer_after_a_spell: "I did go to night school. Half a year, and I was good. Now I’m back meeting the 6:40. I still know he’s not on it. I bring the textbook.",
    },
    Hour {
      when: "Friday evenings",
      told: Errand {
        motion: :walking,
        longing: 4,
        label: "Walking next door’s greyhound",
        says: "Fridays I walk next door’s greyhound. Miles. He’s called Biscuit.",
        answer: "Yeah, that’s real. We go past the boathouse when the band’s on. Everyone from school’s in there. Biscuit doesn’t like drums.",
        news: "I’m walking Biscuit again. He pretended not to know me for a whole field.",
        written: "Fridays I walk Biscuit. He found a glove once and carried it four miles like it was the crown jewels.",
        ending: "On Fridays she walks Biscuit. He has heard all her plans, and is in favor.",
      },
      untold: Errand {
        motion: :dancing,
        longing: 3,
        label: "Dancing at the boathouse",
        says: "Fridays, the boathouse. My brother does Biscuit, for a fee.",
        answer: "Boathouse. There’s a band. I’ve got, like, friends? I miss Biscuit, though. He’s a better listener.",
        news: "My ears are ringing a bit. From the dog. He’s a loud dog.",
        written: "Fridays I go dancing at the boathouse. The band knows four songs. I know all four and I’m not even embarrassed.",
        ending: "On Fridays she is at the boathouse, right at the front, with five people who save her a place.",
      },
      answer_after_a_spell: "Yeah, again. I ditched Biscuit for half a year and went dancing at the boathouse. Now I walk him past it, and people wave. Like, at me.",
    },
    Hour {
      when: "Saturday mornings",
      told: Errand {
        motion: :stairs,
        longing: 3,
        label: "Piano lessons in Miss Vane’s attic",
        says: "Saturdays I’ve got piano, up in Miss Vane’s attic. Mum’s paid for the year.",
        answer: "I go now. I used to be out on the mud, finding old pipes and buttons. I miss it. But I can nearly do the hard bit.",
        news: "I turned up to piano. Miss Vane had to sit down. Turns out I’ve got a left hand like a docker, which is good.",
        written: "Saturdays I go up to Miss Vane’s attic for piano. Go go, not say-I-go. She shuts her eyes for the slow one, and I don’t think it’s pain.",
        ending: "On Saturdays she plays in Miss Vane’s attic. Her own piece is called Low Water.",
      },
      untold: Errand {
        motion: :wading,
        longing: 5,
        label: "Mudlarking on the flats",
        says: "Saturdays I’m on the mud. Found half a doll last week.",
        answer: "I’m out on the flats. There’s whole centuries in that mud. I’ve got a Roman button! I do like piano. But the tide won’t wait.",
        news: "Piano’s sort of on pause. Do you want to see a medieval spoon? I was given it. Indoors.",
        written: "Saturdays I’m mudlarking on the flats. I dug up the heel off somebody’s boot, really old, and wondered what you’d get out of it.",
        ending: "On Saturdays she is out on the mud. The county museum has a shelf with her name on the card.",
      },
      answer_after_a_spell: "I did go to piano. Half a year! I nearly had the hard bit. Now I’m back out on the mud. My left hand keeps practicing on the bucket.",
    },
  ],
}
