import ./script { Errand, Hour, Remarks, Script, Stationery }

pub const part = Script {
  name: "Bram Okafor",
  short_name: "Bram",
  about: "Mends the clocks, and is early for everything",
  pronouns: :he,
  first_pair: :loafers,
  greetings: [
    "Hello! Sorry. I’m early. I need shoes for, um, a man who goes out a lot.",
    "Hello! Only four minutes early. I’m working on it.",
    "Hello. I came on time. I walked round the block twice to manage it.",
  ],
  partings: [
    "Oh, these are… I look like somebody. Thank you. Sorry. Thank you.",
    "Your clock’s a minute slow, by the way. I’ve always rather liked it.",
    "I’ve left your clock a minute slow. It suits the place.",
  ],
  first_parting_if_resoled: "Oh, I get to keep my old pair! Same case, new movement. Thank you. I’d only have apologized to new ones.",
  spoken: Remarks {
    when_unchanged: "No news, really. Everything’s ticking along.",
    when_comfortable: "I forget I’ve got them on, which is the best you can say of any mechanism.",
    when_sore: "They do rub a bit. It’s probably my feet’s fault.",
  },
  written: Remarks {
    when_unchanged: "Nothing’s changed since I saw you. Same week, going round at the same rate. In my trade that’s the good result.",
    when_comfortable: "The shoes don’t hurt anywhere. I keep checking, in case I’ve missed it. Thank you. I know I said that.",
    when_sore: "I hate to mention it, but the shoes do hurt, some days. I’ve written this bit out three times, and that’s the politest.",
  },
  stationery: Stationery {
    letterhead: "B. Okafor · Clocks mended while you wait",
    greeting: "Dear Shopkeeper (sorry, it’s only me),",
    sign_off: "Yours, in good time,",
    signature: "Bram Okafor",
  },
  hours: [
    Hour {
      when: "Thursday evenings",
      told: Errand {
        motion: :dancing,
        longing: 3,
        label: "Dancing at the Corn Exchange",
        says: "Thursdays I go dancing at the Corn Exchange. Can’t keep me off the floor.",
        answer: "I really do! I used to just listen from the gate. It was lovely out there, mind. Nobody to tread on.",
        news: "I went in. To the dance. My foot was tapping and the rest of me sort of followed it through the door.",
        written: "On Thursdays I go dancing at the Corn Exchange. Inside it! I count under my breath, and I’m told the drummer finds it a help.",
        ending: "On Thursdays he dances. He is not good, but he is never once off the beat.",
      },
      untold: Errand {
        motion: :waiting,
        longing: 4,
        label: "Listening at the dance hall gate",
        says: "Thursdays I’m at the gate, listening. As discussed.",
        answer: "I get as far as the gate. You can hear the band beautifully from there. Every week I buy a ticket, and every week I nearly go in.",
        news: "The dances are, um, sounding very good this year. From a range of distances.",
        written: "On Thursdays I stand at the dance hall gate and listen. The band gains about four seconds a waltz. I haven’t liked to say.",
        ending: "On Thursdays he listens from the gate. The band has taken to propping the door open for him.",
      },
      answer_after_a_spell: "I did go in! I danced for half a year, on hardly anybody. Now I’m back at the gate, listening. It sounds different when you know the steps.",
    },
    Hour {
      when: "Saturday mornings",
      told: Errand {
        motion: :cycling,
        longing: 4,
        label: "Riding round to wind the farm clocks",
        says: "Saturdays I cycle round the farms and wind their clocks.",
        answer: "That one’s true! Only I pass Dad’s old allotment on the way. It’s all brambles. I keep thinking I’ll stop.",
        news: "I’m back on the farm round. High Sallow had been living in Tuesday for a month.",
        written: "On Saturdays I ride round the farms and wind their clocks. At noon the whole valley strikes together, and I stop the bicycle to hear it.",
        ending: "On Saturdays he rides round the farms, and comes home with more eggs than he can explain.",
      },
      untold: Errand {
        motion: :kneeling,
        longing: 3,
        label: "Clearing his father’s allotment",
        says: "Saturdays I’m on Dad’s allotment. The farms are winding their own.",
        answer: "I stopped at Dad’s allotment. His labels were still there under the brambles, in his writing. I do miss the ride, though.",
        news: "The farm clocks are all running a bit slow. No idea why. Would you like some radishes?",
        written: "On Saturdays I work Dad’s allotment. Nothing there can be hurried, or put right with a screwdriver. I think that’s what he liked.",
        ending: "On Saturdays he kneels on his father’s allotment. The rhubarb had been waiting all along.",
      },
      answer_after_a_spell: "I’m on my round again, yes! I did work Dad’s allotment, for half a year. I got the brambles off all his labels. Now I ring my bell, going past.",
    },
    Hour {
      when: "Sunday afternoons",
      told: Errand {
        motion: :walking,
        longing: 3,
        label: "Training for the long coast walk",
        says: "Sundays I do twenty miles. I’m training to walk the whole coast.",
        answer: "I do, these days. I used to carry Nan’s coal up five floors and stay for cards. She threw me out. I miss losing to her.",
        news: "I did twenty actual miles! Nan saw the shoes and said she’d got a lodger for the coal, and I was to send postcards.",
        written: "On Sundays I do the coast walk, twenty miles at a go. I keep getting to places before the tea room opens.",
        ending: "He walks the coast, a Sunday at a time. Nan has the postcards all round her mirror.",
      },
      untold: Errand {
        motion: :stairs,
        longing: 5,
        label: "Carrying coal up to Nan",
        says: "Sundays it’s Nan, the coal, and five floors.",
        answer: "I carry Nan’s coal up five floors, and then she cheats at cards. I’ve got all the coast maps. But she’s ninety-one.",
        news: "The training’s in a more, um, vertical phase. Unrelated: I owe my nan nine pounds.",
        written: "On Sundays I carry Nan’s coal up the five floors, and stay for cards. She’s been known to hold six queens. I think it’s best to lose.",
        ending: "On Sundays he climbs to Nan with the coal. They do the coast together, on the map, and she cheats at that.",
      },
      answer_after_a_spell: "I did do the twenty miles, for half a year! Now I’m carrying Nan’s coal up again. She says the lodger was no good. He noticed her cheating.",
    },
  ],
}
