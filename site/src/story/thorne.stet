import ./script { Errand, Hour, Remarks, Script, Stationery }

pub const part = Script {
  name: "Percival Thorne",
  short_name: "Mr Thorne",
  about: "Manages the bank, and has never been seen to run",
  pronouns: :he,
  first_pair: :oxfords,
  greetings: [
    "Good day. I require something sober. I lead a life entirely without incident.",
    "Good day. I am here for the half-yearly audit.",
    "Good day. I have come to close the account, though not, I hope, the acquaintance.",
  ],
  partings: [
    "Satisfactory. I trust that this shop observes the same discretion as a bank.",
    "You would have made an alarming auditor.",
    "I find that I am in your debt. It is a novel sensation. Good day.",
  ],
  first_parting_if_resoled: "I am to keep the old pair. Prudent. I trust that the former soles will be filed in confidence.",
  spoken: Remarks {
    when_unchanged: "I have no movements to report. The position is unchanged.",
    when_comfortable: "The shoes have given a sound return.",
    when_sore: "There has been a certain amount of pain. I have written it off.",
  },
  written: Remarks {
    when_unchanged: "I beg to advise that my engagements stand as at our last interview. The whole week has been carried forward.",
    when_comfortable: "The shoes were examined at the close of the half-year, and no pain was found. I pass them without qualification.",
    when_sore: "I regret that the shoes hurt in the course of certain business. I must enter this as a complaint, though I shall not be charging interest.",
  },
  stationery: Stationery {
    letterhead: "The Estuary Bank · From the Manager",
    greeting: "Dear Proprietor,",
    sign_off: "I remain, to my surprise, your friend,",
    signature: "Percival Thorne",
  },
  hours: [
    Hour {
      when: "Tuesday evenings",
      told: Errand {
        motion: :cycling,
        longing: 3,
        label: "Riding over to teach night school",
        says: "On Tuesdays I bicycle to Market Sallow, to teach at the night school.",
        answer: "The statement is now accurate. Formerly I was at the ford, carrying toads over the lane. I think of them often.",
        news: "I have taken up that night school post. I mean, continued in it. The Scouts are seeing to a small matter at the ford.",
        written: "On Tuesdays I bicycle to Market Sallow and teach at the night school. We have reached compound interest, and there were gasps.",
        ending: "On Tuesdays he teaches night school. All his sums are about toads.",
      },
      untold: Errand {
        motion: :wading,
        longing: 4,
        label: "Helping toads across the ford",
        says: "Tuesdays, the toads. Kindly lower your voice.",
        answer: "Toads. They will cross at the ford, and the carts don’t look. I should dearly like to teach. But they are so very slow.",
        news: "The night school has been managing without me. Pay no attention to the bucket.",
        written: "On Tuesdays I stand in the ford and carry toads across. No receipt is given, and none is sought.",
        ending: "On Tuesdays he stands in the ford with a bucket. He has 4,112 toads on the books, and no losses.",
      },
      answer_after_a_spell: "I did teach at the night school, for two quarters. I have since returned to the ford, and the toads. The pupils were quicker, but in less danger.",
    },
    Hour {
      when: "Wednesday evenings",
      told: Errand {
        motion: :kneeling,
        longing: 3,
        label: "Evensong at St Crispin’s",
        says: "Wednesdays, evensong. Third pew, on my knees.",
        answer: "I do attend, and it rests me. There was a period when I was in the net loft, dancing the tango. I still have the rose.",
        news: "I went to evensong. As usual, that is. It was so quiet that I wept a little, and the verger lent me a duster.",
        written: "On Wednesdays I kneel at evensong. It is the one hour in which I am invited to forgive debts, and I find that I enjoy it.",
        ending: "On Wednesdays he kneels in the third pew, at peace. He takes the psalms with a slight Argentine lilt.",
      },
      untold: Errand {
        motion: :dancing,
        longing: 5,
        label: "Tango in the net loft",
        says: "Wednesdays I am El Contador. You need not write that down.",
        answer: "The tango. In the net loft. They call me El Contador. I do crave the quiet of evensong, but then somebody starts the accordion.",
        news: "The vicar has remarked on an empty pew. I have had a… recurrence of an old complaint. In the hips.",
        written: "On Wednesdays I dance the tango in the net loft. You will observe that I have put this in writing, on the bank’s own paper.",
        ending: "On Wednesdays he is El Contador. The whole town has always known, and would not dream of saying.",
      },
      answer_after_a_spell: "I did attend evensong, for two quarters, and was much rested. I am now back at the tango. One could hear the accordion from the third pew.",
    },
    Hour {
      when: "Sunday mornings",
      told: Errand {
        motion: :walking,
        longing: 4,
        label: "Walking the parish bounds",
        says: "On Sundays I walk the parish bounds, and inspect the roofs we have lent on.",
        answer: "Correct in every particular. I do time it so as to pass the tower. They are one ringer short. One can hear the gap.",
        news: "I have resumed the bounds. Eleven slates had slipped in my absence.",
        written: "On Sundays I walk the parish bounds and inspect the roofs. I beg to report that the security is sound, and the view considerable.",
        ending: "On Sundays he walks the bounds. Loose slates get mended, and no bill ever comes.",
      },
      untold: Errand {
        motion: :stairs,
        longing: 3,
        label: "Ringing in the bell tower",
        says: "Sundays, up the tower. I am the number five bell.",
        answer: "I ring the number five bell. It is arithmetic, only deafening. I do worry about my roofs, but I can see them from up there.",
        news: "You may have noticed that the bells no longer have a gap in them. I could not comment.",
        written: "On Sundays I climb the tower and ring the number five bell. It is the only statement of mine that the entire parish attends to.",
        ending: "On Sundays he climbs the tower and makes, by permutation, the loudest noise in the county.",
      },
      answer_after_a_spell: "Correct, with one amendment. For two quarters I rang the number five bell. I now walk the bounds again. One can hear the gap, and it is mine.",
    },
  ],
}
