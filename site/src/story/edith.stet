import ./script { Errand, Hour, Remarks, Script, Stationery }

pub const part = Script {
  name: "Edith Marlow",
  short_name: "Edith",
  about: "Taught the infants for forty-one years",
  pronouns: :she,
  first_pair: :sensibles,
  greetings: [
    "Good morning. Stand up straight, dear. I need shoes for a very full retirement.",
    "Good morning. I have brought them back for marking.",
    "One last inspection, I think. You may be as strict as you like.",
  ],
  partings: [
    "They’ll do. That is high praise; ask anyone I taught.",
    "You notice things. I always liked a child who noticed things.",
    "A gold star, dear. I don’t give many.",
  ],
  first_parting_if_resoled: "I shall keep my old pair, then. There is no shame in repeating a year, dear.",
  spoken: Remarks {
    when_unchanged: "News? None. I am a creature of timetable.",
    when_comfortable: "And not one blister. I looked.",
    when_sore: "They pinch, at times. I shan’t say at which.",
  },
  written: Remarks {
    when_unchanged: "My week is just as it was when I last sat in your shop. I have gone over it twice with the red pencil, and found nothing to alter.",
    when_comfortable: "As for the shoes, they have not given me a moment’s trouble, which I could never say of a child. Ten out of ten.",
    when_sore: "As for the shoes, there are days when they hurt, dear, and it would be no kindness to say otherwise. Could do better.",
  },
  stationery: Stationery {
    letterhead: "Best handwriting, and no blots",
    greeting: "My dear Shopkeeper,",
    sign_off: "Yours, in my best joined-up,",
    signature: "Edith Marlow",
  },
  hours: [
    Hour {
      when: "Monday afternoons",
      told: Errand {
        motion: :walking,
        longing: 3,
        label: "Walking the cliff path",
        says: "On Mondays I walk the cliff path, right out to the light. Doctor’s orders.",
        answer: "It’s true now. It wasn’t. I used to stand at the school gate at going-home time, and my feet still want to turn that way.",
        news: "I went past the school one Monday and simply kept going. There are seals out at the light! Nobody told me.",
        written: "On Mondays I walk the cliff path, all the way out to the light. The seals lie about in rows and pay no attention, so I feel quite at home.",
        ending: "On Mondays she walks out to the light. She has named the seals, and takes their register.",
      },
      untold: Errand {
        motion: :waiting,
        longing: 4,
        label: "Waiting at the school gate",
        says: "Mondays, the school gate. You know that perfectly well.",
        answer: "I stand at the school gate at going-home time. Nobody there is mine. I do long to see the cliffs, but then the bell goes.",
        news: "The cliff path has been rather… distant, lately. One hears the school bell from the foot of it.",
        written: "On Mondays I stand at the school gate at going-home time. I do up any coat that comes within reach.",
        ending: "On Mondays she is at the school gate. The child whose father is always late has learned to read there.",
      },
      answer_after_a_spell: "I did walk out to the light, for two whole terms, and I met the seals. But one hears the bell even there. I am back at the school gate.",
    },
    Hour {
      when: "Thursday evenings",
      told: Errand {
        motion: :stairs,
        longing: 4,
        label: "Shelving in the library gallery",
        says: "Thursdays I shelve books in the library gallery. Sixty-two steps, and I count them.",
        answer: "Quite true. Though the gallery window looks on to the Corn Exchange, and when the band strikes up I do misfile things.",
        news: "I am back at the library. They had put Fossils under Fiction.",
        written: "On Thursdays I climb to the library gallery and shelve. Somebody has been turning down corners, and I am closing in.",
        ending: "On Thursdays she shelves in the gallery, with the window open for the band.",
      },
      untold: Errand {
        motion: :dancing,
        longing: 3,
        label: "Dancing at the Corn Exchange",
        says: "Thursdays, the Corn Exchange. The library believes I have a cold.",
        answer: "Oh, very well. The foxtrot, at the Corn Exchange. I do miss my gallery, but the books never once asked me to dance.",
        news: "The library has sent a card to ask if I am ill. I can’t think why. I have never felt better.",
        written: "On Thursdays I dance at the Corn Exchange. There, it is in ink. I am told that I lead, and I do not see why not.",
        ending: "On Thursdays she dances at the Corn Exchange, and corrects the band.",
      },
      answer_after_a_spell: "I do again. I played truant for half a year, dear, and foxtrotted at the Corn Exchange. Now I am back in my gallery, shelving in strict tempo.",
    },
    Hour {
      when: "Sunday mornings",
      told: Errand {
        motion: :wading,
        longing: 3,
        label: "Paddling with the Early Dippers",
        says: "And on Sundays I paddle with the Early Dippers. So bracing.",
        answer: "I do, now. For two years I spent that hour weeding Arthur’s grave. I miss our talks, but he always did say I should get out more.",
        news: "I went in the sea! Up to the knees. I told Arthur I’d be away some Sundays, and he raised no objection.",
        written: "On Sundays I paddle with the Early Dippers. The sea is very cold, and will not be told. Arthur knows where I am.",
        ending: "On Sundays she shrieks in the shallows with the Early Dippers. Arthur’s grave has gone to poppies, which he liked.",
      },
      untold: Errand {
        motion: :kneeling,
        longing: 5,
        label: "Tending Arthur’s grave",
        says: "Sundays I spend with Arthur, and the weeds.",
        answer: "I weed Arthur’s grave, and tell him the week. The Dippers keep asking me, and I should like to. But who would tell him?",
        news: "I may have missed a dip or two. Somebody’s forget-me-nots wanted thinning.",
        written: "On Sundays I weed Arthur’s grave, and give him the news. You come into it rather often. He thinks you sound sensible.",
        ending: "On Sundays she tells Arthur the week. His is the best-kept plot in the churchyard, and the best informed.",
      },
      answer_after_a_spell: "I did paddle with the Dippers, for half a year, and I shrieked. Now I am back weeding Arthur’s grave. There was such a lot to tell him.",
    },
  ],
}
