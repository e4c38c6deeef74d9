import ./script { Errand, Hour, Remarks, Script, Stationery }

pub const part = Script {
  name: "Dr Noor Haddad",
  short_name: "Dr Haddad",
  about: "The only doctor for eleven miles",
  pronouns: :she,
  first_pair: :court_shoes,
  greetings: [
    "I have nine minutes. I’m in excellent health, and I take plenty of time off.",
    "Twelve minutes today. Well, what’s the diagnosis?",
    "I’ve left my watch at the surgery. Take as long as you like.",
  ],
  partings: [
    "Good. Thank you. You should get that thumb looked at.",
    "You have a decent bedside manner, for someone who only sees the feet.",
    "Nobody else ever asks me how I am, you know. Keep doing it.",
  ],
  first_parting_if_resoled: "So I keep the old pair, and come back in six months. Conservative treatment. It’s what I’d have prescribed.",
  spoken: Remarks {
    when_unchanged: "No change in the patient’s condition.",
    when_comfortable: "No pain on weight-bearing. I’m impressed.",
    when_sore: "There is some localized pain. I’m ignoring it, as I tell people not to.",
  },
  written: Remarks {
    when_unchanged: "Six-month follow-up: my week is exactly as you last found it. Stable. It’s my favorite word in medicine.",
    when_comfortable: "Feet examined, both. No pain in anything that I do. I’m discharging the shoes from my care.",
    when_sore: "Presenting complaint: the shoes hurt. Intermittent, and brought on by living my life. I’m reporting it, as I tell people to.",
  },
  stationery: Stationery {
    letterhead: "The Surgery · To be read twice, after meals",
    greeting: "Dear Colleague,",
    sign_off: "Yours, legibly for once,",
    signature: "Noor Haddad",
  },
  hours: [
    Hour {
      when: "Monday afternoons",
      told: Errand {
        motion: :walking,
        longing: 3,
        label: "Walking the cliff path",
        says: "Monday is my half day. I walk the cliff path, as I tell all my patients to.",
        answer: "I do now. I used to spend it on the Ropewalk stairs, seeing people who can’t pay. I got them a nurse. I still fret.",
        news: "I took my half day. All of it. I bullied the county into sending a nurse to the Ropewalk, and then I went and looked at the sea.",
        written: "On Mondays I walk the cliff path. Dose: out to the light, taken with sea air. I leave the bag at home.",
        ending: "On Mondays she walks the cliffs, and has stopped getting the headaches she never mentioned.",
      },
      untold: Errand {
        motion: :stairs,
        longing: 5,
        label: "Unpaid calls in the Ropewalk",
        says: "Mondays, the Ropewalk. Off the books, please.",
        answer: "The Ropewalk tenements. They won’t send for me, because of the bill, so I happen to be passing. On every floor. I dream about that cliff path.",
        news: "There was a lot of coughing in the Ropewalk, I hear. It has cleared up. By itself.",
        written: "On Mondays I make my calls in the Ropewalk, top floor downward. No bills. I’m paid in tea, and dangerously overpaid.",
        ending: "On Mondays she happens to be passing every floor of the Ropewalk. Three babies there are called Noor.",
      },
      answer_after_a_spell: "I did walk the cliffs, for six months. It works; I was astonished. Now I’m back on the Ropewalk stairs. I kept hearing coughs in the gulls.",
    },
    Hour {
      when: "Friday evenings",
      told: Errand {
        motion: :waiting,
        longing: 4,
        label: "Counting the boats in",
        says: "On Fridays I stand at the harbor gate until the last boat is in.",
        answer: "True. Someone might be hurt. They never are. I watch the shrimpers go out with their lanterns, and it looks so peaceful.",
        news: "I’m back at the harbor gate. I sleep better when I’ve counted them.",
        written: "On Fridays I stand at the harbor gate and count the boats in. When the number comes out right, my shoulders go down an inch.",
        ending: "On Fridays she counts the boats in. Each one dips its lamp to her as it passes.",
      },
      untold: Errand {
        motion: :wading,
        longing: 3,
        label: "Shrimping by lantern",
        says: "Fridays I go shrimping. They can shout if they need me.",
        answer: "Shrimping. With a lantern, up to my shins. Nobody can find me, it’s wonderful. I do still count the boats, under my breath.",
        news: "The boats have been getting in quite safely, I’m told. Do I smell of shrimp? No reason.",
        written: "On Fridays I go shrimping, by lantern. The shrimps are in no danger. I come home with cold shins and a normal blood pressure.",
        ending: "On Fridays hers is the farthest lantern out. She has yet to catch enough for a sandwich.",
      },
      answer_after_a_spell: "True again. I had a six-month episode of shrimping, with a lantern. Now I’m back at the gate, counting boats. I’ve kept the net, in case of relapse.",
    },
    Hour {
      when: "Saturday mornings",
      told: Errand {
        motion: :kneeling,
        longing: 3,
        label: "Planting an allotment",
        says: "Saturdays I’m on my allotment. I’m putting down roots here.",
        answer: "I do, finally. I used to ride to a café in the next county where nobody knew me. I miss being nobody. But I’ve planted asparagus.",
        news: "I’ve planted asparagus. It takes three years to crop, so I suppose that I’m staying.",
        written: "On Saturdays I work my allotment. Nothing there describes its symptoms. I catch myself planning for the year after next.",
        ending: "On Saturdays she kneels among her asparagus, and people have learned not to show her rashes there.",
      },
      untold: Errand {
        motion: :cycling,
        longing: 4,
        label: "Riding to where nobody knows her",
        says: "Saturdays I ride off and am nobody for a bit.",
        answer: "I ride to a café in the next county, where nobody shows me a rash. I did take an allotment. I’d like to belong here. It’s only that it’s tiring.",
        news: "The allotment is having a fallow period. They do a very good bun in the next county, I’ve read.",
        written: "On Saturdays I ride to the café in the next county, where nobody knows me. One bun, one hour, no rashes. Repeat as required.",
        ending: "On Saturdays she rides over the county line and eats a bun. They think there that she is a poet.",
      },
      answer_after_a_spell: "I did work the allotment, for six months. Now I ride to the next county again, and am nobody. The asparagus is stable, and needs no visitors.",
    },
  ],
}
