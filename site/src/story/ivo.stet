import ./script { Errand, Hour, Remarks, Script, Stationery }

pub const part = Script {
  name: "Captain Ivo Lind",
  short_name: "Captain Lind",
  about: "Ran the ferry, until they gave him a clock",
  pronouns: :he,
  first_pair: :sea_boots,
  greetings: [
    "Forty years afloat, and I never give that ferry a thought. I want shoes for a landsman.",
    "Ahoy. That is, good afternoon. Here they are, back in port.",
    "Last call, shopkeeper. Haul them out and have a look at the hull.",
  ],
  partings: [
    "Well, they don’t leak. We’ll see how they answer the helm.",
    "You’d have made a pilot. You read the bottom.",
    "Fair winds. Put the lamp out when you go; you’ve done a good two years’ work.",
  ],
  first_parting_if_resoled: "I’ll keep the old pair, then. Scraped, caulked and back in the water. I know which way these pull.",
  spoken: Remarks {
    when_unchanged: "Nothing for the log. Wind steady, same heading.",
    when_comfortable: "And they ride easy in all weathers.",
    when_sore: "They chafe like a new rope, on one tack.",
  },
  written: Remarks {
    when_unchanged: "One season out from your door, and no change of course to report. I’m keeping the same watches that I kept then.",
    when_comfortable: "One winter is a short sea trial for fresh soles, but they’ve not chafed me on any heading. I’d sign for them.",
    when_sore: "I’ve had but the one winter out of these soles, and already they hurt on some headings. I’ve put it in the log.",
  },
  stationery: Stationery {
    letterhead: "Captain’s log, ashore",
    greeting: "Shopkeeper, ahoy,",
    sign_off: "A safe harbor to you,",
    signature: "Ivo Lind, Master (retired)",
  },
  hours: [
    Hour {
      when: "Wednesday evenings",
      told: Errand {
        motion: :waiting,
        longing: 4,
        label: "Talking at Mrs Quill’s gate",
        says: "Wednesdays I pass the time at Mrs Quill’s garden gate. Eleven years now.",
        answer: "Aye, that’s so. At eight she goes off to her tango, and says I might come. And I say I might.",
        news: "I’m back at Mrs Quill’s gate. We found we’d missed the talking.",
        written: "Wednesdays this winter I’ve stood talking at Mrs Quill’s gate. She brushes the snow off the top bar before I come alongside.",
        ending: "On Wednesdays he leans on Mrs Quill’s gate. She has had a cushion fitted to it.",
      },
      untold: Errand {
        motion: :dancing,
        longing: 3,
        label: "Tango with Mrs Quill",
        says: "Wednesdays, the net loft, with Mrs Quill. Dorothy, that is.",
        answer: "She said I might come to the tango, and I came. It’s only docking, with music. I miss the gate. You could hear yourself think.",
        news: "Mrs Quill’s gate has been getting a rest. Her name is Dorothy, it turns out.",
        written: "Wednesdays this winter I’ve danced the tango with Dorothy Quill, in the net loft. She has the helm, and I go where I’m signaled.",
        ending: "On Wednesdays he steers Dorothy Quill round the net loft, dead slow, and has never touched the sides.",
      },
      answer_after_a_spell: "Aye, again. I did go to the tango with her, half a year of it. Now I’m moored at her gate once more. At eight we both tap a foot, and say nothing.",
    },
    Hour {
      when: "Saturday mornings",
      told: Errand {
        motion: :wading,
        longing: 3,
        label: "Digging bait on the flats",
        says: "Saturdays I dig bait on the flats. Fresh air and company.",
        answer: "I do now. I’d been on my knees in the parlor, building a boat too big for the door. She’s there yet. I pat her, going by.",
        news: "I’ve been out on the flats. Forty years I went over the top of them, and never knew there were so many people down there.",
        written: "Saturdays I dig bait out on the flats. Bitter cold since I saw you, and no two of us agree about the tide. It’s grand.",
        ending: "On Saturdays he digs bait and argues about tides. The boat in his parlor makes a fine sofa.",
      },
      untold: Errand {
        motion: :kneeling,
        longing: 5,
        label: "Building a boat in the parlor",
        says: "Saturdays I’m planking. In the parlor. Aye.",
        answer: "I’m building a boat in the parlor. She’ll not go through the door; I’ve measured. I’d like the flats, and the company. But she’s nearly planked.",
        news: "Not much bait about. If you hear hammering from my house, it’s the pipes.",
        written: "Saturdays I’m on my knees in the parlor, building the boat. It’s been the weather for it. I take my tea in the stern.",
        ending: "He finishes the boat. Half the street turns out to help take the parlor window off.",
      },
      answer_after_a_spell: "I did dig bait on the flats, half a year, and good company it was. Now I’m back in the parlor with the boat. The door’s no wider. I measured.",
    },
    Hour {
      when: "Sunday mornings",
      told: Errand {
        motion: :cycling,
        longing: 3,
        label: "Riding out to his sister’s",
        says: "Sundays I cycle out to my sister Greta’s. We’re very close.",
        answer: "I do, now. We’d not spoken since Mother’s barometer. I used to go up the tower to watch the ferry instead. I hope he’s minding that sandbar.",
        news: "I rode out to Greta’s. She opened the door and said, you’re late. Nine years, it’s been. There was a plate kept warm.",
        written: "Sundays I ride out to my sister Greta’s, with the sleet on my port bow. We tap Mother’s barometer together, and it says Fair.",
        ending: "On Sundays he rides out to Greta’s. The barometer spends alternate weeks with each of them.",
      },
      untold: Errand {
        motion: :stairs,
        longing: 4,
        label: "Watching the ferry from the tower",
        says: "Sundays I’m up the tower, keeping an eye on her.",
        answer: "I climb the church tower to watch the new man bring her in. Greta and I fell out over Mother’s barometer. I oil the bicycle every week, mind.",
        news: "I’ve not been out to Greta’s so much. That new man is taking the sandbar too fine. So I’m told.",
        written: "Sundays I climb the church tower and watch the ferry in. You can raise her a long way off, with the trees bare.",
        ending: "On Sundays he watches from the tower. The new ferryman looks up for his nod before he ties off.",
      },
      answer_after_a_spell: "I did ride out to Greta’s, for half a year, and we made it up. Now I’m up the tower again, watching the ferry. She’s knitted me a scarf for it.",
    },
  ],
}
