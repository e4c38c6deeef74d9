// What every game keeps to about the one question at each call.
import ../game { Stage }
import ../visit { Visit, wants }

pub spec fn wait_for_their_turn(visits: [Visit], stage: Stage) -> Bool {
  stage is not :listening | :examining or (visits.last() is some(last) and last.asked is none)
}

// A customer remembers just what they were asked before.
pub spec fn are_remembered(visits: [Visit]) -> Bool {
  every i, past in visits {
    past.asked_before
      == visits[..i]
        .filter(other => other.life.owner == past.life.owner)
        .filter_map(other => other.asked)
  }
}

pub spec fn never_repeat_an_hour(visits: [Visit]) -> Bool {
  every later in 0..visits.size {
    every earlier in 0..later { not repeats_an_hour(visits[earlier], visits[later]) }
  }
}

pub spec fn repeats_an_hour(earlier: Visit, later: Visit) -> Bool {
  first = earlier.asked else return false
  second = later.asked else return false
  earlier.life.owner == later.life.owner
    and any habit in later.life.habits { wants(habit, first) and wants(habit, second) }
}

pub spec fn are_about_the_customers_hours(visits: [Visit]) -> Bool {
  every past in visits {
    if past.asked is some(motion) {
      any habit in past.life.habits { wants(habit, motion) }
    }
  }
}
