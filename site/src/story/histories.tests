// Every way that a regular can be shod, and what's said of it, checked against the plain model.
import ../rules/life { Regular }
import ../rules/motion { Motion }
import ../rules/pair { Pair }
import ../rules/visit { Call, Visit }
import ./card
import ./cast
import ./model
import ./outcome
import ./telling

// A regular's calls, and the pairs that they had worn by the last of them.
data History { worn: List<Pair>, calls: List<Visit> }

// One for any two fittings, whether or not the shelves could have supplied them.
fn histories_of(regular: Regular) -> List<History> {
  season = visit.first_season(regular)
  opening = cast.new_game().shop.life(regular).weeks_later(13 * season)
  first = Visit { season, call: :first, life: opening, asked_before: [] }
  Pair.all.flat_map(one => {
    second = call_after(first, one)
    Pair.all.map(other => History {
      worn: [opening.pair, one, other],
      calls: [first, second, call_after(second, other)],
    })
  })
}

fn call_after(earlier: Visit, pair: Pair) -> Visit {
  var fitted = copy earlier.life
  fitted.put_on(pair)
  call = Call.all[Int(earlier.call) + 1]
  Visit { season: earlier.season + 2, call, life: fitted.weeks_later(26), asked_before: [] }
}

test "however a regular was shod, each answer tells of just the spells that they've had" {
  regular = each(Regular.all)
  hours = cast.script_of(regular).hours
  var heard = Set<Text>()
  for history in histories_of(regular) {
    for i, call in history.calls {
      for motion in hours.flat_map(hour => [hour.told.motion, hour.untold.motion]) {
        answer = telling.answer(call, motion)
        expect answer == model.model_answer(regular, history.worn[..i + 1], motion)
        heard.add(answer)
      }
    }
  }

  // Each of the three hours has three answers, and none goes unheard.
  expect heard.size == 9
}

fn motions_marked(call: Visit) -> List<Motion> {
  Motion.all.filter(motion => card.mark_count(call, motion) > 0)
}

test "however a regular was shod, the news has just what has changed since the call before" {
  regular = each(Regular.all)
  for history in histories_of(regular) {
    for i in 1..3 {
      (earlier, later) = (history.calls[i - 1], history.calls[i])
      news = telling.news(earlier, later)
      expect news == model.model_report(:spoken, regular, history.worn[..i + 1])

      // Nobody says that nothing has changed, when the two rubbings show that something has.
      expect news.has(cast.script_of(regular).spoken.when_unchanged)
        == (motions_marked(earlier) == motions_marked(later))
    }
  }
}

test "however a regular was shod, an errand ends sore just when the last pair's ticket says so" {
  regular = each(Regular.all)
  for history in histories_of(regular) {
    week = model.model_week(regular, history.worn)
    expect outcome.outcomes(history.calls[2].life).map(hour => hour.is_sore)
      == week.map(motion => model.hurts(history.worn[2], motion))
  }
}

test "however a regular was shod, a last pair is foretold to hurt just when they'd write that it does" {
  regular = each(Regular.all)
  part = cast.script_of(regular)
  told = part.hours.map(hour => hour.told.motion)
  for history in histories_of(regular) {
    last = Visit { ..history.calls[2], asked_before: told[..2], asked: told[2] }
    for pair in Pair.all {
      foretold = last.week_foretold(pair)
      week = foretold.map(errand => errand.motion)
      expect not foretold.any(errand => errand.is_guess)
      expect week == model.model_week(regular, history.worn + [pair])
      expect week.any(motion => model.hurts(pair, motion))
        == model.model_report(:written, regular, history.worn + [pair]).has(part.written.when_sore)
    }
  }
}
