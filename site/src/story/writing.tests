import ./playing { Fittings, at_last_call, dancers }

fn letter_after(fittings: Fittings, writer: Regular) -> Letter {
  game = playing.game_at(:closing_time, fittings)
  game.letter_from(writer) else panic("everyone has written by closing time")
}

// Whether a letter has just these lines, each known by a few of its words.
fn reads(written: [Text], words: [Str]) -> Bool {
  written.size == words.size and every i, line in written { line.contains(words[i]) }
}

test "after nothing but resolings, every letter has its line for no change and its complaint" {
  for letter in playing.game_at(:closing_time).letters {
    remarks = cast.script_of(letter.writer()).written
    expect lines(letter) == [remarks.when_unchanged, remarks.when_sore]
    expect postscripts(letter).is_empty()
  }
}

test "a letter tells what the last fitting changed, in the week's order, and then how the pair feels" {
  fittings = at_last_call([(:edith, :marsh_boots), (:wren, :sensibles)])
  expect reads(lines(letter_after(fittings, :edith)), ["cliff path", "Dippers", "Ten out of ten"])
  expect reads(lines(letter_after(fittings, :wren)), ["Nothing’s different", "don’t hurt at all"])
}

test "an errand that's taken up again is a change, and one from an earlier fitting isn't" {
  straps: Fittings = [(:edith, :satin_straps), (:edith, :satin_straps)]
  expect reads(lines(letter_after(straps + [(:edith, :runners)], :edith)), ["library", "they hurt"])
  expect lines(letter_after(straps, :edith))[0].starts_with("My week is just as it was")
}

// These would be untrue after some history, or after a week at home.
const presuming: List<Text> = [
  "again", "back", "first", "new", "still", "finally", "every", "always",
]

test "each errand's line names its day, is written afresh, and presumes no history" {
  for regular in Regular.all {
    for hour in cast.script_of(regular).hours {
      for errand in [hour.told, hour.untold] {
        expect errand.written.contains("{hour.when.cut(' ').0}s")
        expect not [errand.says, errand.answer, errand.news, errand.ending].has(errand.written)
        for word in errand.written.lower_ascii().replace(".", "").replace(",", "").words() {
          expect not presuming.has(word)
        }
      }
    }
  }
}

test "Captain Lind writes of one season's wear, whether or not the pair hurts" {
  remarks = cast.script_of(:ivo).written
  expect remarks.when_comfortable.contains("One winter")
    and remarks.when_sore.contains("one winter")
}

test "each of a meeting's two has a postscript of their own, which names the other" {
  for meeting in meetings.all {
    expect meeting.postscripts.0.contains(cast.script_of(meeting.between.1).short_name)
    expect meeting.postscripts.1.contains(cast.script_of(meeting.between.0).short_name)
  }
}

test "two who took up dancing at their last calls each say so, and add a word about the other" {
  fittings = at_last_call(dancers)
  (hers, his) = (letter_after(fittings, :edith), letter_after(fittings, :bram))
  expect reads(lines(hers), ["I dance at the Corn Exchange", "As for the shoes"])
  expect reads(lines(his), ["I go dancing", "the coast walk", "shoes"])
  expect reads(postscripts(hers), ["Bram"]) and reads(postscripts(his), ["Edith"])
}

test "a postscript stays after the other one has stopped going, and she writes none herself" {
  doctor: Fittings = [(:noor, :garden_boots), (:noor, :garden_boots), (:noor, :clogs)]
  fittings = doctor + at_last_call([(:edith, :marsh_boots)])
  expect reads(postscripts(letter_after(fittings, :edith)), ["Dr Haddad on the cliff path"])
  expect crossed_paths.story_now(meetings.all[1], playing.game_at(:closing_time, fittings))
    .ends_with("Dr Haddad no longer goes.")

  hers = letter_after(fittings, :noor)
  expect reads(lines(hers), ["Ropewalk", "shoes"]) and postscripts(hers).is_empty()
}

test "a meeting that begins after a letter has come is only in the later writer's" {
  fittings = at_last_call([(:ivo, :sandals)])
  his = letter_after(fittings, :ivo)
  expect reads(lines(his), ["on the flats", "Greta’s", "not chafed"])
  expect reads(postscripts(his), ["Wren"]) and postscripts(letter_after(fittings, :wren)).is_empty()
}

test "several postscripts come in the closing screen's order, and not the week's" {
  fittings = at_last_call([(:thorne, :runners), (:ivo, :galoshes)])
  expect reads(postscripts(letter_after(fittings, :ivo)), ["flats", "tower stairs", "tango"])
}
