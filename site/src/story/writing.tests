import ../rules/life { Regular }
import ../rules/pair { Pair }
import ./playing { at_last_call }

fn letter_after(fittings: List<(Regular, Pair)>, writer: Regular) -> Letter {
  game = playing.game_through(18, fittings)
  game.letter_from(writer) else panic("everyone has written by closing time")
}

// Whether a letter has just these lines, each known by a few of its words.
fn reads(written: [Text], words: [Str]) -> Bool {
  written.size == words.size and every i, line in written { line.contains(words[i]) }
}

test "after nothing but resolings, every letter has its line for no change and its complaint" {
  for letter in playing.game_through(18, []).letters {
    phrases = cast.script_of(letter.writer()).letter
    expect lines(letter) == [phrases.when_unchanged, phrases.when_sore]
  }
}

test "a letter tells what the last fitting changed, in the week's order, and then how the pair feels" {
  fittings = at_last_call(:edith, :marsh_boots) + at_last_call(:wren, :sensibles)
  expect reads(lines(letter_after(fittings, :edith)), ["cliff path", "Dippers", "Ten out of ten"])
  expect reads(lines(letter_after(fittings, :wren)), ["Nothing’s different", "don’t hurt at all"])
}

test "an errand that's taken up again is a change, and one from an earlier fitting isn't" {
  straps: List<(Regular, Pair)> = [(:edith, :satin_straps), (:edith, :satin_straps)]
  expect reads(lines(letter_after(straps + [(:edith, :runners)], :edith)), ["library", "they hurt"])
  expect lines(letter_after(straps, :edith))[0].starts_with("My week is just as it was")
}

// These would be untrue after some history, or after a week at home.
const presuming: List<Text> = [
  "again", "back", "first", "new", "still", "finally", "every", "always",
]

test "each errand's line names its day, is written afresh, and presumes no history" {
  for regular in Regular.all {
    for hour in cast.script_of(regular).hours {
      for errand in [hour.told, hour.untold] {
        expect errand.written.contains("{hour.when.cut(' ').0}s")
        expect not [errand.says, errand.answer, errand.news, errand.ending].has(errand.written)
        for word in errand.written.lower_ascii().replace(".", "").replace(",", "").words() {
          expect not presuming.has(word)
        }
      }
    }
  }
}

test "Captain Lind writes of one season's wear, whether or not the pair hurts" {
  phrases = cast.script_of(:ivo).letter
  expect phrases.when_comfortable.contains("One winter")
    and phrases.when_sore.contains("one winter")
}
