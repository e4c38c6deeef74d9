import ../rules/pair { Pair }
import ./playing

// Edith's first two calls. She's asked about Mondays on the first.
fn edith_in(pair: Pair) -> (Visit, Visit) {
  visits = playing.game_at(:parting(:edith, :second), [(:edith, pair)]).visits_by(:edith)
  (visits[0], visits[1])
}

fn motions_told(visit: Visit) -> List<Motion> { week_as_told(visit).map(errand => errand.motion) }

test "soles can bear a story out, contradict it, or show what it left out" {
  (first, _) = edith_in(:sensibles)
  expect motions_told(first) == [:walking, :stairs, :wading]
  expect finding(first, :stairs) == :borne_out
  expect finding(first, :walking) == :not_there
  expect finding(first, :waiting) == :unmentioned
  expect finding(first, :dancing) == :nothing
}

test "a question comes from what was said or seen, and not from a wish that's still secret" {
  (first, second) = edith_in(:sensibles)
  expect question(first, :stairs) == "Do you really, on Thursday evenings?"
  expect question(first, :walking) == "When did you last take that walk?"
  expect question(first, :waiting) == "Whose gate do you wait at?"
  expect question(first, :dancing) is none and question(first, :cycling) is none
  expect question(second, :waiting) is none
}

test "someone who has confided an hour stops fibbing about that one alone" {
  (first, second) = edith_in(:sensibles)
  expect answer(first, :walking) == part_of(first).errand(:waiting).answer
  expect motions_told(second) == [:waiting, :stairs, :wading]
}

test "the news has each new habit, and says whether the shoes hurt" {
  (first, tipped) = edith_in(:marsh_boots)
  part = part_of(first)
  expect news(first, tipped)
    == [part.errand(:walking).news, part.errand(:wading).news, part.spoken.when_comfortable]
  expect news(first, edith_in(:sensibles).1) == [part.spoken.when_unchanged, part.spoken.when_sore]
}

test "shoes can give an honest hour something to hide" {
  (_, second) = edith_in(:satin_straps)
  expect finding(second, :stairs) == :not_there and finding(second, :dancing) == :unmentioned
}
