import ../rules/pair { Pair }
import ./playing

// Edith's first two calls. She's asked about Mondays on the first.
pub fn edith_in(pair: Pair) -> (Visit, Visit) {
  visits = playing.game_at(:parting(:edith, :second), [(:edith, pair)]).visits_by(:edith)
  (visits[0], visits[1])
}

fn motions_told(visit: Visit) -> List<Motion> { week_as_told(visit).map(errand => errand.motion) }

test "someone who has confided an hour stops fibbing about that one alone" {
  (first, second) = edith_in(:sensibles)
  expect answer(first, :walking) == part_of(first).errand(:waiting).answer
  expect motions_told(second) == [:waiting, :stairs, :wading]
}

test "the news has each new habit, and says whether the shoes hurt" {
  (first, tipped) = edith_in(:marsh_boots)
  part = part_of(first)
  expect news(first, tipped)
    == [part.errand(:walking).news, part.errand(:wading).news, part.spoken.when_comfortable]
  expect news(first, edith_in(:sensibles).1) == [part.spoken.when_unchanged, part.spoken.when_sore]
}
