test "soles can bear a story out, contradict it, or show what it left out" {
  (first, _) = telling.edith_in(:sensibles)
  expect week_as_told(first).map(errand => errand.motion) == [:walking, :stairs, :wading]
  expect finding(first, :stairs) == :borne_out
  expect finding(first, :walking) == :not_there
  expect finding(first, :waiting) == :unmentioned
  expect finding(first, :dancing) == :nothing
}

test "a question comes from what was said or seen, and not from a wish that's still secret" {
  (first, second) = telling.edith_in(:sensibles)
  expect question(first, :stairs) == "Do you really, on Thursday evenings?"
  expect question(first, :walking) == "When did you last take that walk?"
  expect question(first, :waiting) == "Whose gate do you wait at?"
  expect question(first, :dancing) is none and question(first, :cycling) is none
  expect question(second, :waiting) is none
}

test "shoes can give an honest hour something to hide" {
  (_, second) = telling.edith_in(:satin_straps)
  expect finding(second, :stairs) == :not_there and finding(second, :dancing) == :unmentioned
}
