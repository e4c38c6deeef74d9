import ./edith

test "an hour begins with whichever errand is wanted more, whatever is told" {
  [monday, thursday, _] = edith.part.hours else panic("she has three hours")
  expect monday.began_as_a_fib() and monday.first_habit().doing.motion == :waiting
  expect not thursday.began_as_a_fib() and thursday.first_habit().doing.motion == :stairs
}

test "a motion picks out an errand, from either side of its hour" {
  expect edith.part.errand(:walking).label == "Walking the cliff path"
  expect edith.part.errand(:waiting).label == "Waiting at the school gate"
  expect edith.part.hour_of(:cycling) is none
}
