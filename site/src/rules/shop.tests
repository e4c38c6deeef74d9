const first_pairs: List<Pair> = [:sensibles, :loafers, :oxfords, :clogs, :sandals, :sea_boots]

fn lives_wearing(pairs: [Pair]) -> List<Life> {
  Regular.all.map(regular => Life(regular, pairs[Int(regular)], [], 0))
}

fn a_shop() -> Shop {
  Shop.stocked_for(lives_wearing(first_pairs)) else panic("a pair is shared")
}

test "the pair that comes off takes the place of the pair that goes on" {
  var shop = a_shop()
  expect shop.shelves.size == 15 and shop.shelves[3] == :brogues
  shop.fit(:bram, :brogues)
  expect shop.shelves[3] == :loafers
  expect shop.wearer_of(:brogues) == :bram and shop.wearer_of(:loafers) is none
}

test "a pair can't be fitted until its owner has handed it in" {
  var shop = a_shop()
  expect shop.fit(:edith, :loafers) fails NotInStock {}
  shop.fit(:bram, :brogues)
  shop.fit(:edith, :loafers)
  expect shop.wearer_of(:loafers) == :edith
}

test "resoling someone's own pair leaves the shelves alone" {
  var shop = a_shop()
  shop.fit(:edith, :sensibles)
  expect shop.shelves == a_shop().shelves
}

test "a shop can't open with two people in one pair" {
  expect Shop.stocked_for(lives_wearing(List.filled(6, Pair.clogs))) is none
}

test "time passes for everyone alike" {
  var shop = a_shop()
  shop.pass_weeks(13)
  expect shop.lives.map(life => life.week) == List.filled(6, 13)
}

test "a shop can't open with a regular missing, or out of their place" {
  lives = lives_wearing(first_pairs)
  expect Shop.stocked_for(lives[..5]) is none
  expect Shop.stocked_for(lives.reversed()) is none
}
