import ../story/playing

// The toe is at 0, and the heel block runs from 322 to 420.
fn is_where_the_card_says(mark: Mark) -> Bool {
  outward = mark.x.abs() - sole_offset
  match mark.outing.motion {
    :kneeling => 10.0 < mark.y < 45.0 and outward.abs() < 35.0
    :stairs => 50.0 < mark.y < 110.0 and outward.abs() < 30.0
    :dancing => 120.0 < mark.y < 175.0 and -45.0 < outward < 0.0
    :cycling => 180.0 < mark.y < 230.0 and outward.abs() < 25.0
    :waiting => 235.0 < mark.y < 305.0 and outward.abs() < 20.0
    :wading => 100.0 < mark.y < 200.0 and 35.0 < outward < 62.0
    :walking => 340.0 < mark.y < 410.0 and outward.abs() < 42.0
  }
}

test "every mark falls on its own part of a sole, and the glass can pick it out" {
  for visit in playing.game_at(:closing_time).visits {
    wear = marks_on(visit.life)
    for i, mark in wear {
      expect is_where_the_card_says(mark)
      expect nearest(wear, mark.x, mark.y) == i
    }
  }
}
