import ./cast

test "both sides of a meeting have that errand at the same hour" {
  for meeting in all {
    one = cast.script_of(meeting.between.0).hour_of(meeting.motion)?.when
    other = cast.script_of(meeting.between.1).hour_of(meeting.motion)?.when
    expect one is not none and one == other
  }
}
