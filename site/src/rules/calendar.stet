// Time is counted in weeks. Week 0 is in the autumn before the story opens, so that the first
// customers come in with two seasons on their soles.

pub const weeks_a_season = 13

// How long a pair is worn between visits.
pub const weeks_worn = 2 * weeks_a_season

pub table Season | label: Str {
  spring         | "Spring"
  summer         | "Summer"
  autumn         | "Autumn"
  winter         | "Winter"
}

// The story's own seasons are numbered from 0, which is the first spring.
pub const season_count = 8

// Other claims use these names, and would follow a change to one. So this pins the numbers.
claim weeks_a_season == 13 and weeks_worn == 26 and season_count == 8

pub fn season_numbered(number: Int) -> Season { Season.all[number.floor_mod(4)] }

// Claims use this in place of first_week_of, so that they needn't assume that its sum fits an Int.
pub spec fn weeks_before(season: Int) -> Int { weeks_worn + weeks_a_season * season }

pub fn first_week_of(number: Int) -> Int {
  claim result == weeks_before(number)

  weeks_worn + number * weeks_a_season
}

pub fn describe_season(number: Int) -> Text {
  if number == season_count { return "Closing time" }
  year = if number < Season.all.size { "first" } else { "second" }
  "{season_numbered(number).label}, {year} year"
}

pub fn describe_week(week: Int) -> Text {
  season = season_numbered((week - weeks_worn).floor_div(weeks_a_season))
  "week {week.floor_mod(weeks_a_season) + 1} of {season.name}"
}

expect describe_week(0) == "week 1 of autumn"
expect describe_week(25) == "week 13 of winter"
expect describe_week(first_week_of(1)) == "week 1 of summer"
expect describe_season(3) == "Winter, first year"
expect describe_season(4) == "Spring, second year"
expect describe_season(8) == "Closing time"
