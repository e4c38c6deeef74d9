import ../rules/pair { Pair }
import ./cast
import ./playing { Fittings, dancers }

fn titles(meetings: [Meeting]) -> List<Text> { meetings.map(meeting => meeting.title) }

test "both sides of a meeting have that errand at the same hour" {
  for meeting in all {
    one = cast.script_of(meeting.between.0).hour_of(meeting.motion)?.when
    other = cast.script_of(meeting.between.1).hour_of(meeting.motion)?.when
    expect one is not none and one == other
  }
}

test "nobody meets if no habit changes" { expect so_far(playing.game_at(:closing_time)).is_empty() }

test "it takes both of them, and it's news for just one season" {
  expect so_far(playing.game_at(:morning(:summer, :first_year), [dancers[0]])).is_empty()
  expect titles(last_season(playing.game_at(:morning(:summer, :first_year), dancers)))
    == ["At the Corn Exchange"]
  expect last_season(playing.game_at(:morning(:autumn, :first_year), dancers)).is_empty()
  expect titles(so_far(playing.game_at(:morning(:autumn, :first_year), dancers)))
    == ["At the Corn Exchange"]
}

test "every meeting can be brought about" {
  ways: List<Fittings> = [
    dancers,
    [(:edith, :marsh_boots), (:noor, :garden_boots)],
    [(:bram, :wellingtons), (:noor, :garden_boots)],
    [(:thorne, :crepe_soles), (:wren, :plimsolls)],
    [(:ivo, :sandals)],
    [(:thorne, :runners)],
    [(:ivo, :tourers)],
  ]

  for i, fittings in ways {
    expect so_far(playing.game_at(:closing_time, fittings)).has(all[i])
  }
}

test "a meeting is still going on when the lane hears of it" (seed: u16) {
  var game = cast.new_game()
  for move in playing.moves_to(:closing_time, playing.random_fittings(seed)) {
    game.play(move)
    if game.stage != :new_season { continue }
    for meeting in last_season(game) { expect meeting.story_now(game) == meeting.story }
  }
}

test "a meeting is told as past whichever of the two gives it up, and names that one" {
  (quitter, pair, name) = each((Regular.edith, Pair.runners, "Edith"), (:bram, :clogs, "Bram"))
  game = playing.game_at(:closing_time, dancers + [(quitter, pair)])
  expect so_far(game).has(all[0])
  expect all[0].story_now(game) == "{all[0].past_story} {name} no longer goes."
}
