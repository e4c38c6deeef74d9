import ../rules/pair { Pair }
import ./playing { Fittings, dancers }

fn titles(met: [Meeting]) -> List<Text> { met.map(meeting => meeting.title) }

test "nobody meets if no habit changes" { expect so_far(playing.game_at(:closing_time)).is_empty() }

test "it takes both of them, and it's news for just one season" {
  expect so_far(playing.game_at(:morning(:summer, :first_year), [dancers[0]])).is_empty()
  expect titles(last_season(playing.game_at(:morning(:summer, :first_year), dancers)))
    == ["At the Corn Exchange"]
  expect last_season(playing.game_at(:morning(:autumn, :first_year), dancers)).is_empty()
  expect titles(so_far(playing.game_at(:morning(:autumn, :first_year), dancers)))
    == ["At the Corn Exchange"]
}

test "every meeting can be brought about" {
  ways: List<Fittings> = [
    dancers,
    [(:edith, :marsh_boots), (:noor, :garden_boots)],
    [(:bram, :wellingtons), (:noor, :garden_boots)],
    [(:thorne, :crepe_soles), (:wren, :plimsolls)],
    [(:ivo, :sandals)],
    [(:thorne, :runners)],
    [(:ivo, :tourers)],
  ]

  for i, fittings in ways {
    expect so_far(playing.game_at(:closing_time, fittings)).has(meetings.all[i])
  }
}

test "a meeting is still going on when the lane hears of it" (seed: u16) {
  var game = cast.new_game()
  for move in playing.moves_to(:closing_time, playing.random_fittings(seed)) {
    game.play(move)
    if game.stage != :new_season { continue }
    for meeting in last_season(game) { expect story_now(meeting, game) == meeting.story }
  }
}

test "a meeting is told as past whichever of the two gives it up, and names that one" {
  (quitter, pair, name) = each((Regular.edith, Pair.runners, "Edith"), (:bram, :clogs, "Bram"))
  game = playing.game_at(:closing_time, dancers + [(quitter, pair)])
  expect so_far(game).has(meetings.all[0])
  expect story_now(meetings.all[0], game) == "{meetings.all[0].past_story} {name} no longer goes."
}
