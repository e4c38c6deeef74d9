// The start of a season, before the door is unlocked.
import ../art/portraits { Cameo }
import ../art/street { Street }
import ../rules/calendar
import ../rules/game { Game }
import ../rules/life { Regular }
import ../rules/visit
import ../state
import ../story/cast
import ../story/crossed_paths
import ./gossip { Gossip }
import ./move_button { MoveButton }
import ./post { Post }

const almanac: List<Text> = [
  "People tell you about the life they mean to have. Their shoes tell you about the other one.",
  "The tar is soft on Staithe Lane, and the cat has moved to the cool side of the step.",
  "Wet leaves, early lamps. The pairs that you sent out in spring are on their way home.",
  "Everyone stamps twice on the mat. The glue has to be kept by the stove.",
  "The cherry is out again. You have started looking at people’s feet in the street.",
  "A long, light summer. The door stays propped open with an odd boot.",
  "Geese over the estuary, and a quiet bell. There is time to oil the ladder.",
  "Snow on the lane, and for once the whole town can read footprints.",
]

pub view NewSeason(game: Game) {
  live heard = crossed_paths.last_season(game)

  <section id="story" tabindex="-1" class="paper season">
    <h2>{calendar.describe_season(game.season)}</h2>
    <p class="almanac">{almanac[game.season]}</p>
    if game.season == 0 { <HowToServe/> }
    <Post game={game}/>
    if not @heard.is_empty() {
      <h3>"Heard in the lane"</h3>
      <Gossip game={game} heard={@heard}/>
    }
    <h3>"Expected this season"</h3>
    <ul class="callers">
      for caller in visit.callers_in(game.season) { <Caller game={game} caller={caller}/> }
    </ul>
    <MoveButton move={:welcome}>"Open the shop"</MoveButton>
  </section>
  <Street stock={game.shop.shelves}/>
}

// This takes the place of the first morning while there's a save that a new story would replace.
pub view Unreadable() {
  <section id="story" tabindex="-1" class="paper season">
    <h2>"The ledger can’t be read"</h2>
    <p>
      "A story is saved in this browser, but it’s damaged, or it was written by another version of this page. It’s left as it is until you begin again."
    </p>
    <button class="brass" on.click={state.ask_to_start_again()}>"Begin again"</button>
  </section>
  <Street stock={state.game.shop.shelves} is_evening={true}/>
}

view HowToServe() {
  <ol class="how">
    <li><strong>"Listen"</strong>" to a regular’s week, and turn their old shoes over."</li>
    <li><strong>"Ask"</strong>" one question about what you find there."</li>
    <li><strong>"Fit"</strong>" the life they have, or the one they claim."</li>
  </ol>
  <p>"There’s no score. Two seasons later the shoes come back, and you see what you’ve done."</p>
}

view Caller(game: Game, caller: Regular) {
  <li>
    <Cameo regular={caller}/>
    <div>
      <strong>{cast.script_of(caller).name}</strong>
      <small>
        if game.visits_by(caller).is_empty() {
          {cast.script_of(caller).about}
        } else {
          "Bringing back: {game.shop.life(caller).pair.label}"
        }
      </small>
    </div>
  </li>
}

// The eight seasons, as a row of brass tacks.
pub view Progress(season: Int) {
  <p class="progress">
    <span class="tacks" aria-hidden="true">
      for number in 0..calendar.season_count {
        <span class.past={number < season} class.now={number == season}></span>
      }
    </span>
    {calendar.describe_season(season)}
  </p>
}
