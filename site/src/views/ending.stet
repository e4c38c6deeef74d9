// What became of everyone.
import ../art/portraits { Cameo }
import ../art/street { Street }
import ../rules/game { Game }
import ../rules/life { Life }
import ../state
import ../story/cast
import ../story/crossed_paths
import ../story/meetings
import ../story/outcome
import ./gossip { Gossip }
import ./post { Post }
import ./rubbings { Rubbings }

pub view Ending(game: Game) {
  live met = crossed_paths.so_far(game)
  live mark_count = game.visits.sum(visit => visit.life.wear().size)
    + game.letters.sum(letter => letter.life().wear().size)

  <section id="story" tabindex="-1" class="paper closing">
    <h2>"Closing time"</h2>
    <p class="summary">
      "In two years you read {@mark_count.with_commas()} marks and asked {game.visits.size} questions. Nobody did a thing that they didn’t already want to do. You only chose the shoes."
    </p>
    <Post game={game}/>
    <h3>"Paths that crossed: {@met.size} of {meetings.all.size}"</h3>
    if @met.is_empty() {
      <p>
        "Everyone kept to their own corner of the town. Some of them are free at the same hour, you know."
      </p>
    } else {
      <Gossip game={game} heard={@met}/>
    }
    <button class="brass" on.click={Window.scroll_to("epilogues")}>"What became of them"</button>
  </section>
  <Street stock={game.shop.shelves} is_evening={true}/>
  <section id="epilogues" class="epilogues" aria-label="What became of them">
    for life in game.shop.lives key life.owner { <Epilogue game={game} life={life}/> }
  </section>
  <footer>
    <p class="chalk">"Other shoes would have made another town."</p>
    <button class="brass" on.click={state.ask_to_start_again()}>"Begin again"</button>
  </footer>
}

view Epilogue(game: Game, life: Life) {
  <article class="paper">
    <header>
      <Cameo regular={life.owner}/>
      <div>
        <h2>{cast.script_of(life.owner).name}</h2>
        <p class="verdict">{outcome.verdict(life)}</p>
      </div>
    </header>
    <Rubbings visits={game.visits_by(life.owner)} letter={game.letter_from(life.owner)}/>
    <ul>
      for hour in outcome.outcomes(life) {
        <li>
          <span class="turn" data-turn={hour.turn.name}>{hour.turn.label}</span>" {hour.ending}"
          if hour.is_sore { <em class="pains">" The shoes hurt for it."</em> }
        </li>
      }
    </ul>
  </article>
}
