// Choosing a pair, and seeing what it would do to the customer's week.
import ../rules/game { Move }
import ../rules/pair { Pair }
import ../rules/visit { Visit }
import ../state
import ./scales { Hours }
import ./wall { Wall }
import ./move_button { MoveButton }

pub view Fitting(visit: Visit) {
  var held: Pair? = none

  live own = visit.life.pair

  <div class="fitting">
    <Wall shelves={state.game.shop.shelves} held={@held} on.take={@held = value}/>
    <section class="paper tray" aria-label="The fitting">
      <header>
        <div>
          <h2>
            if @held is some(pair) { {pair.label} } else { "Nothing down yet" }
          </h2>
          <Comfort visit={visit} pair={@held else @own}/>
        </div>
        <button class="quiet" aria-pressed={@held == @own} on.click={@held = @own}>
          "Keep the old pair"
        </button>
        <MoveButton move={@held.map(pair => Move.fit(pair))}>
          if @held == @own { "Resole them" } else { "Fit them" }
        </MoveButton>
      </header>
      <Hours game={state.game} visit={visit} pair={@held else @own}/>
      <p class="hint key">
        "♥ is how much a thing is wanted. Shoes add to that or take from it, and the heavier side gets the hour."
      </p>
    </section>
  </div>
}

table feeling(ease: Int) -> Str {
  2    => "a joy"
  1    => "easy"
  0    => "fine"
  -1   => "sore"
  else => "painful"
}

// How a pair would feel in the week that the customer would have in it.
view Comfort(visit: Visit, pair: Pair) {
  live week = visit.week_foretold(pair)

  <p class="comfort">
    if pair == visit.life.pair { "In the old pair, " } else { "In these, " }
    for hour, errand in @week key hour {
      ease = pair.ease(errand.motion)
      <span class.eases={ease > 0} class.pains={pair.hurts_for(errand.motion)}>
        if errand.is_guess { "if still " }
        "{errand.motion.name}: {feeling(ease)}"
      </span>
      if hour + 1 < @week.size { " · " }
    }
  </p>
}
