import ./art/soles { Paints }
import ./rules/calendar
import ./rules/visit { Visit }
import ./state
import ./views/bench { Bench }
import ./views/counter { LastResoling, OldShoes, Wrapped }
import ./views/fitting { Fitting }
import ./views/season { NewSeason, Progress }
import ./views/talk { Talk }

view Page() {
  <header class="fascia">
    <h1>"What the Soles Say"</h1><Progress season={state.game.season}/>
  </header>
  <main class="shop" data-season={calendar.season_numbered(state.game.season).name}>
    if state.game.at_counter() is some(visit) {
      <Talk visit={visit} earlier={state.game.call_before(visit)}/>
      <CounterTop visit={visit} key={state.game.visits.size}/>
    } else if state.game.stage == :new_season {
      <NewSeason game={state.game}/>
    }
  </main>
  <Paints/>
}

// The shopkeeper's side of a visit.
view CounterTop(visit: Visit) {
  if visit.fitted is some(pair) {
    <Wrapped visit={visit} fitted={pair}/>
  } else if state.game.stage == :listening {
    <OldShoes visit={visit}/>
  } else if state.game.stage == :examining {
    <Bench visit={visit} earlier={state.game.call_before(visit)}/>
  } else if visit.call == :last {
    <LastResoling visit={visit}/>
  } else {
    <Fitting visit={visit}/>
  }
}
