import widgets/dialog
import ./art/soles { Paints }
import ./rules/calendar
import ./rules/visit { Visit }
import ./state
import ./views/bench { Bench }
import ./views/counter { OldShoes, Wrapped }
import ./views/ending { Ending }
import ./views/fitting { Fitting }
import ./views/ledger { Ledger }
import ./views/season { NewSeason, Progress, Unreadable }
import ./views/talk { Talk }

// A story is never wiped unless the player has said yes, and nothing but a move saves otherwise.
claim before state.forget_story() { dialog.confirm returned true }
claim never uses Storage.set except [state.play, state.forget_story]

view Page() {
  var is_ledger_open = false

  // The story closes in the snow of its last season.
  live season = calendar.season_numbered(min(state.game.season, calendar.season_count - 1))

  <header id="top" class="fascia">
    <h1>"What the Soles Say"</h1><Progress season={state.game.season}/>
    <button class="quiet" disabled={state.is_unreadable} on.click={@is_ledger_open = true}>
      "Ledger"
    </button>
  </header>
  <main class="shop" data-season={@season.name}>
    if state.is_unreadable {
      <Unreadable/>
    } else if state.game.at_counter() is some(visit) {
      <Talk visit={visit} earlier={state.game.call_before(visit)}/>
      <CounterTop visit={visit} key={state.moves_made}/>
    } else if state.game.stage == :new_season {
      <NewSeason game={state.game}/>
    } else {
      <Ending game={state.game}/>
    }
  </main>
  if @is_ledger_open {
    <Ledger game={state.game} on.close={@is_ledger_open = false}/>
  }
  <Paints/>
  <dialog.ConfirmDialog/>
}

// The shopkeeper's side of a visit.
view CounterTop(visit: Visit) {
  if visit.fitted is some(pair) {
    <Wrapped visit={visit} fitted={pair}/>
  } else if state.game.stage == :listening {
    <OldShoes visit={visit}/>
  } else if state.game.stage == :examining {
    <Bench visit={visit} earlier={state.game.call_before(visit)}/>
  } else {
    <Fitting visit={visit}/>
  }
}
