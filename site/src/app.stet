import ./art/soles { Paints }
import ./rules/calendar
import ./state
import ./views/bench { Bench }
import ./views/counter { OldShoes }
import ./views/talk { Talk }

view Page() {
  <header class="fascia"><h1>"What the Soles Say"</h1></header>
  <main class="shop" data-season={calendar.season_numbered(state.game.season).name}>
    if state.game.at_counter() is some(visit) {
      <Talk visit={visit}/>
      if state.game.stage == :listening {
        <OldShoes visit={visit}/>
      } else {
        <Bench visit={visit} key={state.game.visits.size}/>
      }
    } else {
      <button class="primary" on.click={state.play(:welcome)}>"Open the shop"</button>
    }
  </main>
  <Paints/>
}
