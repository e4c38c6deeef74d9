import ./art/marks
import ./art/soles { Soles }
import ./rules/calendar
import ./state
import ./views/counter { OldShoes }
import ./views/talk { Talk }

view Page() {
  <header class="fascia"><h1>"What the Soles Say"</h1></header>
  <main class="shop" data-season={calendar.season_numbered(state.game.season).name}>
    if state.game.at_counter() is some(visit) {
      <Talk visit={visit}/>
      if state.game.stage == :listening {
        <OldShoes visit={visit}/>
      } else {
        <svg viewBox="-200 -20 400 460" role="img" aria-label="The soles">
          <Soles marks={marks.marks_on(visit.life)}/>
        </svg>
      }
    } else {
      <button class="primary" on.click={state.play(:welcome)}>"Open the shop"</button>
    }
  </main>
}
