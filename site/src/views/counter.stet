// The shoes as they stand on the counter, right way up.
import ../art/shoes { Shoes }
import ../rules/pair { Pair }
import ../rules/visit { Visit }
import ../state

pub view OldShoes(visit: Visit) {
  <section class="mat display" aria-label="The counter">
    <p class="chalk">"That’s the story. Now see what the soles say."</p>
    <div class="on-show can-turn" on.click={state.play(:turn_over)}>
      <Shoes pair={visit.life.pair}/>
    </div>
    <Ticket pair={visit.life.pair}/>
    <button class="brass" on.click={state.play(:turn_over)}>"Turn them over"</button>
  </section>
}

view Ticket(pair: Pair) {
  <p class="ticket"><strong>{pair.label}</strong><Feel pair={pair}/></p>
}

// What a pair makes easier and what it makes painful, and by how much.
pub view Feel(pair: Pair) {
  <span class="feel">
    <span class="eases">"+2 {pair.best.name}, +1 {pair.good.name}"</span>
    " "
    <span class="pains">"−2 {pair.worst.name}, −1 {pair.poor.name}"</span>
  </span>
}
