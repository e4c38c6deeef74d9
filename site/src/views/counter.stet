// The shoes as they stand on the counter, right way up.
import ../art/shoes { Shoes }
import ../rules/pair { Pair }
import ../rules/visit { Visit }
import ../state
import ../story/cast
import ./move_button { MoveButton }

pub view OldShoes(visit: Visit) {
  <section class="mat display" aria-label="The counter">
    <p class="chalk">"That’s the story. Now see what the soles say."</p>
    <div class="on-show can-turn" role="presentation" on.click={state.play(:turn_over)}>
      <Shoes pair={visit.life.pair}/>
    </div>
    <Ticket pair={visit.life.pair}/>
    <MoveButton move={:turn_over}>"Turn them over"</MoveButton>
  </section>
}

pub view Wrapped(visit: Visit, fitted: Pair) {
  live name = cast.part_of(visit).short_name

  <section class="mat display" aria-label="The counter">
    <p class="chalk">
      if visit.call == :last {
        "These are {@name}’s to keep, and {cast.part_of(visit).pronouns.they}’ll write."
      } else if fitted == visit.life.pair {
        "{@name} walks out on fresh soles, and will be back in two seasons."
      } else {
        "{@name} will bring these back in two seasons. You resole the old pair for the shelf."
      }
    </p>
    <div class="on-show"><Shoes pair={fitted}/></div>
    <Ticket pair={fitted}/>
    if state.game.next_caller() is none {
      <MoveButton move={:lock_up}>"Let the season turn"</MoveButton>
    } else {
      <MoveButton move={:welcome}>"Next customer"</MoveButton>
    }
  </section>
}

view Ticket(pair: Pair) {
  <p class="ticket"><strong>{pair.label}</strong><Feel pair={pair}/></p>
}

// What a pair makes easier and what it makes painful, and by how much.
pub view Feel(pair: Pair) {
  <span class="feel">
    <span class="eases">"+2 {pair.best.name}, +1 {pair.good.name}"</span>
    " "
    <span class="pains">"−2 {pair.worst.name}, −1 {pair.poor.name}"</span>
  </span>
}
