import ../rules/game { Move }
import ../state

// The button that moves the story on.
pub view MoveButton(move: Move?, children: view()) {
  <button class="brass" disabled={move is none} on.click={state.play(move else return)}>
    children()
  </button>
}
