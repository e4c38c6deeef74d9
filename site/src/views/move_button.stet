import ../rules/game { Move }
import ../state

// The button that moves the story on. The next one often appears in the same spot, so the second
// half of a double click is ignored.
pub view MoveButton(move: Move?, children: view()) {
  <button
    class="brass"
    disabled={move is none}
    on.click={if event.click_count <= 1 and move is some(chosen) { state.play(chosen) }}
  >
    children()
  </button>
}
