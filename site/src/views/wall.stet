// The wall of shelves, and the ladder that rolls along it.
import ../art/shoes { Shoes }
import ../rules/pair { Pair }
import ./counter { Feel }

const bay_count = 5
const last_bay = bay_count - 1

data Grip { pointer: Int, from_x: F64, from_bay: Int, position: F64 }

// `held` is the pair that has been taken down. Wherever the ladder stops, you take the pair that's
// at the height you had climbed to.
pub view Wall(shelves: [Pair], held: Pair?, on.take: Pair) {
  var bay = 0
  var row = 1
  var grip: Grip? = none

  fn reach(place: Int) {
    (@row, @bay) = (place / bay_count, place % bay_count)
    on.take(shelves[place])
  }

  // On a narrow screen the wall scrolls, so it has to follow the ladder.
  fn go_to(place: Int) {
    reach(place)
    Window.scroll_into_view("place-{place}")
  }

  fn roll_by(bays: Int) { go_to(@row * bay_count + (@bay + bays).clamp(0, last_bay)) }

  fn take_hold(event: PointerEvent) {
    if event.button != 0 { return }
    @grip = Grip { pointer: event.id, from_x: event.client_x, from_bay: @bay, position: F64(@bay) }
  }

  // The ladder is one bay wide.
  fn drag(event: PointerEvent) {
    hold = @grip else return
    if event.id != hold.pointer { return }
    moved = (event.client_x - hold.from_x) / event.width
    position = (F64(hold.from_bay) + moved).clamp(0.0, F64(last_bay))
    @grip = Grip { ..hold, position }
    reach(@row * bay_count + position.round().to_int_clamped(0, last_bay))
  }

  <section class="stock" aria-label="The shelves">
    <header>
      <button class="step" aria-label="Roll the ladder left" on.click={roll_by(-1)}>"‹"</button>
      <p class="chalk">"Roll the ladder, and take down a pair."</p>
      <button class="step" aria-label="Roll the ladder right" on.click={roll_by(1)}>"›"</button>
    </header>
    <div class="scroller">
      <div class="wall">
        for place, pair in shelves key place {
          <button
            id="place-{place}"
            class="plain place"
            class.in-reach={place % bay_count == @bay}
            aria-pressed={held == pair}
            on.click={go_to(place)}
          >
            <span class="stand"><Shoes pair={pair}/></span>
            <span class="label"><strong>{pair.label}</strong>" "<Feel pair={pair}/></span>
          </button>
        }
        <div
          class="ladder"
          class.gripped={@grip is not none}
          aria-hidden="true"
          style.translate="{100.0 * (@grip?.position else F64(@bay))}%"
          on.pointerdown={take_hold(event)}
          on.pointermove={drag(event)}
          on.pointerup={@grip = none}
          on.pointercancel={@grip = none}
        >
          <div class="rail"></div>
          <div class="rungs"></div>
          <div class="rail"></div>
        </div>
      </div>
    </div>
  </section>
}
