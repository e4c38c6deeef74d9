// The upturned soles, with a magnifying glass that traces each mark back to its outing.
import ../art/marks { Mark }
import ../art/shoes
import ../art/soles { Soles }
import ../rules/letter { Letter }
import ../rules/life { Life }
import ../rules/motion { Motion }
import ../rules/visit { Visit }
import ../story/captions

const box_width = 400.0
const box_left = -200.0
const box_top = -20.0

// The rubbing that was taken at an `earlier` call can be laid over them, to see what has changed.
pub view UnderGlass(
  visit: Visit,
  earlier: Visit?,
  edit shows_rubbing: Bool,
  lit: Motion?,
  on.pick: Motion,
) {
  var place: Size? = none

  live shown = if @shows_rubbing { earlier else visit } else { visit }

  fn lay_rubbing(is_laid: Bool) { (@shows_rubbing, @place) = (is_laid, none) }

  <section id="soles" tabindex="-1" class="mat glass-mat" aria-label="The soles">
    if earlier is not none {
      <div class="then-and-now">
        <button class="quiet" aria-pressed={@shows_rubbing} on.click={lay_rubbing(true)}>
          "Last time"
        </button>
        <button class="quiet" aria-pressed={not @shows_rubbing} on.click={lay_rubbing(false)}>
          "Today"
        </button>
      </div>
    }
    <Tracing
      name="worn"
      visit={visit}
      life={@shown.life}
      is_rubbing={@shows_rubbing}
      lit={lit}
      place={edit @place}
      on.pick={on.pick(value)}
    />
  </section>
}

// The rubbing that comes with a letter. Its writer has confided every hour, so each mark is named.
pub view Enclosure(letter: Letter) {
  var place: Size? = none
  var lit: Motion? = none

  <section class="mat glass-mat enclosure" aria-label="The rubbing">
    <p class="chalk">"Enclosed: {letter.life().pair.label}"</p>
    <Tracing
      name="posted"
      visit={letter.last_call}
      life={letter.life()}
      is_rubbing={true}
      lit={@lit}
      place={edit @place}
      on.pick={@lit = value}
    />
  </section>
}

// The soles of `life`, captioned with what's known as of `visit`. A letter can be open over the
// bench, so each has its own `name` for the parts that its glass refers to.
view Tracing(
  name: Literal,
  visit: Visit,
  life: Life,
  is_rubbing: Bool,
  lit: Motion?,
  edit place: Size?,
  on.pick: Motion,
) {
  live wear = marks.marks_on(life)
  live magnified = @wear.get(@place else @wear.size)

  fn follow(event: PointerEvent) {
    scale = box_width / event.width
    @place = marks.nearest(@wear, box_left + event.x * scale, box_top + event.y * scale)
  }

  fn pick_magnified() {
    if @magnified is some(mark) { on.pick(mark.outing.motion) }
  }

  // The marks are in the order that they were made, so this retraces the owner's weeks.
  fn step(by: Int) {
    if @wear.is_empty() { return }
    from: Int = @place else if by > 0 { -1 } else { 0 }
    @place = (from + by).floor_mod(@wear.size)
    pick_magnified()
  }

  // The card and the two arrows do for a keyboard all that this does for a pointer.
  <svg
    class="upturned"
    class.rubbing={is_rubbing}
    class.over-mark={@magnified is not none}
    viewBox="{box_left} {box_top} {box_width} 460"
    role="presentation"
    style.--upper={shoes.look_of(life.pair).upper}
    on.pointermove={follow(event)}
    on.click={
      follow(event)
      pick_magnified()
    }
  >
    <g id="{name}-soles"><Soles marks={@wear} lit={lit}/></g>
    if @magnified is some(mark) { <Glass name={name} mark={mark}/> }
  </svg>
  <div class="trace">
    <button class="step" aria-label="Earlier mark" on.click={step(-1)}>"‹"</button>
    <p class="chalk" aria-live="polite">
      if @magnified is some(mark) {
        {captions.describe_outing(visit, mark.outing)}
      } else {
        "{@wear.size} marks, and each one an outing."
      }
    </p>
    <button class="step" aria-label="Later mark" on.click={step(1)}>"›"</button>
  </div>
}

// The glass shows its own mark clearly, over a faint view of the neighbors.
view Glass(name: Literal, mark: Mark) {
  <g class="glass" transform="translate({mark.x} {mark.y})">
    <clipPath id="{name}-lens"><circle r="48"/></clipPath>
    <path class="handle" d="M38 38L66 66"/>
    <g clip-path="url(#{name}-lens)">
      <circle class="backing" r="48"/>
      <use href="#{name}-soles" transform="scale(1.5) translate({-mark.x} {-mark.y})"/>
      <circle class="haze" r="48"/>
      <g class="in-focus" transform="rotate({mark.turn}) scale({1.5 * mark.size})">
        <soles.MarkShape motion={mark.outing.motion}/>
      </g>
    </g>
    <circle class="rim" r="49"/>
  </g>
}
