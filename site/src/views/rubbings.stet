// The soles from each of a regular's calls, side by side, and then the rubbing from their letter.
import ../art/marks
import ../art/shoes
import ../art/soles { Soles }
import ../rules/calendar
import ../rules/letter { Letter }
import ../rules/life { Life }
import ../rules/visit { Visit }

pub view Rubbings(visits: [Visit], letter: Letter?) {
  <div class="rubbings" class.all-four={letter is not none}>
    for visit in visits key visit.season {
      <Rubbing life={visit.life} caption={calendar.describe_season(visit.season)}/>
    }
    if letter is some(sent) { <Rubbing life={sent.life()} caption="Came by post"/> }
  </div>
}

view Rubbing(life: Life, caption: Str) {
  shown = life.habits.map(habit => habit.doing.motion.name).join(", ")

  <figure>
    <svg
      class="rubbing"
      viewBox="-180 -14 360 448"
      role="img"
      aria-label="Soles marked by {shown}"
      style.--upper={shoes.look_of(life.pair).upper}
    >
      <Soles marks={marks.marks_on(life)}/>
    </svg>
    <figcaption><strong>{life.pair.label}</strong><span>{caption}</span></figcaption>
  </figure>
}
