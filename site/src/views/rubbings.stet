// The soles from each of a regular's calls, side by side.
import ../art/marks
import ../art/shoes
import ../art/soles { Soles }
import ../rules/calendar
import ../rules/visit { Visit }

pub view Rubbings(visits: [Visit]) {
  <div class="rubbings">
    for visit in visits key visit.season {
      shown = visit.life.habits.map(habit => habit.doing.motion.name).join(", ")
      <figure>
        <svg
          class="rubbing"
          viewBox="-180 -14 360 448"
          role="img"
          aria-label="Soles marked by {shown}"
          style.--upper={shoes.look_of(visit.life.pair).upper}
        >
          <Soles marks={marks.marks_on(visit.life)}/>
        </svg>
        <figcaption>
          <strong>{visit.life.pair.label}</strong>
          <span>{calendar.describe_season(visit.season)}</span>
        </figcaption>
      </figure>
    }
  </div>
}
