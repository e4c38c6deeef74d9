// Each hour of a customer's week as a pair of scales, which shows what a pair of shoes would tip.
import ../rules/game { Game }
import ../rules/habit { Habit, Want }
import ../rules/pair { Pair }
import ../rules/visit { Visit }
import ../story/cast
import ../story/company { company_for }

const arm_length = 58.0
const degrees_a_weight = 4.0

// Only the hours that have been confided can be weighed.
pub view Hours(game: Game, visit: Visit, pair: Pair) {
  <ul class="hours">
    for i, habit in visit.life.habits key i {
      hour = cast.part_of(visit).hour_behind(habit)
      <li>
        <h3>{hour.when}</h3>
        if habit.is_confided_by(visit.asked_so_far()) {
          <Weighed game={game} visit={visit} habit={habit} pair={pair}/>
        } else {
          <Unasked claimed={hour.told.label}/>
        }
      </li>
    }
  </ul>
}

view Unasked(claimed: Str) {
  <svg class="scales" viewBox="-110 0 220 70" aria-hidden="true">
    <path class="post" d="M0 40V66M-16 67H16"/>
    <path
      class="cloth"
      d="M0 8Q26 20 60 20Q72 40 76 60Q56 54 40 60T0 58T-40 60T-76 60Q-72 40-60 20Q-26 20 0 8Z"
    />
    <text class="query" y="47">"?"</text>
  </svg>
  <p class="claimed">"Said to be: {claimed}"</p>
  <p class="hint verdict">"Not asked. Shoes may tip it unseen."</p>
}

view Weighed(game: Game, visit: Visit, habit: Habit, pair: Pair) {
  live lead = habit.missing.pull(pair) - habit.doing.pull(pair)
  live tilt = (F64(@lead) * degrees_a_weight).clamp(-16.0, 16.0)
  live would_tip = habit.in_shoes(pair) != habit

  <svg class="scales" viewBox="-110 0 220 70" aria-hidden="true">
    <path class="post" d="M0 46V66M-16 67H16"/>
    <g transform="translate(0 48)">
      <path class="beam" d="M{-arm_length} 0H{arm_length}" style.rotate="{@tilt}deg"/>
      <circle class="pivot" r="4"/>
      <Pan want={habit.doing} pair={pair} x={-arm_length} tilt={@tilt}/>
      <Pan want={habit.missing} pair={pair} x={arm_length} tilt={@tilt}/>
    </g>
  </svg>
  <div class="sides">
    for want in [habit.doing, habit.missing] key want.motion {
      <p>
        {cast.part_of(visit).errand(want.motion).label}
        <small>{sum_for(want, pair)}</small>
        for other in company_for(game, visit.life.owner, want.motion) {
          <span class="company">"{cast.script_of(other).short_name} wants this too"</span>
        }
      </p>
    }
  </div>
  <p class="verdict" class.tipped={@would_tip}>
    if @would_tip {
      "These would tip it to {habit.missing.motion.name}."
    } else if @lead == 0 {
      "Level, so habit wins: still {habit.doing.motion.name}."
    } else {
      "Still {habit.doing.motion.name}."
    }
  </p>
}

fn sum_for(want: Want, pair: Pair) -> Text {
  ease = pair.ease(want.motion)
  shoes = if ease == 0 { "" } else if ease > 0 { " +{ease}" } else { " −{-ease}" }
  "{want.motion.name} ♥{want.longing}{shoes}"
}

// Longing is a pile of red weights. Easy shoes add green ones, and painful shoes hollow some out.
view Pan(want: Want, pair: Pair, x: F64, tilt: F64) {
  <g class="pan" style.translate="{x}px {x * tilt.to_radians().sin()}px">
    <path class="dish" d="M0 0V-5M-25-8Q0-2 25-8"/>
    for i in 0..max(want.longing, want.pull(pair)) {
      <circle
        class="weight"
        class.added={i >= want.longing}
        class.lost={i >= want.pull(pair)}
        cx={if i < 4 { -16.5 + 11.0 * F64(i) } else { -11.0 + 11.0 * F64(i - 4) }}
        cy={if i < 4 { -13 } else { -23 }}
        r="5"
      />
    }
  </g>
}
