// Reading the soles against the cobbler's card, and choosing the one question.
import ../art/soles { MarkShape }
import ../rules/motion { Motion }
import ../rules/visit { Visit }
import ../story/card
import ./glass { UnderGlass }
import ./move_button { MoveButton }

table clue(motion: Motion) -> Str {
  :kneeling => "Green scuffs at the toe"
  :stairs   => "Lines across the front"
  :dancing  => "Rings on the ball"
  :cycling  => "Rows of pedal bites"
  :waiting  => "Rust from a gate’s low rail"
  :wading   => "Tide lines down the edge"
  :walking  => "Grit in the heel"
}

pub view Bench(visit: Visit, earlier: Visit?) {
  var lit: Motion? = none
  var counted: List<Motion> = []
  var shows_rubbing = false

  fn look_for(motion: Motion) {
    @lit = motion
    if not @counted.has(motion) { @counted.push(motion) }
  }

  <div class="bench">
    <UnderGlass
      visit={visit}
      earlier={earlier}
      shows_rubbing={edit @shows_rubbing}
      lit={@lit}
      on.pick={look_for(value)}
    />
    <section class="paper cobblers-card" aria-labelledby="card">
      <h2 id="card">"The cobbler’s card"</h2>
      <ul>
        for motion in Motion.all {
          <li>
            <button
              class="plain clue"
              aria-label="Look for {motion.name}"
              aria-pressed={@lit == motion}
              on.click={look_for(motion)}
            >
              <Sample motion={motion}/>
              <span><strong>{motion.label}</strong><small>{clue(motion)}</small></span>
              if @counted.has(motion) {
                <Tally visit={visit} earlier={earlier} motion={motion}/>
              }
            </button>
          </li>
        }
      </ul>
      <div class="note" role="status">
        if @lit is some(motion) {
          <Finding
            visit={visit}
            rubbing={if @shows_rubbing { earlier } else { none }}
            motion={motion}
          />
        } else {
          <p class="hint">
            "Press a mark on the soles, or a line of this card. Find what doesn’t match the story: you have one question."
          </p>
        }
      </div>
    </section>
  </div>
}

view Sample(motion: Motion) {
  <svg class="sample" viewBox="-32 -28 64 56" aria-hidden="true">
    <g transform="scale({if motion is :kneeling | :walking { 1.9 } else { 1.0 }})">
      <MarkShape motion={motion}/>
    </g>
  </svg>
}

view Tally(visit: Visit, earlier: Visit?, motion: Motion) {
  <span class="tally">
    "{card.mark_count(visit, motion)}"
    if earlier is some(last_time) {
      <small>" was {card.mark_count(last_time, motion)}"</small>
    }
  </span>
}

// `rubbing` is the earlier call, while its soles are the ones under the glass.
view Finding(visit: Visit, rubbing: Visit?, motion: Motion) {
  live finding = card.finding(visit, motion)

  <p class="finding" class.odd={@finding is :unmentioned | :not_there}>
    if rubbing is some(earlier) {
      {card.compare_finding(earlier, visit, motion)}
    } else {
      {card.describe_finding(visit, motion)}
    }
  </p>
  if card.mark_count(visit, motion) > 0 and visit.life.pair.hurts_for(motion) {
    <p class="hint">"They’re ground in hard. These shoes hurt for that."</p>
  }
  if card.question(visit, motion) is some(question) {
    <MoveButton move={:ask(motion)}>"Ask: “{question}”"</MoveButton>
  } else if @finding == :nothing {
    <p class="hint">"There’s nothing here to ask about."</p>
  } else {
    <p class="hint">"You’ve had that story already. Ask about something else."</p>
  }
}
