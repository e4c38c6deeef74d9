// The customer's side of the counter.
import ../art/interior { Interior }
import ../art/portraits { Mood }
import ../rules/visit { Visit }
import ../story/card
import ../story/cast
import ../story/telling

pub view Talk(visit: Visit, earlier: Visit?) {
  live part = cast.part_of(visit)

  <section id="story" tabindex="-1" class="talk" aria-labelledby="speaker">
    <Interior customer={visit.life.owner} mood={mood_of(visit)}/>
    <div class="paper words">
      <hgroup>
        <h2 id="speaker">{@part.name}</h2>
        <p>{@part.about}</p>
      </hgroup>
      if visit.fitted is not none {
        <p class="speech"><q>{telling.parting(visit)}</q></p>
      } else if visit.asked is some(motion) {
        <p class="asked">"You ask: " <q>{card.wording(visit, motion)}</q></p>
        <p class="speech"><q>{telling.answer(visit, motion)}</q></p>
        <Week visit={visit}/>
      } else {
        <p class="speech"><q>{@part.greetings[Int(visit.call)]}</q></p>
        if earlier is some(last_time) { <News lines={telling.news(last_time, visit)}/> }
        <Week visit={visit}/>
      }
    </div>
  </section>
}

fn mood_of(visit: Visit) -> Mood {
  if visit.fitted is not none { return :glad }
  motion = visit.asked else return :polite
  if card.finding(visit, motion) is :unmentioned | :not_there { :caught_out } else { :glad }
}

view News(lines: [Text]) {
  <h3>"The news"</h3>
  <div class="news">
    for line in lines { <p><q>{line}</q></p> }
  </div>
}

view Week(visit: Visit) {
  <h3>"The week, as {cast.part_of(visit).pronouns.they} tells it"</h3>
  <ul class="week">
    for errand in telling.week_as_told(visit) key errand.motion {
      <li class.retracted={telling.is_retracted(visit, errand)}>
        <span class="tag">{errand.motion.label}</span><q>{errand.says}</q>
      </li>
    }
  </ul>
}
