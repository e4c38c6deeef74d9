// The customer's side of the counter.
import ../art/interior { Interior }
import ../rules/visit { Visit }
import ../story/telling

pub view Talk(visit: Visit) {
  live part = telling.part_of(visit)

  <section class="talk" aria-labelledby="speaker">
    <Interior customer={visit.life.owner} mood={:polite}/>
    <div class="paper words">
      <hgroup>
        <h2 id="speaker" tabindex="-1">{@part.name}</h2>
        <p>{@part.about}</p>
      </hgroup>
      <p class="speech"><q>{@part.greetings[Int(visit.call)]}</q></p>
      <Week visit={visit}/>
    </div>
  </section>
}

view Week(visit: Visit) {
  <h3>"The week, as {telling.part_of(visit).pronouns.they} tells it"</h3>
  <ul class="week">
    for errand in telling.week_as_told(visit) key errand.motion {
      <li><span class="tag">{errand.motion.label}</span><q>{errand.says}</q></li>
    }
  </ul>
}
