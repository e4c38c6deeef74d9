// The customer's side of the counter.
import ../rules/visit { Visit }
import ../story/telling

pub view Talk(visit: Visit) {
  live part = telling.part_of(visit)

  <section class="talk paper">
    <hgroup>
      <h2>{@part.name}</h2>
      <p>{@part.about}</p>
    </hgroup>
    <p class="speech">"“{@part.greetings[Int(visit.call)]}”"</p>
    <ul class="week">
      for errand in telling.week_as_told(visit) key errand.motion {
        <li><span class="tag">{errand.motion.label}</span> <q>{errand.says}</q></li>
      }
    </ul>
  </section>
}
