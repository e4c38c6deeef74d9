import ../art/portraits { Cameo }
import ../story/meetings { Meeting }

pub view Gossip(heard: [Meeting]) {
  <ul class="gossip">
    for meeting in heard {
      <li>
        <span class="couple">
          <Cameo regular={meeting.between.0}/><Cameo regular={meeting.between.1}/>
        </span>
        <p><strong>"{meeting.title}. "</strong>{meeting.story}</p>
      </li>
    }
  </ul>
}
