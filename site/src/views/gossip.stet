import ../art/portraits { Cameo }
import ../rules/game { Game }
import ../story/meetings { Meeting }

pub view Gossip(game: Game, heard: [Meeting]) {
  <ul class="gossip">
    for meeting in heard {
      <li>
        <span class="couple">
          <Cameo regular={meeting.between.0}/><Cameo regular={meeting.between.1}/>
        </span>
        <p><strong>"{meeting.title}. "</strong>{meeting.story_now(game)}</p>
      </li>
    }
  </ul>
}
