import ../art/portraits { Cameo }
import ../rules/game { Game }
import ../story/crossed_paths
import ../story/meetings { Meeting }

pub view Gossip(game: Game, heard: [Meeting]) {
  <ul class="gossip">
    for meeting in heard {
      <li>
        <span class="couple">
          <Cameo regular={meeting.between.0}/><Cameo regular={meeting.between.1}/>
        </span>
        <p><strong>"{meeting.title}. "</strong>{crossed_paths.story_now(meeting, game)}</p>
      </li>
    }
  </ul>
}
