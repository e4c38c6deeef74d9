// The letters, in their envelopes and out of them.
import icons { Icon }
import widgets/dialog
import ../art/portraits { Cameo }
import ../rules/calendar
import ../rules/game { Game }
import ../rules/letter { Letter }
import ../rules/life { Regular }
import ../story/cast
import ../story/writing
import ./glass { Enclosure }

// The letters that have just come, if any have.
pub view Post(game: Game) {
  live arrived = game.letters.filter(letter => letter.season() == game.season)

  if not @arrived.is_empty() {
    <h3>"In the post"</h3>
    <div class="post">
      for letter in @arrived key letter.writer() { <Envelope letter={letter}/> }
    </div>
  }
}

// Nothing but this view knows that it was opened, so opening it can't change the story.
pub view Envelope(letter: Letter) {
  var is_open = false

  live title = "A letter from {cast.script_of(letter.writer()).name}"

  <button
    class="plain envelope"
    data-writer={letter.writer().name}
    aria-label={@title}
    aria-haspopup="dialog"
    on.click={@is_open = true}
  >
    <span>
      <small>"A letter from "</small><strong>{cast.script_of(letter.writer()).name}</strong>
    </span>
    <Cameo regular={letter.writer()}/>
  </button>
  if @is_open {
    <dialog.Dialog class="letter" aria-label={@title} on.close={@is_open = false}>
      <header>
        <h2>{@title}<small>{calendar.describe_season(letter.season())}</small></h2>
        <button class="quiet" on.click={@is_open = false}>"Fold it up"</button>
      </header>
      <div class="contents"><Sheet letter={letter}/><Enclosure letter={letter}/></div>
    </dialog.Dialog>
  }
}

view Sheet(letter: Letter) {
  live stationery = cast.script_of(letter.writer()).stationery

  <div class="sheet" data-writer={letter.writer().name}>
    <p class="letterhead"><Crest writer={letter.writer()}/>{@stationery.letterhead}</p>
    <p class="greeting">{@stationery.greeting}</p>
    for line in writing.lines(letter) { <p class="line">{line}</p> }
    <p class="sign-off">{@stationery.sign_off}</p>
    <p class="signature">{@stationery.signature}</p>
    for i, postscript in writing.postscripts(letter) key i {
      <p class="postscript">"{"P.".repeat(i + 1)}S. {postscript}"</p>
    }
  </div>
}

view Crest(writer: Regular) {
  match writer {
    :edith => <Icon name={icons.star}/>
    :bram => <Icon name={icons.clock}/>
    :thorne => <Icon name={icons.landmark}/>
    :wren => <Icon name={icons.paw_print}/>
    :noor => <Icon name={icons.stethoscope}/>
    :ivo => <Icon name={icons.anchor}/>
  }
}
