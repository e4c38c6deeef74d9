// The shop's book: what each regular has confided, and where every pair is.
import fields
import extra/data_table
import widgets/dialog
import widgets/tabs
import ../art/portraits { Cameo }
import ../rules/game { Game }
import ../rules/letter { Letter }
import ../rules/life { Regular }
import ../rules/pair { Pair }
import ../rules/shop { Shop }
import ../rules/visit { Visit }
import ../state
import ../story/card
import ../story/cast
import ../story/telling
import ./post { Envelope }
import ./rubbings { Rubbings }

table Part | label: Str {
  regulars | "Regulars"
  stock    | "Stock"
}

pub view Ledger(game: Game, on.close) {
  var part = Part.regulars

  <dialog.Dialog class="ledger" aria-label="The ledger" on.close={on.close()}>
    <header>
      <h2>"The ledger"</h2>
      <button class="quiet" on.click={on.close()}>"Close"</button>
    </header>
    <tabs.Tabs
      id="ledger"
      aria-label="Parts of the ledger"
      items={Part.all}
      selected={@part}
      on.select={@part = value}
    >
      view label(tab) { {tab.label} }
    </tabs.Tabs>
    <tabs.Panel id="ledger">
      match @part {
        :regulars => <Regulars game={game}/>
        :stock => <Stock shop={game.shop}/>
      }
    </tabs.Panel>
    <footer>
      if state.has_failed_to_save {
        <p class="pains">
          "This browser couldn’t save your story. If you close the page now, your latest moves are lost."
        </p>
      } else {
        <p class="hint">"Your story is saved in this browser as you go."</p>
      }
      <button
        class="quiet"
        on.click={
          on.close()
          state.ask_to_start_again()
        }
      >
        "Start over"
      </button>
    </footer>
  </dialog.Dialog>
}

// A call is written up once its question has been answered.
view Regulars(game: Game) {
  if game.visits.all(visit => visit.asked is none) {
    <p class="hint blank">
      "Nothing is written yet. A page begins when a regular has answered a question."
    </p>
  }
  for regular in Regular.all {
    visits = game.visits_by(regular).filter(visit => visit.asked is not none)
    if not visits.is_empty() {
      <Entry
        regular={regular}
        visits={visits}
        wearing={game.shop.life(regular).pair}
        letter={game.letter_from(regular)}
      />
    }
  }
}

view Entry(regular: Regular, visits: [Visit], wearing: Pair, letter: Letter?) {
  <article class="entry">
    <div>
      <header>
        <Cameo regular={regular}/>
        <h2>{cast.script_of(regular).name}<small>"Now in: {wearing.label}"</small></h2>
      </header>
      <dl>
        for visit in visits key visit.season {
          motion = visit.asked else continue
          <dt>{card.wording(visit, motion)}</dt>
          <dd><q>{telling.answer(visit, motion)}</q></dd>
        }
      </dl>
    </div>
    <div class="keepsakes">
      <Rubbings visits={visits} letter={letter}/>
      if letter is some(sent) { <Envelope letter={sent}/> }
    </div>
  </article>
}

data StockLine { pair: Text, eases: Text, pains: Text, place: Text }
StockLine is fields.Fields

fn stock_line(shop: Shop, pair: Pair) -> StockLine {
  StockLine {
    pair: pair.label,
    eases: "{pair.best.name}, {pair.good.name}",
    pains: "{pair.worst.name}, {pair.poor.name}",
    place: if shop.wearer_of(pair) is some(regular) {
      "With {cast.script_of(regular).short_name}"
    } else {
      "On the shelves"
    },
  }
}

view Stock(shop: Shop) {
  live lines = Pair.all.map(pair => stock_line(shop, pair))
  live columns = [
    data_table.column("pair", "Pair"),
    data_table.column("eases", "Easy for"),
    data_table.column("pains", "Painful for"),
    data_table.column("place", "Where"),
  ]

  live table = data_table.table(@lines, line => line.pair, @columns)

  <data_table.Table table={@table} label="Stock"/>
}
