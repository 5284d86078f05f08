// One pile: how it's drying, which stoves it suits, and the batches that are in it.
import icons { Icon }
import router
import widgets/menus

import ../forms/pile_forms { RenameForm }
import ../forms/restack_form { Mode, RestackForm, draft_for }
import ../forms/wood_forms { AddWoodForm }
import ../layout { Layout }
import ../pictures/drying_chart { DryingChart }
import ../pictures/portrait { DryBadge, PilePortrait }
import ../rules/drying { curve_of }
import ../rules/pile { Pile }
import ../rules/stock { Stock }
import ../rules/stove { Stove }
import ../state
import ../words
import ./batch_card { BatchCard }

type Form = work(Mode) | more_wood | name

view PileScreen(id: Int) at "/piles/{id}" in Layout {
  if state.book.yard.piles.get(id) is some(pile)
      and state.stocks.first_where(it => it.id == id) is some(stock) {
    <PileDetails pile={pile} stock={stock}/>
  } else {
    <title>"No such pile · Firewood Book"</title>
    <h1>"This pile is no longer in the book"</h1>
    <p><a href="/piles">"See all the woodpiles"</a></p>
  }
}

fn suitability(stock: Stock, stove: Stove, today: Int) -> Text {
  if not stock.fits(stove) { return "Too long, as it takes {stove.longest_log} cm" }
  if stock.is_dry(today) { "Ready to burn" } else { "Fits, but isn't dry yet" }
}

view PileDetails(pile: Pile, stock: Stock) {
  live rates = state.book.rates
  live curves = pile.batches.map(batch => curve_of(batch, @rates))

  <title>"{pile.name} · Firewood Book"</title>
  <header>
    <hgroup>
      <h1>{pile.name}</h1>
      <p>"{words.volume(stock.litres)} · {words.contents(pile, stock)}, {pile.shelter.phrase}"</p>
    </hgroup>
    <PileActions id={stock.id} pile={pile}/>
  </header>
  <div class="summary">
    <div class="card at-a-glance">
      <PilePortrait pile={pile}/>
      <div class="stack">
        <div><DryBadge dry_from={stock.dry_from}/></div>
        <ul class="list suitability">
          for stove in state.book.stoves {
            <li><div>{stove.name}<small>{suitability(stock, stove, state.today)}</small></div></li>
          }
        </ul>
      </div>
    </div>
    <div class="card">
      <h2>"Moisture"</h2>
      <DryingChart
        batches={pile.batches}
        curves={@curves}
        stock={stock}
        dry_percent={@rates.dry_percent}
        today={state.today}
      />
      <small class="muted">"Rings are readings. The estimate starts again from each one."</small>
    </div>
  </div>
  <h2>"What's in it"</h2>
  for i, batch in pile.batches key i {
    if @curves.get(i) is some(curve) {
      <BatchCard
        pile_id={stock.id}
        position={i}
        batch={batch}
        curve={curve}
        batch_count={pile.batches.size}
      />
    }
  }
}

view PileActions(id: Int, pile: Pile) {
  var form: Form? = none

  fn remove() {
    problem =
      state.change("Removed {pile.name}. Undo brings it back.", book => book.yard.remove(id))
    if problem is none { router.replace("/piles") }
  }

  <div class="row">
    <button on.click={@form = :work(:split)}><Icon name={icons.split}/>"Split"</button>
    <button on.click={@form = :work(:restack)}>
      <Icon name={icons.arrow_right_left}/>"Restack"
    </button>
    <button on.click={@form = :work(:saw)}><Icon name={icons.ruler}/>"Saw"</button>
    <menus.Menu aria-label="More for this pile" class="icon">
      view label() { <Icon name={icons.ellipsis}/> }
      <menus.MenuItem on.click={@form = :more_wood}>"Add fresh wood"</menus.MenuItem>
      <menus.MenuItem on.click={@form = :name}>"Rename"</menus.MenuItem>
      <menus.MenuItem on.click={remove()}>"Remove the pile"</menus.MenuItem>
    </menus.Menu>
    if @form is some(form) {
      match form {
        :work(mode) => <RestackForm
          pile_id={id}
          pile={pile}
          draft={draft_for(mode, pile, state.book.yard)}
          on.empty={router.replace("/piles/{value}")}
          on.close={@form = none}
        />
        :more_wood => <AddWoodForm pile_id={id} on.close={@form = none}/>
        :name => <RenameForm pile_id={id} present_name={pile.name} on.close={@form = none}/>
      }
    }
  </div>
}
