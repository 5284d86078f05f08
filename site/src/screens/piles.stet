import icons { Icon }

import ../forms/wood_forms { NewPileForm }
import ../layout { Layout }
import ../pictures/portrait { DryBadge, PilePortrait }
import ../rules/pile { Pile }
import ../rules/stock { Stock, totals_on }
import ../state
import ../words

view Piles() at "/piles" in Layout {
  var is_adding = false
  live totals = totals_on(state.stocks, state.today)
  live stacked = @totals.dry + @totals.drying

  <title>"Woodpiles · Firewood Book"</title>
  <header>
    <hgroup>
      <h1>"Woodpiles"</h1>
      <p>
        "{words.volume(@stacked)} stacked, of which {words.volume(@totals.dry)} is in dry piles"
      </p>
    </hgroup>
    <button class="primary" on.click={@is_adding = true}>
      <Icon name={icons.plus}/>"Add a pile"
    </button>
  </header>
  if @is_adding { <NewPileForm on.close={@is_adding = false}/> }
  if state.stocks.is_empty() {
    <p class="empty">"There are no piles yet. Add one, and the book will say when it's dry."</p>
  }
  <ul class="pile-cards">
    for stock in state.stocks {
      if state.book.yard.piles.get(stock.id) is some(pile) { <PileCard pile={pile} stock={stock}/> }
    }
  </ul>
}

view PileCard(pile: Pile, stock: Stock) {
  <li class="card pile-card">
    <PilePortrait pile={pile}/>
    <div class="pile-facts">
      <h2><a href="/piles/{stock.id}">{pile.name}</a></h2>
      <strong>{words.volume(stock.litres)}</strong>
      <p class="muted">"{words.contents(pile, stock)}, {pile.shelter.phrase}"</p>
      <DryBadge dry_from={stock.dry_from}/>
    </div>
  </li>
}
