// One pile: how it's drying, which stoves it suits, and the batches that are in it.
import ../layout { Layout }
import ../pictures/drying_chart { DryingChart }
import ../rules/advice { Stock }
import ../rules/drying { Curve, curve_of, percent }
import ../rules/pile { Pile }
import ../rules/stove { Stove }
import ../rules/wood { Batch }
import ../state
import ../words
import ./piles { DryBadge, PilePortrait }

view PileScreen(id: Int) at "/piles/{id}" in Layout {
  if state.book.yard.piles.get(id) is some(pile)
      and state.stocks.first_where(it => it.id == id) is some(stock) {
    <PileDetails pile={pile} stock={stock}/>
  } else {
    <title>"No such pile · Firewood Book"</title>
    <h1>"This pile is no longer in the book"</h1>
    <p><a href="/piles">"See all the woodpiles"</a></p>
  }
}

fn suitability(stock: Stock, stove: Stove, today: Int) -> Text {
  if not stock.fits(stove) { return "Too long, as it takes {stove.longest_log} cm" }
  if stock.is_dry(today) { "Ready to burn" } else { "Fits, but isn't dry yet" }
}

view PileDetails(pile: Pile, stock: Stock) {
  live rates = state.book.rates
  live curves = pile.batches.map(batch => curve_of(batch, @rates))

  <title>"{pile.name} · Firewood Book"</title>
  <header>
    <hgroup>
      <h1>{pile.name}</h1>
      <p>"{words.volume(stock.litres)} · {words.contents(pile, stock)}, {pile.shelter.phrase}"</p>
    </hgroup>
  </header>
  <div class="summary">
    <div class="card at-a-glance">
      <PilePortrait pile={pile}/>
      <div class="stack">
        <div><DryBadge dry_from={stock.dry_from}/></div>
        <ul class="list suitability">
          for stove in state.book.stoves {
            <li><div>{stove.name}<small>{suitability(stock, stove, state.today)}</small></div></li>
          }
        </ul>
      </div>
    </div>
    <div class="card">
      <h2>"Moisture"</h2>
      <DryingChart
        batches={pile.batches}
        curves={@curves}
        stock={stock}
        dry_percent={@rates.dry_percent}
        today={state.today}
      />
      <small class="muted">"Rings are readings. The estimate starts again from each one."</small>
    </div>
  </div>
  <h2>"What's in it"</h2>
  for i, batch in pile.batches key i {
    if @curves.get(i) is some(curve) { <BatchCard batch={batch} curve={curve} position={i}/> }
  }
}

// Such as "Stacked 12 Apr 2025 in the open. Restacked 3 May 2025 in the woodshed."
fn history(batch: Batch) -> Text {
  first_shelter = batch.moves.get(batch.wood.stacked_on) else batch.first_shelter
  var text = "Stacked {words.date(batch.wood.stacked_on)} {first_shelter.phrase}."
  for day in batch.moves.keys().sorted() {
    if day == batch.wood.stacked_on { continue }
    text.add(" Restacked {words.date(day)} {batch.moves[day].phrase}.")
  }

  text
}

view BatchCard(batch: Batch, curve: Curve, position: Int) {
  live species = batch.wood.species
  live dry_from = curve.dry_date(state.book.rates.dry_percent * percent)

  <article class="card batch series-{position % 4}">
    <header>
      <div>
        <h3>"{@species.label} " <i lang="fi" class="muted">{@species.finnish}</i></h3>
        <p class="muted history">{history(batch)}</p>
      </div>
    </header>
    <dl>
      <div><dt>"Amount"</dt><dd>{words.volume(batch.litres)}</dd></div>
      <div><dt>"Log length"</dt><dd>"{batch.wood.length} cm"</dd></div>
      <div>
        <dt>"Moisture today"</dt>
        <dd>{words.moisture(batch, state.today, curve.on(state.today))}</dd>
      </div>
      <div>
        <dt>"Dry from"</dt>
        <dd>
          if @dry_from is some(day) { {words.date(day)} } else { "Not at these rates" }
        </dd>
      </div>
    </dl>
    if batch.readings.size > 0 {
      <ul class="readings" aria-label="Readings">
        for day in batch.readings.keys().sorted() {
          reading = batch.readings.get(day) else continue
          <li><span>"{words.reading(reading)} on {words.date(day)}"</span></li>
        }
      </ul>
    }
  </article>
}
