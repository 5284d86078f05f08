import ../rules/drying { curve_of, is_dry_by }
import ../rules/pile { Pile }
import ../state
import ../words
import ./woodpile { Woodpile, logs_of }

// The pile as it is today.
pub view PilePortrait(pile: Pile) {
  live rates = state.book.rates
  live curves = pile.batches.map(batch => curve_of(batch, @rates))
  live logs = logs_of(pile, @curves, state.today, pile.litres(), @rates.dry_percent)

  <div class="portrait">
    <Woodpile logs={@logs} shelter={pile.shelter} full_litres={pile.litres()}/>
  </div>
}

pub view DryBadge(dry_from: Int?) {
  <span class="badge dryness" class.is-dry={is_dry_by(dry_from, state.today)}>
    {words.dryness(dry_from, state.today)}
  </span>
}
