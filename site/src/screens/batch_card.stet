// One batch on a pile's page, with its history and its readings.
import icons { Icon }

import ../forms/pile_forms { ReadingForm }
import ../forms/wood_forms { CorrectBatchForm }
import ../rules/drying { Curve, percent }
import ../rules/wood { Batch }
import ../state
import ../words

type Form = reading | correction

// Such as "Stacked 12 Apr 2025 in the open. Restacked 3 May 2025 in the woodshed."
fn history(batch: Batch) -> Text {
  first_shelter = batch.moves.get(batch.wood.stacked_on) else batch.first_shelter
  var entries = List<(Int, Text)>()
  for i, sawing in batch.sawings {
    length = batch.sawings.get(i + 1)?.length_before else batch.wood.length
    entries.push(
      (sawing.day, " Sawn from {sawing.length_before} to {length} cm on {words.date(sawing.day)}.")
    )
  }

  for day, shelter in batch.moves {
    if day == batch.wood.stacked_on { continue }
    entries.push((day, " Restacked {words.date(day)} {shelter.phrase}."))
  }

  since = entries.sorted_by(entry => entry.0).map(entry => entry.1).join("")
  "Stacked {words.date(batch.wood.stacked_on)} {first_shelter.phrase}.{since}"
}

pub view BatchCard(pile_id: Int, position: Int, batch: Batch, curve: Curve, batch_count: Int) {
  var form: Form? = none
  live species = batch.wood.species
  live dry_from = curve.dry_date(state.book.rates.dry_percent * percent)

  fn remove() {
    state.change_pile(
      pile_id,
      "Removed the batch. Undo brings it back.",
      pile => _ = pile.batches.remove(position),
    )
  }

  fn forget(day: Int) {
    state.change_pile(
      pile_id,
      "Removed the reading.",
      pile => pile.batches[position].forget_reading(day),
    )
  }

  <article class="card batch series-{position % 4}">
    <header>
      <div>
        <h3>"{@species.label} " <i lang="fi" class="muted">{@species.finnish}</i></h3>
        <p class="muted history">{history(batch)}</p>
      </div>
      <div class="row">
        <button on.click={@form = :reading}><Icon name={icons.droplet}/>"Add a reading"</button>
        <button class="ghost" on.click={@form = :correction}>"Correct"</button>
        if batch_count > 1 {
          // The next batch takes over this card. With a new button, it's safe from a double click.
          <button key={batch_count} class="ghost" on.click={remove()}>"Remove"</button>
        }
      </div>
    </header>
    <dl>
      <div><dt>"Amount"</dt><dd>{words.volume(batch.litres)}</dd></div>
      <div><dt>"Log length"</dt><dd>"{batch.wood.length} cm"</dd></div>
      <div>
        <dt>"Moisture today"</dt>
        <dd>{words.moisture(batch, state.today, curve.on(state.today))}</dd>
      </div>
      <div>
        <dt>"Dry from"</dt>
        <dd>
          if @dry_from is some(day) { {words.date(day)} } else { "Not at these rates" }
        </dd>
      </div>
    </dl>
    if batch.readings.size > 0 {
      <ul class="readings" aria-label="Readings">
        for day in batch.readings.keys().sorted() {
          reading = batch.readings.get(day) else continue
          <li>
            <span>"{words.reading(reading)} on {words.date(day)}"</span>
            <button
              class="ghost icon small"
              aria-label="Remove the reading of {words.date(day)}"
              on.click={forget(day)}
            >
              <Icon name={icons.x}/>
            </button>
          </li>
        }
      </ul>
    }
  </article>
  if @form == :reading {
    <ReadingForm pile_id={pile_id} position={position} batch={batch} on.close={@form = none}/>
  } else if @form == :correction {
    <CorrectBatchForm pile_id={pile_id} position={position} batch={batch} on.close={@form = none}/>
  }
}
