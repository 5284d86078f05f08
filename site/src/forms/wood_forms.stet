// The forms that describe a batch of wood.
import time { Date }

import ../rules/days { date_of }
import ../rules/wood { Batch, Centimetres, Litres, Shelter, Species, Wood }
import ../state
import ../words { CubicMetres }
import ./form { DateField, FormDialog, NameField, ShelterField, day_in }

type Amount = CubicMetres where 0.01 <= it <= 1000, "Give from 0.01 to 1000 m³, such as 1.25."
type Metres = Decimal(2) where 0.01 <= it <= 100, "Give from 0.01 to 100 m, such as 1.25."

data WoodDraft {
  species: Species = :birch,
  length: Centimetres? = 33,
  stacked_on: Date?,
  amount: Amount? = none,
}

fn WoodDraft.finished(self) -> (Wood, Litres)? {
  wood = Wood { species: @species, length: try @length, stacked_on: try day_in(@stacked_on) }
  (wood, (try @amount).units * 10)
}

fn amount_in(width: Metres?, height: Metres?, length: Centimetres?) -> Amount? {
  cubic_centimetres = (try width).units * (try height).units * (try length)
  Amount.of(words.cubic_metres(cubic_centimetres / 1000))
}

view WoodFields(edit draft: WoodDraft) {
  var width: Metres? = none
  var height: Metres? = none

  fn work_out_amount() {
    if amount_in(@width, @height, @draft.length) is some(amount) { @draft.amount = amount }
  }

  <div class="pair">
    <label>
      "Species"
      <select value={edit @draft.species}>
        for choice in Species.all {
          <option value={choice.name}>"{choice.label} ({choice.finnish})"</option>
        }
      </select>
    </label>
    <label>
      "Log length, cm"
      <input required inputmode="numeric" value={edit @draft.length} on.input={work_out_amount()}/>
    </label>
  </div>
  <div class="pair">
    <DateField label="Split and stacked on" date={edit @draft.stacked_on} latest={state.today}/>
    <label>
      "Amount, stacked m³"
      <input
        required
        inputmode="decimal"
        value={edit @draft.amount}
        on.input={(@width, @height) = (none, none)}
      />
    </label>
  </div>
  <details>
    <summary>"Work out the amount with a tape measure"</summary>
    <div class="pair">
      <label>
        "Width of the pile, m"
        <input inputmode="decimal" value={edit @width} on.input={work_out_amount()}/>
      </label>
      <label>
        "Height of the pile, m"
        <input inputmode="decimal" value={edit @height} on.input={work_out_amount()}/>
      </label>
    </div>
  </details>
}

pub view NewPileForm(on.close) {
  var name = ""
  var shelter = Shelter.shed
  var draft = WoodDraft { stacked_on: date_of(state.today) }
  var problem: Text? = none

  fn save() {
    (wood, litres) = @draft.finished() else return
    (title, under) = (@name.trim(), @shelter)
    @problem =
      state.change("Added {title}.", book => _ = book.yard.stack(title, under, wood, litres))
    if @problem is none { on.close() }
  }

  <FormDialog
    title="New pile"
    accept="Add the pile"
    problem={@problem}
    on.submit={save()}
    on.close={on.close()}
  >
    <div class="pair">
      <NameField label="Name" name={edit @name}/>
      <ShelterField shelter={edit @shelter}/>
    </div>
    <WoodFields draft={edit @draft}/>
  </FormDialog>
}

pub view AddWoodForm(pile_id: Int, on.close) {
  var draft = WoodDraft { stacked_on: date_of(state.today) }
  var problem: Text? = none

  fn save() {
    (wood, litres) = @draft.finished() else return
    @problem = state.change_pile(pile_id, "Added {words.volume(litres)}.", pile => {
      pile.add(Batch(wood, litres, pile.shelter))
    })

    if @problem is none { on.close() }
  }

  <FormDialog
    title="Add fresh wood"
    accept="Add the wood"
    problem={@problem}
    on.submit={save()}
    on.close={on.close()}
  >
    <p class="muted">"The pile won't be recommended until this wood is dry too."</p>
    <WoodFields draft={edit @draft}/>
  </FormDialog>
}

pub view CorrectBatchForm(pile_id: Int, position: Int, batch: Batch, on.close) {
  var draft = WoodDraft {
    species: batch.wood.species,
    length: batch.wood.length,
    stacked_on: date_of(batch.wood.stacked_on),
    amount: Amount.of(words.cubic_metres(batch.litres)),
  }

  var problem: Text? = none

  fn save() {
    (wood, typed) = @draft.finished() else return
    litres = words.unrounded(typed, batch.litres)
    @problem =
      state.change_pile(pile_id, "Corrected.", pile => pile.batches[position].correct(wood, litres))
    if @problem is none { on.close() }
  }

  <FormDialog
    title="Correct this batch"
    accept="Save"
    problem={@problem}
    on.submit={save()}
    on.close={on.close()}
  >
    <WoodFields draft={edit @draft}/>
  </FormDialog>
}
