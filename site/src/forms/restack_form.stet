// Splitting and restacking are one form, with different amounts to begin with.
import router
import time { Date }

import ../pictures/portrait { DryBadge, PilePortrait }
import ../rules/advice { stock_of }
import ../rules/days { date_of }
import ../rules/pile { Pile }
import ../rules/wood { Shelter }
import ../rules/yard { Destination }
import ../state
import ../words { CubicMetres }
import ./form { DateField, FormDialog, NameField, ShelterField, day_in }

type Portion = CubicMetres where 0 <= it <= 1000, "Give from 0 to 1000 m³, such as 0.5."

fn first_portions(pile: Pile, is_split: Bool) -> List<Portion?> {
  pile.batches.map(batch => {
    Portion.of(words.cubic_metres(if is_split { batch.litres / 2 } else { batch.litres }))
  })
}

// A field that's left blank moves nothing.
fn litres_in(portions: [Portion?], pile: Pile) -> List<Int> {
  List.filled_by(min(portions.size, pile.batches.size), i => {
    words.unrounded((portions[i]?.units else 0) * 10, pile.batches[i].litres)
  })
}

pub view RestackForm(pile_id: Int, pile: Pile, is_split: Bool, on.close) {
  var portions = first_portions(pile, is_split)
  var onto: Int? = none
  var name = if is_split { state.book.yard.name_for_split(pile.name) } else { pile.name }
  var shelter = if is_split { pile.shelter } else { Shelter.shed }
  var date: Date? = date_of(state.today)
  var problem: Text? = none

  live amounts = litres_in(@portions, pile)
  live destination: Destination = if @onto is some(id) {
    :onto(id)
  } else {
    :new_pile(@name.trim(), @shelter)
  }

  fn save() {
    day = day_in(@date) else return
    var target = 0
    @problem = state.change("Moved {words.volume(@amounts.sum())}.", book => {
      target = book.yard.restack(pile_id, @amounts, @destination, day)
    })

    if @problem is not none { return }
    if not state.book.yard.piles.has(pile_id) { router.replace("/piles/{target}") }
    on.close()
  }

  <FormDialog
    title="{if is_split { "Split" } else { "Restack" }} {pile.name}"
    accept="Move the wood"
    problem={@problem}
    on.submit={save()}
    on.close={on.close()}
  >
    for i, batch in pile.batches key i {
      if i >= @portions.size { continue }
      <label>
        "Take from the {words.batch_name(batch)}"
        <span class="input">
          <input inputmode="decimal" value={edit @portions[i]}/>
          <span class="muted">"of {words.volume(batch.litres)}"</span>
        </span>
      </label>
    }
    <div class="pair">
      <label>
        "To"
        <select value={edit @onto}>
          <option value="">"A new pile"</option>
          for id, other in state.book.yard.piles if id != pile_id {
            <option value="{id}">{other.name}</option>
          }
        </select>
      </label>
      <DateField label="Moved on" date={edit @date} latest={state.today}/>
    </div>
    if @onto is none {
      <div class="pair">
        <NameField label="Name" name={edit @name}/>
        <ShelterField shelter={edit @shelter}/>
      </div>
    }
    <Preview piles={piles_after(pile_id, @amounts, @destination, @date)}/>
  </FormDialog>
}

// What would be left, and the pile that the wood would go to. It's empty for a move that's refused.
fn piles_after(from: Int, amounts: [Int], to: Destination, date: Date?) -> List<Pile> {
  day = day_in(date) else return []
  var yard = copy state.book.yard
  target = yard.restack(from, amounts, to, day) catch _ { return [] }
  [from, target].filter_map(id => yard.piles.get(id).map(pile => copy pile))
}

view Preview(piles: List<Pile>) {
  <div class="pair preview" role="group" aria-label="Afterward">
    for i, pile in piles key i {
      <figure>
        <PilePortrait pile={pile}/>
        <figcaption>
          <span>"{pile.name}: {words.volume(pile.litres())}"</span>
          <DryBadge dry_from={stock_of(0, pile, state.book.rates).dry_from}/>
        </figcaption>
      </figure>
    }
  </div>
}
