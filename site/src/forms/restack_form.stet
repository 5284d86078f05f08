// Splitting, restacking and sawing are one form, which begins differently for each.
import time { Date }

import ../pictures/portrait { DryBadge, PilePortrait }
import ../rules/days { Day, date_of }
import ../rules/job { Job }
import ../rules/pile { Pile }
import ../rules/refusal { Refusal }
import ../rules/stock { stock_of }
import ../rules/wood { Centimetres, Shelter }
import ../rules/yard { Destination, Yard }
import ../state
import ../words { CubicMetres }
import ./form { DateField, FormDialog, NameField, ShelterField, day_in }

type Portion = CubicMetres where 0 <= it <= 1000, "Give from 0 to 1000 m³, such as 0.5."

pub table Work | verb: Str {
  split        | "Split"
  restack      | "Restack"
  saw          | "Saw"
}

// What the form holds when it opens. There are litres for each batch.
pub data Draft {
  work: Work,
  litres: List<Int>,
  length: Int? = none,
  name: Text,
  shelter: Shelter,
  is_exact: Bool = false,
}

pub fn draft_for(work: Work, pile: Pile, yard: Yard) -> Draft {
  if work == :restack {
    all = pile.batches.map(batch => Int(batch.litres))
    return Draft { work, litres: all, name: pile.name, shelter: :shed }
  }

  halves = pile.batches.map(batch => batch.litres / 2)
  Draft { work, litres: halves, name: yard.name_for_split(pile.name), shelter: pile.shelter }
}

pub fn draft_of_job(job: Job, pile: Pile, yard: Yard) -> Draft {
  Draft {
    work: if job.sawn_to is none { :split } else { :saw },
    litres: job.amounts(pile),
    length: job.sawn_to.map(length => Int(length)),
    name: yard.name_for_split(pile.name),
    shelter: :shed,
    is_exact: true,
  }
}

// What the fields ask for. `length` is none for wood that's only moved.
data Order { from: Int, amounts: List<Int>, length: Int?, to: Destination, day: Day }

// Returns the id of the pile that the wood goes to.
fn Order.carry_out(self, edit yard: Yard, today: Day) -> Int {
  typed = @length else return yard.restack(@from, @amounts, @to, @day)
  length = Centimetres.of(typed) else fail Refusal.no_such_length
  yard.saw(@from, @amounts, length, @to, @day, today)
}

// A field that's left blank moves nothing. A job's 700 litres aren't taken for all of a batch of
// 703, though both show as 0.70 m³, since the job's promise is for just that amount.
fn litres_in(portions: [Portion?], pile: Pile, draft: Draft) -> List<Int> {
  List.filled_by(min(portions.size, pile.batches.size), i => {
    typed = (portions[i]?.units else 0) * 10
    if draft.is_exact and draft.litres.get(i) == typed { return typed }
    words.unrounded(typed, pile.batches[i].litres)
  })
}

// If the pile is emptied, `on.empty` is given the id of the pile that its wood went to.
pub view RestackForm(pile_id: Int, pile: Pile, draft: Draft, on.empty: Int, on.close) {
  var portions = draft.litres.map(litres => Portion.of(words.cubic_metres(litres)))
  var length = draft.length
  var onto: Int? = none
  var name = draft.name
  var shelter = draft.shelter
  var date: Date? = date_of(state.today)
  var problem: Text? = none

  live is_sawing = draft.work == :saw
  live destination: Destination = if @onto is some(id) {
    :onto(id)
  } else {
    :new_pile(@name.trim(), @shelter)
  }

  fn filled_in() -> Order? {
    if @is_sawing and @length is none { return none }
    amounts = litres_in(@portions, pile, draft)
    Order { from: pile_id, amounts, length: @length, to: @destination, day: try day_in(@date) }
  }

  fn save() {
    order = filled_in() else return
    done = "{if @is_sawing { "Sawed" } else { "Moved" }} {words.volume(order.amounts.sum())}."
    var target = 0
    @problem = state.change(done, book => target = order.carry_out(edit book.yard, state.today))

    if @problem is not none { return }
    if not state.book.yard.piles.has(pile_id) { on.empty(target) }
    on.close()
  }

  <FormDialog
    title="{draft.work.verb} {pile.name}"
    accept={if @is_sawing { "Saw the wood" } else { "Move the wood" }}
    problem={@problem}
    on.submit={save()}
    on.close={on.close()}
  >
    for i, batch in pile.batches key i {
      if i >= @portions.size { continue }
      <label>
        "Take from the {words.batch_name(batch)}"
        <span class="input">
          <input inputmode="decimal" value={edit @portions[i]}/>
          <span class="muted">"of {words.volume(batch.litres)}"</span>
        </span>
      </label>
    }
    if @is_sawing {
      <label>
        "New length of the longest piece, cm"
        <input required inputmode="numeric" value={edit @length}/>
      </label>
    }
    <div class="pair">
      <label>
        "To"
        <select value={edit @onto}>
          <option value="">"A new pile"</option>
          if @is_sawing { <option value="{pile_id}">"This pile"</option> }
          for id, other in state.book.yard.piles if id != pile_id {
            <option value="{id}">{other.name}</option>
          }
        </select>
      </label>
      if @is_sawing {
        // A sawing's own refusal explains a date in the future.
        <DateField label="Sawn on" date={edit @date} latest={none}/>
      } else {
        <DateField label="Moved on" date={edit @date} latest={state.today}/>
      }
    </div>
    if @onto is none {
      <div class="pair">
        <NameField label="Name" name={edit @name}/>
        <ShelterField shelter={edit @shelter}/>
      </div>
    }
    <Preview piles={piles_after(filled_in())}/>
  </FormDialog>
}

// What would be left, and the pile that the wood would go to. It's empty for work that's refused.
fn piles_after(filled_in: Order?) -> List<Pile> {
  order = filled_in else return []
  var yard = copy state.book.yard
  target = order.carry_out(edit yard, state.today) catch _ { return [] }
  ids: List<Int> = if target == order.from { [target] } else { [order.from, target] }
  ids.filter_map(id => yard.piles.get(id).map(pile => copy pile))
}

view Preview(piles: List<Pile>) {
  <div class="pair preview" role="group" aria-label="Afterward">
    for i, pile in piles key i {
      <figure>
        <PilePortrait pile={pile}/>
        <figcaption>
          <span>"{pile.name}: {words.volume(pile.litres())}"</span>
          <DryBadge dry_from={stock_of(0, pile, state.book.rates).dry_from}/>
        </figcaption>
      </figure>
    }
  </div>
}
