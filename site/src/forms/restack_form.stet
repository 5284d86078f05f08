// Splitting, restacking and sawing are one form, which begins differently for each.
import time { Date }

import ../pictures/portrait { DryBadge, PilePortrait }
import ../rules/days { date_of }
import ../rules/job { Job }
import ../rules/order { Order, Work }
import ../rules/pile { Pile }
import ../rules/refusal { Refusal }
import ../rules/stock { last_dry_date }
import ../rules/wood { Centimetres, Shelter }
import ../rules/yard { Destination, Yard }
import ../state
import ../words { CubicMetres }
import ./form { DateField, FormDialog, NameField, ShelterField, day_in }

type Portion = CubicMetres where 0 <= it <= 1000, "Give from 0 to 1000 m³, such as 0.5."

// What the form was opened to do.
pub table Mode | verb: Str | accept: Str     | done: Str {
  split        | "Split"   | "Move the wood" | "Moved"
  restack      | "Restack" | "Move the wood" | "Moved"
  saw          | "Saw"     | "Saw the wood"  | "Sawed"
}

// What the form holds when it opens. There are litres for each batch.
pub data Draft { mode: Mode, litres: List<Int>, length: Int? = none, name: Text, shelter: Shelter }

pub fn draft_for(mode: Mode, pile: Pile, yard: Yard) -> Draft {
  if mode == :restack {
    all = pile.batches.map(batch => Int(batch.litres))
    return Draft { mode, litres: all, name: pile.name, shelter: :shed }
  }

  halves = pile.batches.map(batch => batch.litres / 2)
  Draft { mode, litres: halves, name: yard.name_for_split(pile.name), shelter: pile.shelter }
}

pub fn draft_of_job(job: Job, pile: Pile, yard: Yard) -> Draft {
  split = Draft { ..draft_for(:split, pile, yard), litres: job.amounts(pile), shelter: :shed }
  match job.work {
    :move => split
    :saw(length) => Draft { ..split, mode: :saw, length: Int(length) }
  }
}

// A field that's left blank moves nothing, and one that has just the draft's litres moves those.
// So a job's 700 litres aren't taken for all of a batch of 703, though both show as 0.70 m³.
fn amounts_typed(portions: [Portion?], pile: Pile, draft: Draft) -> List<Int> {
  List.filled_by(min(portions.size, pile.batches.size), i => {
    typed = (portions[i]?.units else 0) * 10
    if draft.litres.get(i) == typed {
      typed
    } else {
      words.unrounded(typed, pile.batches[i].litres)
    }
  })
}

// If the pile is emptied, `on.empty` is given the id of the pile that its wood went to.
pub view RestackForm(pile_id: Int, pile: Pile, draft: Draft, on.empty: Int, on.close) {
  var portions = draft.litres.map(litres => Portion.of(words.cubic_metres(litres)))
  var length = draft.length
  var onto: Int? = none
  var name = draft.name
  var shelter = draft.shelter
  var date: Date? = date_of(state.today)
  var problem: Text? = none

  live destination: Destination = if @onto is some(id) {
    :onto(id)
  } else {
    :new_pile(@name.trim(), @shelter)
  }

  // It's none while a field that's needed is blank.
  fn filled_in() -> Order? {
    day = try day_in(@date)
    work: Work = match draft.mode {
      :split | :restack => :move
      :saw => :saw(Centimetres.of(try @length) else fail Refusal.no_such_length)
    }

    amounts = amounts_typed(@portions, pile, draft)
    Order { work, from: pile_id, amounts, to: @destination, day }
  }

  fn save() {
    typed = filled_in() catch why {
      @problem = words.refusal(why)
      return
    }

    order = typed else return
    done = "{draft.mode.done} {words.volume(order.amounts.sum())}."
    var target = 0
    @problem = state.change(done, book => target = order.carry_out(edit book.yard, state.today))

    if @problem is not none { return }
    if not state.book.yard.piles.has(pile_id) { on.empty(target) }
    on.close()
  }

  <FormDialog
    title="{draft.mode.verb} {pile.name}"
    accept={draft.mode.accept}
    problem={@problem}
    on.submit={save()}
    on.close={on.close()}
  >
    for i, batch in pile.batches key i {
      if i >= @portions.size { continue }
      <label>
        "Take from the {words.batch_name(batch)}"
        <span class="input">
          <input inputmode="decimal" value={edit @portions[i]}/>
          <span class="muted">"of {words.volume(batch.litres)}"</span>
        </span>
      </label>
    }
    if draft.mode == :saw {
      <label>
        "New length of the longest piece, cm"
        <input required inputmode="numeric" value={edit @length}/>
      </label>
    }
    <div class="pair">
      <label>
        "To"
        <select value={edit @onto}>
          <option value="">"A new pile"</option>
          if draft.mode == :saw { <option value="{pile_id}">"This pile"</option> }
          for id, other in state.book.yard.piles if id != pile_id {
            <option value="{id}">{other.name}</option>
          }
        </select>
      </label>
      if draft.mode == :saw {
        // A sawing's own refusal explains a date in the future.
        <DateField label="Sawn on" date={edit @date} latest={none}/>
      } else {
        <DateField label="Moved on" date={edit @date} latest={state.today}/>
      }
    </div>
    if @onto is none {
      <div class="pair">
        <NameField label="Name" name={edit @name}/>
        <ShelterField shelter={edit @shelter}/>
      </div>
    }
    <Preview piles={piles_after(filled_in() catch _ { none })}/>
  </FormDialog>
}

// What would be left, and the pile that the wood would go to. It's empty for work that's refused.
fn piles_after(filled_in: Order?) -> List<Pile> {
  order = filled_in else return []
  var yard = copy state.book.yard
  target = order.carry_out(edit yard, state.today) catch _ { return [] }
  ids: List<Int> = if target == order.from { [target] } else { [order.from, target] }
  ids.filter_map(id => yard.piles.get(id).map(pile => copy pile))
}

view Preview(piles: List<Pile>) {
  <div class="pair preview" role="group" aria-label="Afterward">
    for i, pile in piles key i {
      <figure>
        <PilePortrait pile={pile}/>
        <figcaption>
          <span>"{pile.name}: {words.volume(pile.litres())}"</span>
          <DryBadge dry_from={last_dry_date(pile, state.book.rates)}/>
        </figcaption>
      </figure>
    }
  </div>
}
