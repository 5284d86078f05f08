import icons { Icon }

import ../forms/stove_form { StoveForm, new_stove }
import ../layout { Layout }
import ../rules/days { Season }
import ../rules/stove { Stove, basket_litres }
import ../rules/visit { Typical, typical_use }
import ../state
import ../words

view Stoves() at "/stoves" in Layout {
  var editing: Stove? = none

  <title>"Stoves · Firewood Book"</title>
  <header>
    <hgroup>
      <h1>"Stoves"</h1>
      <p>"What each one takes, and what your visits say that it burns"</p>
    </hgroup>
    <button class="primary" on.click={@editing = new_stove}>
      <Icon name={icons.plus}/>"Add a stove"
    </button>
  </header>
  if state.book.stoves.is_empty() {
    <p class="empty">"There are no stoves yet. Begin with the sauna's."</p>
  }
  <div class="stoves">
    for stove in state.book.stoves { <StoveCard stove={stove} on.choose={@editing = stove}/> }
  </div>
  <p class="muted">
    "A basket is {basket_litres} litres of stacked wood, so {1000 / basket_litres} make a cubic "
    "metre. Winter is October to April."
  </p>
  if @editing is some(stove) {
    <StoveForm key={stove.id} stove={stove} on.close={@editing = none}/>
  }
}

fn source(typical: Typical) -> Text {
  if typical.days_seen == 0 { return "Your guess" }
  seen = typical.days_seen.with_noun("day", "days")
  if typical.days_guessed > 0 {
    "Partly your guess, with {seen} recorded"
  } else {
    "Learned from {seen}"
  }
}

view StoveCard(stove: Stove, on.choose) {
  fn remove() {
    state.change(
      "Removed {stove.name} and its records. Undo brings them back.",
      book => book.stoves.retain(it => it.id != stove.id),
    )
  }

  <article class="card stack">
    <div class="title">
      <span class="emblem">
        <Icon name={if stove.room == :sauna { icons.heater } else { icons.cooking_pot }}/>
      </span>
      <div>
        <h2>{stove.name}</h2>
        <p class="muted">"Heats the {stove.room.name}, with logs up to {stove.longest_log} cm"</p>
        if stove.use_first is some(id) and state.book.yard.piles.get(id) is some(pile) {
          <p class="choice">"Use up first: {pile.name}"</p>
        }
      </div>
    </div>
    <dl class="pair">
      for season in Season.all {
        typical = typical_use(stove, season, state.book.visits)
        <div>
          <dt>"A {season.name} day"</dt>
          <dd class="figure">{words.baskets(typical.litres_a_day)}</dd>
          <dd class="muted">{source(typical)}</dd>
        </div>
      }
    </dl>
    <div class="row">
      <button aria-label="Edit {stove.name}" on.click={on.choose()}>"Edit"</button>
      <button class="ghost" aria-label="Remove {stove.name}" on.click={remove()}>"Remove"</button>
    </div>
  </article>
}
