// What all the forms share.
import time { Date }
import widgets/dialog
import widgets/toasts

import ../rules/days { Day, date_of }
import ../rules/stove { Burned, basket_litres }
import ../rules/wood { Shelter }
import ../state
import ../words { Baskets }

pub type BasketCount = Baskets where 0 <= it <= 1000, "Give from 0 to 1000 baskets, such as 2.5."

pub fn litres_of_baskets(count: BasketCount) -> Burned { count.units * basket_litres / 10 }

// A stray click outside doesn't close it, since that would lose what has been typed.
pub view FormDialog(
  title: Str,
  accept: Str,
  problem: Text?,
  on.submit,
  on.close,
  children: view(),
) {
  var changes_seen = state.changes_elsewhere

  // The form may be about a batch or a visit that the other tab has just changed.
  task close_when_out_of_date {
    run while state.changes_elsewhere != @changes_seen

    toasts.show("The book was changed in another tab, so the form was closed.", kind: :warning)
    on.close()
  }

  <dialog.AlertDialog aria-label={title} on.close={on.close()}>
    <form on.submit={on.submit()}>
      <h2>{title}</h2>
      children()
      if problem is some(text) { <p class="alert danger" role="alert">{text}</p> }
      <footer>
        <button type="button" on.click={on.close()}>"Cancel"</button>
        <button class="primary">{accept}</button>
      </footer>
    </form>
  </dialog.AlertDialog>
}

// The earliest date stops a year that's typed as "26" from being taken for the year 26.
pub view DateField(label: Str, edit date: Date?, latest: Int?) {
  <label>
    {label}
    <input
      type="date"
      required
      min="1980-01-01"
      max={latest.map(day => "{date_of(day)}")}
      value={edit @date}
    />
  </label>
}

pub fn day_in(date: Date?) -> Day? { Day.of((try date).day_number()) }

pub view NameField(label: Str, edit name: Text) {
  <label>
    {label}
    <input required pattern=`.*\S.*` maxlength="40" autocomplete="off" value={edit @name}/>
  </label>
}

pub view ShelterField(edit shelter: Shelter) {
  <label>
    "Shelter"
    <select value={edit @shelter}>
      for choice in Shelter.all { <option value={choice.name}>{choice.label}</option> }
    </select>
  </label>
}
