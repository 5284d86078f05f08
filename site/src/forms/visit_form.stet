import time { Date }

import ../rules/book { unsaved }
import ../rules/days { date_of }
import ../rules/visit { VisitLength, Visit }
import ../state
import ./form { DateField, FormDialog, NameField, day_in }

const years_to_plan = 10

pub fn new_visit() -> Visit {
  Visit { id: unsaved, title: "", arrives: state.today, days: 2 }
}

// `on.saved` is sent the visit, with its id.
pub view VisitForm(visit: Visit, on.saved: Visit, on.close) {
  var title = visit.title
  var arrives: Date? = date_of(visit.arrives)
  var days: VisitLength? = visit.days
  var problem: Text? = none

  fn save() {
    var edited = Visit {
      ..visit,
      title: @title.trim(),
      arrives: day_in(@arrives) else return,
      days: @days else return,
    }

    @problem = state.change("Saved {edited.title}.", book => {
      edited.id = book.save_visit(edited, state.today)
    })

    if @problem is none { on.saved(edited) }
  }

  <FormDialog
    title={if visit.id == unsaved { "New visit" } else { "Edit the visit" }}
    accept="Save"
    problem={@problem}
    on.submit={save()}
    on.close={on.close()}
  >
    <NameField label="Occasion" name={edit @title}/>
    <div class="pair">
      <DateField label="First day" date={edit @arrives} latest={state.today + years_to_plan * 365}/>
      <label>"Days" <input required inputmode="numeric" value={edit @days}/></label>
    </div>
  </FormDialog>
}
