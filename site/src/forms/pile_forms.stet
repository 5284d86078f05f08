import time { Date }

import ../rules/days { date_of }
import ../rules/wood { Batch }
import ../state
import ../words
import ./form { DateField, FormDialog, NameField, day_in }

type Percent = Decimal(1) where 1.0 <= it <= 80.0, "Give from 1 to 80, such as 18.5."

pub view ReadingForm(pile_id: Int, position: Int, batch: Batch, on.close) {
  var date: Date? = date_of(state.today)
  var percent: Percent? = none
  var problem: Text? = none

  fn save() {
    day = day_in(@date) else return
    reading = (@percent else return).units
    @problem = state.change_pile(pile_id, "Noted {words.reading(reading)}.", pile => {
      pile.batches[position].measure(day, reading)
    })

    if @problem is none { on.close() }
  }

  <FormDialog
    title="Moisture reading"
    accept="Save"
    problem={@problem}
    on.submit={save()}
    on.close={on.close()}
  >
    <p class="muted">
      "Split a log of the {words.batch_name(batch)}, and press the meter into the fresh face."
    </p>
    <div class="pair">
      <label>"Moisture, %" <input required inputmode="decimal" value={edit @percent}/></label>
      <DateField label="Measured on" date={edit @date} latest={state.today}/>
    </div>
    if day_in(@date) is some(day) and batch.readings.get(day) is some(earlier) {
      <p class="alert warning">"This replaces that day's reading of {words.reading(earlier)}."</p>
    }
  </FormDialog>
}

pub view RenameForm(pile_id: Int, present_name: Str, on.close) {
  var name: Text = present_name
  var problem: Text? = none

  fn save() {
    title = @name.trim()
    @problem = state.change_pile(pile_id, "Renamed.", pile => pile.name = title)
    if @problem is none { on.close() }
  }

  <FormDialog
    title="Rename the pile"
    accept="Save"
    problem={@problem}
    on.submit={save()}
    on.close={on.close()}
  >
    <NameField label="Name" name={edit @name}/>
  </FormDialog>
}
