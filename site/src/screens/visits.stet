import fields
import icons { Icon }
import extra/data_table
import widgets/menus

import ../forms/record_form { RecordForm }
import ../forms/visit_form { VisitForm, new_visit }
import ../layout { Layout }
import ../rules/book { Book, unsaved }
import ../rules/days { date_of }
import ../rules/stove { Room }
import ../rules/visit { Visit, typical_total }
import ../state
import ../words { Baskets }

view Visits() at "/visits" in Layout {
  var editing: Visit? = none
  var recording: Visit? = none
  live planned = state.book.visits.filter(it => it.burned is none).sorted_by(it => it.arrives)

  // Someone who enters a visit that's over has come to say what it burned.
  fn go_on_from(saved: Visit) {
    if @editing?.id == unsaved and saved.is_over(state.today) { @recording = saved }
    @editing = none
  }

  <title>"Visits · Firewood Book"</title>
  <header>
    <hgroup>
      <h1>"Visits"</h1>
      <p>"Plan the ones to come, and note what each one burned"</p>
    </hgroup>
    <button class="primary" on.click={@editing = new_visit()}>
      <Icon name={icons.plus}/>"Add a visit"
    </button>
  </header>
  <h2>"Planned"</h2>
  if @planned.is_empty() {
    <p class="empty">"No visits are planned."</p>
  } else {
    <ul class="card list planned">
      for visit in @planned {
        <li>
          <span class="leaf" aria-hidden="true">
            <small>{words.short_month(visit.arrives)}</small>
            "{date_of(visit.arrives).day}"
          </span>
          <div>
            <strong>{visit.title}</strong>
            <small>
              "{words.dates(visit)} · about {words.baskets(expected(visit, state.book))}"
            </small>
          </div>
          if visit.is_over(state.today) {
            <button aria-label="Record {visit.title}" on.click={@recording = visit}>
              "Record"
            </button>
          }
          <VisitMenu visit={visit} on.choose={@editing = visit}/>
        </li>
      }
    </ul>
  }
  <h2>"Recorded"</h2>
  <RecordedVisits on.choose={@editing = value}/>
  if @editing is some(visit) {
    <VisitForm
      key={visit.id}
      visit={visit}
      on.saved={go_on_from(value)}
      on.close={@editing = none}
    />
  }
  if @recording is some(visit) {
    <RecordForm key={visit.id} visit={visit} on.close={@recording = none}/>
  }
}

fn expected(visit: Visit, book: Book) -> Int {
  book.stoves.sum(stove => typical_total(stove, visit, book.visits))
}

view VisitMenu(visit: Visit, on.choose) {
  fn remove() {
    done = if visit.burned is none { "Removed." } else { "Removed. Its wood isn't put back." }
    state.change(done, book => book.visits.retain(it => it.id != visit.id))
  }

  <menus.Menu aria-label="More for {visit.title}, {words.date(visit.arrives)}" class="ghost icon">
    view label() { <Icon name={icons.ellipsis}/> }
    <menus.MenuItem on.click={on.choose()}>"Edit"</menus.MenuItem>
    <menus.MenuItem on.click={remove()}>"Remove"</menus.MenuItem>
  </menus.Menu>
}

data Row { id: Int, title: Text, arrives: Int, days: Int, sauna: Baskets, cottage: Baskets }
Row is fields.Fields

fn row_for(visit: Visit, book: Book) -> Row {
  Row {
    id: visit.id,
    title: visit.title,
    arrives: visit.arrives,
    days: visit.days,
    sauna: baskets_burned(visit, :sauna, book),
    cottage: baskets_burned(visit, :cottage, book),
  }
}

fn baskets_burned(visit: Visit, room: Room, book: Book) -> Baskets {
  stoves = book.stoves.filter(stove => stove.room == room)
  words.in_baskets(stoves.sum(stove => Int(visit.burned?.get(stove.id) else 0)))
}

view RecordedVisits(on.choose: Visit) {
  live recorded = state.book.visits.filter(visit => visit.burned is not none)
  live rows = @recorded.map(visit => row_for(visit, state.book))
  live columns = [
    data_table.column("title", "Occasion"),
    data_table.column("arrives", "First day"),
    data_table.column("days", "Days"),
    data_table.column("sauna", "Sauna, baskets"),
    data_table.column("cottage", "Cottage, baskets"),
    data_table.actions_column("Actions"),
  ]
  live table = data_table.table(@rows, row => "{row.id}", @columns, default_sort: "-arrives")

  <data_table.Table
    table={@table}
    label="Recorded visits"
    empty="None yet. Add a past visit, and the book learns how much you burn."
  >
    view cell(row, field) {
      match field {
        "arrives" => "{words.date(row.arrives)}"
        "actions" => if @recorded.first_where(it => it.id == row.id) is some(visit) {
          <VisitMenu visit={visit} on.choose={on.choose(visit)}/>
        }
        else => "{@table.cell_text(row, field)}"
      }
    }
  </data_table.Table>
  if @table.page_count > 1 { <data_table.Footer table={@table}/> }
}
