// Asks what each stove burned on a visit, and from which piles.
import ../rules/advice { likely_pile }
import ../rules/book { Book, Burn }
import ../rules/days { Day }
import ../rules/source { Source, burn_from, first_source }
import ../rules/stove { Stove, basket_litres }
import ../rules/visit { Visit, typical_total }
import ../state
import ../words
import ./form { BasketCount, FormDialog, litres_of_baskets }

// The wood for an older visit had most likely gone before the piles were measured.
const days_counted_as_recent = 30

// A stove has more than one line if a pile ran out partway.
data Line { stove: Int, source: Source, baskets: BasketCount? = none, is_extra: Bool = false }

fn first_lines(book: Book, visit: Visit, today: Day) -> List<Line> {
  is_recent = today - visit.span().end < days_counted_as_recent
  book.stoves.map(stove => {
    pile = likely_pile(book.yard, book.rates, stove, book.stoves, visit)
    Line { stove: stove.id, source: first_source(if is_recent { pile } else { none }, book.yard) }
  })
}

// It goes stove by stove, as the form does, so a refusal names the first one that's at fault.
fn burns_of(lines: [Line], stoves: [Stove]) -> List<Burn> {
  stoves.flat_map(stove => {
    own = lines.filter(line => line.stove == stove.id)
    own.map(line => burn_from(line.source, stove, litres_of_baskets(line.baskets else 0)))
  })
}

pub view RecordForm(visit: Visit, on.close) {
  var lines = first_lines(state.book, visit, state.today)
  var problem: Text? = none

  fn add_line(stove: Stove) {
    @lines.push(Line {
      stove: stove.id,
      source: first_source(none, state.book.yard),
      is_extra: true,
    })
  }

  fn save() {
    @problem = state.change("Recorded {visit.title}.", book => {
      book.record_visit(visit.id, burns_of(@lines, book.stoves), state.today)
    })

    if @problem is none { on.close() }
  }

  <FormDialog
    title="What did {visit.title} burn?"
    accept="Record"
    problem={@problem}
    on.submit={save()}
    on.close={on.close()}
  >
    <p class="muted">"{words.dates(visit)}. A basket is {basket_litres} litres."</p>
    for stove in state.book.stoves {
      typical = typical_total(stove, visit, state.book.visits)
      <fieldset>
        <legend>
          {stove.name} <small class="muted">" · usually {words.baskets(typical)}"</small>
        </legend>
        for i, line in @lines key i {
          if line.stove == stove.id { <LineFields line={edit @lines[i]} stove={stove}/> }
        }
        <button type="button" class="link" on.click={add_line(stove)}>
          "Also from another pile"
        </button>
      </fieldset>
    }
  </FormDialog>
}

fn option_for(source: Source) -> Text {
  match source {
    :unsaid => ""
    :outside => "outside"
    :pile(id) => "{id}"
  }
}

fn source_in(option: Str) -> Source {
  if option.to_int() is some(id) { return :pile(id) }
  if option == "outside" { :outside } else { :unsaid }
}

view LineFields(edit line: Line, stove: Stove) {
  live which = if @line.is_extra { "{stove.name}, also" } else { stove.name }

  <div class="line">
    <label>
      "Baskets"
      <input
        required={not @line.is_extra}
        inputmode="decimal"
        aria-label="Baskets in {@which}"
        value={edit @line.baskets}
      />
    </label>
    <label>
      "From"
      <select
        aria-label="From which pile for {@which}"
        value={option_for(@line.source)}
        on.change={@line.source = source_in(value)}
      >
        if not state.book.yard.piles.is_empty() { <option value="">"Choose a pile"</option> }
        <option value="outside">"Wood that isn't in the book"</option>
        for id, pile in state.book.yard.piles {
          <option value="{id}">"{pile.name} ({words.baskets(pile.litres())})"</option>
        }
      </select>
    </label>
  </div>
}
