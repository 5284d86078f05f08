import ../layout { Layout }
import ../rules/outlook { Outlook }
import ../state
import ../words
import ./answers { BurnNext, NextWinter, SpringCut }
import ./look_ahead { LookAhead }
import ./months { Months }

data Heading { headline: Text, detail: Text }

const question = "Will the sauna have enough next winter?"

fn heading_for(outlook: Outlook) -> Heading {
  match outlook.verdict {
    :no_sauna => Heading {
      headline: question,
      detail: "Add the sauna's stove, your piles and a visit to find out.",
    }
    :no_visits => Heading {
      headline: question,
      detail: "Add a winter visit, planned or past, to find out.",
    }
    :no_use => Heading {
      headline: question,
      detail: "Its typical use on a winter day is no wood at all. Record a winter visit that heated it.",
    }
    :enough(needed) => Heading {
      headline: "The sauna has enough for next winter",
      detail: "All {words.volume(needed)} that it needs is stacked, and will be dry in time.",
    }
    :short(lacking, first_day) => Heading {
      headline: "The sauna is {words.volume(lacking)} short for next winter",
      detail: prospect_of_new_wood(outlook, first_day),
    }
  }
}

fn prospect_of_new_wood(outlook: Outlook, first_short: Int) -> Text {
  is_in_time = outlook.cuts.all(cut => {
    cut.stove.room != :sauna or (cut.dry_from is some(dry) and dry <= first_short)
  })

  if is_in_time {
    "Wood that's in the shed by {words.date(outlook.stack_on)} will be dry in time."
  } else {
    "Wood from the next cutting won't be dry by {words.month_and_year(first_short)}."
  }
}

view Overview() at "/" in Layout {
  live heading = heading_for(state.outlook)
  live to_record = state.book.visits.filter(it => it.burned is none and it.is_over(state.today))

  <title>"Cottage Firewood Book"</title>
  <header>
    <hgroup><h1>{@heading.headline}</h1><p>{@heading.detail}</p></hgroup>
  </header>
  if @to_record.first() is some(visit) {
    <p class="alert reminder">
      <span>"How much did {visit.title} burn? "<a href="/visits">"Record the visit"</a></span>
    </p>
  }
  <LookAhead/>
  <div class="answers">
    <BurnNext/>
    <NextWinter/>
    <SpringCut/>
  </div>
  if not state.stocks.is_empty() { <Months/> }
}
