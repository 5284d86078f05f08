import ../layout { Layout }
import ../rules/book { Book }
import ../rules/days { next_winter }
import ../rules/outlook { Outlook }
import ../state
import ../words
import ./answers { BurnNext, NextWinter, SpringCut }
import ./look_ahead { LookAhead }
import ./months { Months }

data Verdict { headline: Text, detail: Text }

fn verdict_on(book: Book, outlook: Outlook) -> Verdict {
  question = "Will the sauna have enough next winter?"
  if not book.stoves.any(stove => stove.room == :sauna) {
    return Verdict {
      headline: question,
      detail: "Add the sauna's stove, your piles and a visit to find out.",
    }
  }

  if outlook.days_in(next_winter(outlook.today)) == 0 {
    return Verdict {
      headline: question,
      detail: "Add a winter visit, planned or past, to find out.",
    }
  }

  balance = outlook.next_winter(:sauna)
  first_short = balance.first_short_day else return Verdict {
    headline: "The sauna has enough for next winter",
    detail: "All {words.volume(balance.needed)} that it needs is stacked, and will be dry in time.",
  }

  is_in_time = outlook.cuts.all(cut => {
    cut.stove.room != :sauna or (cut.dry_from is some(dry) and dry <= first_short)
  })

  Verdict {
    headline: "The sauna is {words.volume(balance.short)} short for next winter",
    detail: if is_in_time {
      "Wood that's in the shed by {words.date(outlook.stack_on)} will be dry in time."
    } else {
      "Wood from the next cutting won't be dry by {words.month_and_year(first_short)}."
    },
  }
}

view Overview() at "/" in Layout {
  live verdict = verdict_on(state.book, state.outlook)
  live to_record = state.book.visits.filter(it => it.burned is none and it.is_over(state.today))

  <title>"Cottage Firewood Book"</title>
  <header>
    <hgroup><h1>{@verdict.headline}</h1><p>{@verdict.detail}</p></hgroup>
  </header>
  if @to_record.first() is some(visit) {
    <p class="alert reminder">
      <span>"How much did {visit.title} burn? "<a href="/visits">"Record the visit"</a></span>
    </p>
  }
  <LookAhead/>
  <div class="answers">
    <BurnNext/>
    <NextWinter/>
    <SpringCut/>
  </div>
  if not state.stocks.is_empty() { <Months/> }
}
