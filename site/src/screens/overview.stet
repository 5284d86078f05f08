import ../layout { Layout }
import ../rules/days { date_of, next_winter }
import ../rules/drying { is_dry_by }
import ../rules/outlook { Outlook, Verdict }
import ../state
import ../words
import ./answers { BurnNext, NextJob, NextWinter, SpringCut }
import ./look_ahead { LookAhead }
import ./months { Months }

data Heading { headline: Text, detail: Text }

fn heading_for(outlook: Outlook) -> Heading {
  // From October to December, "next winter" would be taken for the one that has just begun.
  (winter, question) = if date_of(outlook.today).month >= 10 {
    named = "winter {words.winter(next_winter(outlook.today))}"
    (named, "Will the sauna have enough for {named}?")
  } else {
    ("next winter", "Will the sauna have enough next winter?")
  }

  match outlook.headline {
    :warning(lacking, first_day) => Heading {
      headline: "The sauna runs {words.volume(lacking)} short before {winter}",
      detail: warning_detail(first_day, outlook.verdict, winter),
    }
    :verdict(:no_sauna) => Heading {
      headline: question,
      detail: "Add the sauna's stove, your piles and a visit to find out.",
    }
    :verdict(:no_visits) => Heading {
      headline: question,
      detail: "Add a winter visit, planned or past, to find out.",
    }
    :verdict(:no_use) => Heading {
      headline: question,
      detail: "Its typical use on a winter day is no wood at all. Record a winter visit that heated it.",
    }
    :verdict(:enough(needed)) => Heading {
      headline: "The sauna has enough for {winter}",
      detail: "All {words.volume(needed)} that it needs is stacked, and will be dry in time.",
    }
    :verdict(:short(lacking, first_day)) => Heading {
      headline: "The sauna is {words.volume(lacking)} short for {winter}",
      detail: prospect_of_new_wood(outlook, first_day),
    }
  }
}

fn warning_detail(first_short: Int, verdict: Verdict, winter: Str) -> Text {
  first = "The first shortage is in {words.month_and_year(first_short)}."
  match verdict {
    :no_sauna | :no_visits | :no_use => first
    :enough(_) => "{first} There's enough for {winter}."
    :short(lacking, _) => "{first} It's also {words.volume(lacking)} short for {winter}."
  }
}

fn prospect_of_new_wood(outlook: Outlook, first_short: Int) -> Text {
  is_in_time =
    outlook.cuts.all(cut => cut.stove.room != :sauna or is_dry_by(cut.dry_from, first_short))
  if is_in_time {
    "Wood that's in the shed by {words.date(outlook.stack_on)} will be dry in time."
  } else {
    "Wood from the next cutting won't be dry by {words.month_and_year(first_short)}."
  }
}

view Overview() at "/" in Layout {
  live heading = heading_for(state.outlook)
  live to_record = state.book.visits.filter(it => it.burned is none and it.is_over(state.today))

  <title>"Cottage Firewood Book"</title>
  <header>
    <hgroup><h1>{@heading.headline}</h1><p>{@heading.detail}</p></hgroup>
  </header>
  if @to_record.first() is some(visit) {
    <p class="alert reminder">
      <span>"How much did {visit.title} burn? "<a href="/visits">"Record the visit"</a></span>
    </p>
  }
  <LookAhead/>
  <div class="answers">
    <BurnNext/>
    <NextWinter/>
    <SpringCut/>
    <NextJob/>
  </div>
  if not state.stocks.is_empty() { <Months/> }
}
