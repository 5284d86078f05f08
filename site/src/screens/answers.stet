// The things that the book is opened for: what to burn, whether it will last, what to cut, and
// what to do in the yard.
import icons { Icon }

import ../forms/restack_form { Draft, RestackForm, draft_of_job }
import ../rules/advice { recommend }
import ../rules/days { date_of, next_winter }
import ../rules/job { Job, Suggestion, next_job }
import ../rules/outlook { Balance, Cut, rounded_up }
import ../rules/pile { Pile }
import ../rules/stock { Stock }
import ../rules/stove { Room, Stove }
import ../state
import ../words

view Answer(title: Str, icon: icons.Drawing, children: view(), ...article) {
  <article class="card answer" ...>
    <h2><span class="emblem"><Icon name={icon}/></span>{title}</h2>
    children()
  </article>
}

fn why_nothing(stove: Stove, stocks: [Stock]) -> Text {
  fitting = stocks.filter(stock => stock.fits(stove))
  if stocks.is_empty() { return "There's no wood in the book." }
  if fitting.is_empty() { return "Every pile has logs over {stove.longest_log} cm." }
  soonest =
    fitting.filter_map(stock => stock.dry_from).min() else return "No pile that fits is drying."
  "The first pile that fits is dry on {words.date(soonest)}."
}

pub view BurnNext() {
  <Answer title="Burn next" icon={icons.flame} id="burn-next">
    if state.book.stoves.is_empty() { <p><a href="/stoves">"Add a stove"</a>" to get advice."</p> }
    for stove in state.book.stoves { <StoveAdvice stove={stove}/> }
    <p class="muted basis">"Dry piles only, oldest first. Short logs are kept for small stoves."</p>
  </Answer>
}

view StoveAdvice(stove: Stove) {
  live advised = recommend(state.book.yard, state.book.rates, stove, state.book.stoves, state.today)

  <div class="entry">
    <small class="muted">{stove.name}</small>
    if state.stocks.first_where(it => it.id == @advised) is some(stock)
        and state.book.yard.piles.get(stock.id) is some(pile) {
      <a class="figure" href="/piles/{stock.id}">{pile.name}</a>
      <p>"{words.contents(pile, stock)}, {words.volume(stock.litres)} left"</p>
      if stove.use_first == stock.id { <p class="muted">"You chose to use this up first."</p> }
    } else {
      <span class="figure">"Nothing yet"</span>
      <p>{why_nothing(stove, state.stocks)}</p>
    }
  </div>
}

pub view NextWinter() {
  live winter = next_winter(state.today)
  live days = state.outlook.days_in(@winter)

  <Answer title="Winter {words.winter(@winter)}" icon={icons.snowflake} id="next-winter">
    if @days == 0 {
      <p>"No days are expected yet. "<a href="/visits">"Add a visit"</a>", planned or past."</p>
    } else {
      for room in Room.all if state.book.stoves.any(stove => stove.room == room) {
        <Coverage name={room.label} balance={state.outlook.next_winter(room)}/>
      }
      <p class="muted basis">
        "For {@days.with_noun("day", "days")} from October to April, with the piles you have now."
      </p>
    }
  </Answer>
}

view Coverage(name: Str, balance: Balance) {
  live covered = balance.needed - balance.short

  <div class="entry" class.is-short={balance.short > 0}>
    <small class="muted">{name}</small>
    <span class="figure">
      if balance.needed == 0 {
        "No use expected"
      } else if balance.short == 0 {
        "Enough"
      } else {
        "{words.volume(balance.short)} short"
      }
    </span>
    if balance.needed > 0 {
      <span class="gauge"><span style.width="{@covered * 100 / balance.needed}%"></span></span>
    }
    <p>
      "Needs {words.volume(balance.needed)}"
      if balance.first_short_day is some(day) { ", and runs short in {words.month_and_year(day)}" }
    </p>
  </div>
}

view CutLine(cut: Cut) {
  <li>
    "{words.volume(rounded_up(cut.to_cut))} at {cut.stove.longest_log} cm "
    <small class="muted">
      "for {cut.stove.name}"
      if cut.dry_from is some(day) { ", dry by {words.date(day)}" }
    </small>
  </li>
}

pub view SpringCut() {
  live outlook = state.outlook
  live year = date_of(@outlook.stack_on).year
  live title = if @year == date_of(state.today).year {
    "Cut this spring"
  } else {
    "Cut in spring {@year}"
  }

  live total = @outlook.cuts.sum(cut => rounded_up(cut.to_cut))
  live last_month = words.month_and_year(@outlook.end - 1)
  live may_need_more = state.book.stoves.any(stove => stove.use_first is not none)
    and @outlook.cuts.any(cut => cut.to_buy + cut.to_cut > 0)

  <Answer title={@title} icon={icons.axe} id="spring-cut">
    if state.book.stoves.is_empty() or @outlook.forecast.stays.is_empty() {
      <p>"This needs a stove and a visit to go on."</p>
    } else if @outlook.forecast.draws.is_empty() {
      <p>"No stove is expected to burn any wood."</p>
    } else {
      <div class="entry">
        <small class="muted">"To last through {@last_month}"</small>
        <span class="figure large">
          if @total == 0 { "Nothing" } else { {words.volume(@total)} }
        </span>
      </div>
      <ul>
        for cut in @outlook.cuts if cut.to_cut > 0 key cut.stove.id { <CutLine cut={cut}/> }
      </ul>
      for cut in @outlook.cuts if cut.to_buy > 0 key cut.stove.id {
        <p class="alert warning">
          "{cut.stove.name} runs short in {words.month_and_year(cut.first_short_day else state.today)}, "
          "before new wood can dry. Buy {words.volume(rounded_up(cut.to_buy))} of dry wood."
        </p>
      }
      if @may_need_more {
        <p>
          "With a pile chosen to use up first, you may need more. "
          "Look again once the new wood is in the book."
        </p>
      }
      if @total > 0 {
        <p class="muted basis">
          "For birch that's in the woodshed by {words.date(@outlook.stack_on)}."
        </p>
      }
    }
  </Answer>
}

// The form keeps the job that it was opened for, even if the suggestion changes at midnight.
data OpenJob { pile_id: Int, pile: Pile, draft: Draft }

fn amount_or_nothing(litres: Int) -> Text {
  if litres == 0 { "nothing" } else { words.volume(litres) }
}

fn promise(suggestion: Suggestion) -> Text {
  if suggestion.to_buy == 0 and suggestion.to_cut == 0 {
    return "That leaves nothing to buy or cut."
  }

  "That leaves {amount_or_nothing(suggestion.to_buy)} to buy and {amount_or_nothing(suggestion.to_cut)} to cut."
}

pub view NextJob() {
  var form: OpenJob? = none
  live suggestion = next_job(state.book, state.outlook)

  fn open_form(job: Job, pile: Pile) {
    @form = OpenJob { pile_id: job.pile, pile, draft: draft_of_job(job, pile, state.book.yard) }
  }

  if @suggestion is some(suggestion)
      and state.book.yard.piles.get(suggestion.job.pile) is some(pile)
      and pile.batches.get(suggestion.job.batch) is some(batch) {
    job = suggestion.job
    <Answer title="Next job" icon={icons.list_checks} id="next-job">
      <div class="entry">
        <small class="muted">"Today"</small>
        <span class="figure">
          match job.work {
            :move => "Move {words.volume(job.litres)}"
            :saw(length) => "Saw {words.volume(job.litres)} to {length} cm"
          }
        </span>
        <p>
          "Take it from the {words.batch_name(batch)} in "
          <a href="/piles/{job.pile}">{pile.name}</a>
          ", and stack it as a new pile in the woodshed."
        </p>
      </div>
      <p>{promise(suggestion)}</p>
      <div><button class="primary" on.click={open_form(job, pile)}>"Record this job"</button></div>
    </Answer>
  }
  if @form is some(form) {
    <RestackForm
      pile_id={form.pile_id}
      pile={form.pile}
      draft={form.draft}
      on.close={@form = none}
    />
  }
}
