// The answers that the forecast gives: whether next winter is covered, and what to cut in spring.
import ./book { Book }
import ./days {
  Day, Span, date_of, day_of, days_of, days_of_season, month_of, next_winter, season_of, winter_of,
}
import ./demand {
  Stay, days_expected, days_planned, expected_use, has_planned_days, more_days_use_more, use_of,
}
import ./drying { dry_date, is_dry_by }
import ./forecast { Draw, Forecast, drawn_for, forecast, has_every_need, is_forecast_for }
import ./stock { Totals, totals_on }
import ./stove { Room, Stove }
import ./visit { Visit }
import ./wood { Batch, Wood }

// The litres wanted over some time, and how many of them won't be there.
pub data Balance { needed: Int, short: Int, first_short_day: Int? }

// What one stove lacks. `to_buy` is wanted before this spring's wood is dry, and `to_cut` after.
pub data Cut { stove: Stove, dry_from: Int?, to_cut: Int, to_buy: Int, first_short_day: Int? }

// The stock is as it stands when the month begins, or today for this month.
pub data Month { key first_day: Int, days: Int, needed: Int, short: Int, dry: Int, drying: Int }

// Whether the sauna will have enough next winter. The amounts are litres.
pub type Verdict =
  | no_sauna
  | no_visits
  | no_use
  | enough(needed: Int)
  | short(lacking: Int, first_day: Int)

// A shortage that comes before next winter is told ahead of that winter's verdict.
pub type Headline = warning(lacking: Int, first_day: Int) | verdict(Verdict)

// The plan is to stack new wood on `stack_on`, and to have enough for every day before `end`.
pub data Outlook {
  today: Day,
  stack_on: Day,
  end: Int,
  forecast: Forecast,
  cuts: List<Cut>,
  verdict: Verdict,
  headline: Headline,
}

// Wood is made in April, or as soon as possible until May is out.
fn next_stacking_day(today: Day) -> Day {
  date = date_of(today)
  if date.month > 5 { day_of(date.year + 1, 4, 1) } else { max(today, day_of(date.year, 4, 1)) }
}

fn balance_of(draws: [Draw]) -> Balance {
  missing = draws.filter(draw => draw.stock is none)
  Balance {
    needed: draws.sum(draw => Int(draw.litres)),
    short: missing.sum(draw => Int(draw.litres)),
    first_short_day: missing.map(draw => draw.day).min(),
  }
}

spec fn lacking(draws: [Draw], stove: Stove, from: Int?) -> Int {
  draws.sum(draw => {
    is_lacking = draw.stove.id == stove.id and draw.stock is none
    if is_lacking and from is some(first) and first <= draw.day { Int(draw.litres) } else { 0 }
  })
}

// All that the stove lacks is either cut or bought, and new wood isn't counted on before it's dry.
spec fn is_cut_for(stove: Stove, book: Book, stack_on: Day, draws: [Draw], cut: Cut) -> Bool {
  new_wood = Wood { species: :birch, length: stove.longest_log, stacked_on: stack_on }
  cut.stove == stove
    and cut.dry_from == dry_date(Batch(new_wood, 1, :shed), book.rates)
    and cut.to_cut == lacking(draws, stove, cut.dry_from)
    and cut.to_cut + cut.to_buy == lacking(draws, stove, Int.min_value())
}

// The new wood is taken to be birch in the woodshed, as long as the stove allows.
fn cut_for(stove: Stove, book: Book, stack_on: Day, draws: [Draw]) -> Cut {
  claim is_cut_for(stove, book, stack_on, draws, result)

  wood = Wood { species: :birch, length: stove.longest_log, stacked_on: stack_on }
  dry_from = dry_date(Batch(wood, 1, :shed), book.rates)
  own = draws.filter(draw => draw.stove.id == stove.id)
  all = balance_of(own)
  to_cut = balance_of(own.filter(draw => is_dry_by(dry_from, draw.day))).short
  Cut { stove, dry_from, to_cut, to_buy: all.short - to_cut, first_short_day: all.first_short_day }
}

// Nobody saws to the litre, and a little over does no harm.
pub fn rounded_up(litres: Int) -> Int {
  claim litres <= result < litres + 100 and result % 100 == 0

  litres.ceil_div(100) * 100
}

// What a room's stoves get from the piles over some time.
pub spec fn supplied(draws: [Draw], room: Room, span: Span) -> Int {
  draws.sum(draw => {
    if draw.stove.room == room and span.has(draw.day) and draw.stock is not none {
      Int(draw.litres)
    } else {
      0
    }
  })
}

pub spec fn lacks_nothing(draws: [Draw], room: Room, span: Span) -> Bool {
  every draw in draws {
    draw.stove.room != room or not span.has(draw.day) or draw.stock is not none
  }
}

spec fn is_first_shortage(day: Int, draws: [Draw], room: Room, span: Span) -> Bool {
  span.has(day)
    and draws.any(draw => draw.stove.room == room and draw.day == day and draw.stock is none)
    and lacks_nothing(draws, room, Span { first: span.first, end: day })
}

pub fn balance_for(draws: [Draw], room: Room, span: Span) -> Balance {
  claim result.needed == drawn_for(draws, room, span)
  claim result.short == result.needed - supplied(draws, room, span)
  claim if every draw in draws { draw.litres > 0 } {
    result.short >= 0 and (result.first_short_day is none) == (result.short == 0)
  }

  claim if result.first_short_day is some(day) {
    is_first_shortage(day, draws, room, span)
  } else {
    lacks_nothing(draws, room, span)
  }

  balance_of(draws.filter(draw => draw.stove.room == room and span.has(draw.day)))
}

fn days_among(stays: [Stay], span: Span) -> Int {
  claim result == days_expected(stays, span, :winter) + days_expected(stays, span, :summer)

  stays.count(stay => span.has(stay.day))
}

// The verdict says what the forecast's sauna gets from the piles, against what its days need.
spec fn is_verdict_on(book: Book, ahead: Forecast, winter: Span, verdict: Verdict) -> Bool {
  has_sauna = book.stoves.any(stove => stove.room == :sauna)
  has_days = ahead.stays.any(stay => winter.has(stay.day))
  needed = expected_use(book, ahead.stays, :sauna, winter)
  from_piles = supplied(ahead.draws, :sauna, winter)
  match verdict {
    :no_sauna => not has_sauna
    :no_visits => has_sauna and not has_days
    :no_use => has_sauna and has_days and needed == 0
    :enough(litres) => has_sauna and has_days and litres == needed and from_piles == needed
    :short(litres, _) => litres > 0 and from_piles + litres == needed
  }
}

fn verdict_on(book: Book, ahead: Forecast, winter: Span) -> Verdict {
  proved require has_every_need(ahead, book) and every draw in ahead.draws { draw.litres > 0 }
  claim is_verdict_on(book, ahead, winter, result)
  claim if result is :enough(litres) { litres > 0 and lacks_nothing(ahead.draws, :sauna, winter) }

  if not book.stoves.any(stove => stove.room == :sauna) { return :no_sauna }
  if days_among(ahead.stays, winter) == 0 { return :no_visits }
  balance = balance_for(ahead.draws, :sauna, winter)
  if balance.needed == 0 { return :no_use }
  first_day = balance.first_short_day else return :enough(balance.needed)
  :short(balance.short, first_day)
}

// It warns just when the sauna lacks wood until then, with all that it lacks and the first day.
spec fn is_headline_on(
  draws: [Draw],
  until_winter: Span,
  verdict: Verdict,
  headline: Headline,
) -> Bool {
  match headline {
    :warning(litres, first_day) => litres > 0
      and supplied(draws, :sauna, until_winter) + litres == drawn_for(draws, :sauna, until_winter)
      and is_first_shortage(first_day, draws, :sauna, until_winter)
    :verdict(told) => told == verdict and lacks_nothing(draws, :sauna, until_winter)
  }
}

fn headline_on(draws: [Draw], until_winter: Span, verdict: Verdict) -> Headline {
  proved require every draw in draws { draw.litres > 0 }
  claim is_headline_on(draws, until_winter, verdict, result)

  balance = balance_for(draws, :sauna, until_winter)
  first_day = balance.first_short_day else return :verdict(verdict)
  :warning(balance.short, first_day)
}

// What the sauna would burn on just the days of a winter that are written in the book. They're all
// winter days, whichever season the rest of their visit is in.
spec fn planned_use(book: Book, winter: Span) -> Int {
  use_of(book.stoves, book.visits, :sauna, days_to_come(book.visits, winter), 0)
}

spec fn days_to_come(visits: [Visit], span: Span) -> Int {
  visits.sum(visit => {
    days = min(visit.arrives + visit.days, span.end) - max(visit.arrives, span.first)
    if visit.burned is none { max(days, 0) } else { 0 }
  })
}

proof fn winter_has_only_winter_days(visits: [Visit], winter: Span) {
  require 0 <= winter.first and winter.end <= 200_000
  require every day in winter.first..winter.end { season_of(day) == :winter }
  claim days_planned(visits, winter, :winter) == days_to_come(visits, winter)

  prove every first: Int, end: Int {
    first < winter.first
      or end > winter.end
      or days_of_season(first, end, :winter) == max(end - first, 0)
  }
}

pub fn outlook_of(book: Book, today: Day) -> Outlook {
  spec winter = next_winter(today)
  claim result.today == today and winter.end <= result.end
  claim is_forecast_for(result.forecast, book, today)
  claim has_planned_days(book, result.forecast.stays, today, result.end)
  claim is_verdict_on(book, result.forecast, winter, result.verdict)
  claim is_headline_on(
    result.forecast.draws,
    Span { first: today, end: winter.first },
    result.verdict,
    result.headline,
  )
  claim result.cuts.size == book.stoves.size and every i, stove in book.stoves {
    is_cut_for(stove, book, result.stack_on, result.forecast.draws, result.cuts[i])
  }

  // The harm: the family is told that there's enough, and comes to a cold sauna.
  claim if result.verdict is :enough(_) {
    supplied(result.forecast.draws, :sauna, winter) >= planned_use(book, winter)
  }

  // Nor is it enough with nothing to burn, however little the sauna is taken to need.
  claim if result.verdict is :enough(_) { supplied(result.forecast.draws, :sauna, winter) > 0 }

  // Nor does the family read that there's enough, and run out before that winter comes.
  claim if result.headline is :verdict(:enough(_)) {
    every draw in result.forecast.draws {
      draw.stove.room != :sauna or draw.day >= winter.end or draw.stock is not none
    }
  }

  stack_on = next_stacking_day(today)
  end = winter_of(date_of(stack_on).year + book.winters_ahead - 1).end
  ahead = forecast(book, today, month_of(end - 1))
  cuts = book.stoves.map(stove => cut_for(stove, book, stack_on, ahead.draws))
  verdict = verdict_on(book, ahead, next_winter(today))
  headline = headline_on(ahead.draws, Span { first: today, end: next_winter(today).first }, verdict)

  proof winter_has_only_winter_days(book.visits, winter)
  spec planned = (days_to_come(book.visits, winter), 0)
  spec expected =
    (days_expected(ahead.stays, winter, :winter), days_expected(ahead.stays, winter, :summer))
  proof more_days_use_more(book.stoves, book.visits, :sauna, planned, expected)
  Outlook { today, stack_on, end, forecast: ahead, cuts, verdict, headline }
}

pub fn Outlook.next_winter(self, room: Room) -> Balance {
  claim result.needed == drawn_for(@forecast.draws, room, next_winter(@today))
  claim result.short == result.needed - supplied(@forecast.draws, room, next_winter(@today))

  balance_for(@forecast.draws, room, next_winter(@today))
}

pub fn Outlook.days_in(self, span: Span) -> Int { days_among(@forecast.stays, span) }

pub fn Outlook.months(self) -> List<Month> {
  month_of(@today).through(month_of(@end - 1)).map(month => {
    span = days_of(month)
    first_day = max(span.first, @today)
    balance = balance_of(@forecast.draws.filter(draw => span.has(draw.day)))
    Totals { dry, drying } = totals_on(@forecast.stocks_on(first_day), first_day)
    Month {
      first_day,
      days: @days_in(span),
      needed: balance.needed,
      short: balance.short,
      dry,
      drying,
    }
  })
}
