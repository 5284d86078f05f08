// The answers that the forecast gives: whether next winter is covered, and what to cut in spring.
import ./book { Book }
import ./days { Day, Span, date_of, day_of, days_of, month_of, next_winter, winter_of }
import ./drying { dry_date }
import ./forecast { Draw, Forecast, forecast }
import ./stove { Room, Stove }
import ./wood { Batch, Wood }

// The litres wanted over some time, and how many of them won't be there.
pub data Balance { needed: Int, short: Int, first_short_day: Int? }

// What one stove lacks. `to_buy` is wanted before this spring's wood is dry, and `to_cut` after.
pub data Cut { stove: Stove, dry_from: Int?, to_cut: Int, to_buy: Int, first_short_day: Int? }

// The stock is as it stands when the month begins, or today for this month.
pub data Month { key first_day: Int, days: Int, needed: Int, short: Int, dry: Int, drying: Int }

// The plan is to stack new wood on `stack_on`, and to have enough for every day before `end`.
pub data Outlook { today: Day, stack_on: Day, end: Int, forecast: Forecast, cuts: List<Cut> }

// Wood is made in April, or as soon as possible until May is out.
fn next_stacking_day(today: Day) -> Day {
  date = date_of(today)
  if date.month > 5 { day_of(date.year + 1, 4, 1) } else { max(today, day_of(date.year, 4, 1)) }
}

fn balance_of(draws: [Draw]) -> Balance {
  missing = draws.filter(draw => draw.stock is none)
  Balance {
    needed: draws.sum(draw => draw.litres),
    short: missing.sum(draw => draw.litres),
    first_short_day: missing.map(draw => draw.day).min(),
  }
}

// The new wood is taken to be birch in the woodshed, as long as the stove allows.
fn cut_for(stove: Stove, book: Book, stack_on: Day, draws: [Draw]) -> Cut {
  wood = Wood { species: :birch, length: stove.longest_log, stacked_on: stack_on }
  dry_from = dry_date(Batch(wood, 1, :shed), book.rates)
  own = draws.filter(draw => draw.stove.id == stove.id)
  all = balance_of(own)
  to_cut = balance_of(own.filter(draw => dry_from is some(dry) and dry <= draw.day)).short
  Cut { stove, dry_from, to_cut, to_buy: all.short - to_cut, first_short_day: all.first_short_day }
}

pub fn outlook_of(book: Book, today: Day) -> Outlook {
  stack_on = next_stacking_day(today)
  end = winter_of(date_of(stack_on).year + book.winters_ahead - 1).end
  ahead = forecast(book, today, month_of(end - 1))
  cuts = book.stoves.map(stove => cut_for(stove, book, stack_on, ahead.draws))
  Outlook { today, stack_on, end, forecast: ahead, cuts }
}

pub fn Outlook.next_winter(self, room: Room) -> Balance {
  winter = next_winter(@today)
  balance_of(@forecast.draws.filter(draw => draw.stove.room == room and winter.has(draw.day)))
}

pub fn Outlook.days_in(self, span: Span) -> Int {
  @forecast.stays.sum(stay => if span.has(stay.day) { Int(stay.days) } else { 0 })
}

pub fn Outlook.months(self) -> List<Month> {
  month_of(@today).through(month_of(@end - 1)).map(month => {
    span = days_of(month)
    first_day = max(span.first, @today)
    balance = balance_of(@forecast.draws.filter(draw => span.has(draw.day)))
    stocks = @forecast.stocks_on(first_day)
    dry = stocks.filter(stock => stock.is_dry(first_day)).sum(stock => Int(stock.litres))
    Month {
      first_day,
      days: @days_in(span),
      needed: balance.needed,
      short: balance.short,
      dry,
      drying: stocks.sum(stock => Int(stock.litres)) - dry,
    }
  })
}
