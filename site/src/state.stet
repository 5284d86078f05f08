// The saved book, today's date, and what follows from the two.
import locale
import storage

import ./rules/advice { stocks_of }
import ./rules/days { Day }
import ./rules/example { example_book }

fn local_day() -> Day {
  (locale.local_date(Clock.now()) else panic("the clock is outside the calendar")).day_number()
}

pub var today = local_day()

// A tab at a cottage can stay open for weeks.
task follow_the_date {
  loop {
    await sleep(1m)
    @today = local_day()
  }
}

live saved = storage.slot("firewood-book", example_book(@today))

pub live book = @saved.value
pub live stocks = stocks_of(@book.yard, @book.rates).sorted_by(stock => stock.id)
