import ./days { date_of, day_of }

const today = day_of(2027, 1, 8)

fn planned(arrives: Int, days: Int) -> Visit { Visit { id: 1, title: "", arrives, days } }

fn recorded(arrives: Int, days: Int) -> Visit { Visit { ..planned(arrives, days), burned: Map() } }

// Each date on which wood is wanted, and for how many days, up to April 2029.
fn stays(visits: List<Visit>, repeats_visits: Bool = true) -> List<(Int, Int)> {
  book = Book { ..Book.blank(), visits, repeats_visits }
  found = expected_stays(book, today, YearMonth { year: 2029, month: 4 })
  found.chunks_by(stay => stay.day).map(same => (same[0].day, Int(same.size)))
}

fn day_by_day(first: Int, days: Int) -> List<(Int, Int)> {
  List.filled_by(days, i => (first + i, 1))
}

expect stays([]).is_empty()

test "last year's visits come round again, and older ones don't" {
  visits = [recorded(day_of(2026, 7, 10), 5), recorded(day_of(2025, 8, 10), 9)]
  expect stays(visits) == [(day_of(2027, 7, 1), 5), (day_of(2028, 7, 1), 5)]
  expect stays(visits, repeats_visits: false).is_empty()
}

test "a planned visit stands in for the usual days, and isn't added to them" {
  usual = recorded(day_of(2026, 7, 10), 5)
  expect stays([usual, planned(day_of(2027, 7, 20), 3)])
    == [(day_of(2027, 7, 1), 2)] + day_by_day(day_of(2027, 7, 20), 3) + [(day_of(2028, 7, 1), 5)]
  expect stays([usual, planned(day_of(2027, 7, 20), 8)])
    == day_by_day(day_of(2027, 7, 20), 8) + [(day_of(2028, 7, 1), 8)]
}

test "a visit is divided into its days, up to the end of the plan" {
  expect stays([planned(day_of(2027, 12, 30), 5)], repeats_visits: false)
    == day_by_day(day_of(2027, 12, 30), 5)
  expect stays([planned(day_of(2029, 4, 29), 5)], repeats_visits: false)
    == day_by_day(day_of(2029, 4, 29), 2)
}

test "a past visit that isn't recorded still needs its wood" {
  expect stays([planned(day_of(2026, 12, 30), 5)], repeats_visits: false) == [(today, 5)]
}

test "a visit that's under way wants its days so far today, and the rest as they come" {
  expect stays([planned(today - 2, 5)], repeats_visits: false)
    == [(today, 3)] + day_by_day(today + 1, 2)
}

test "days that want their wood today come in the order of their visits, however those were entered" {
  visits = [planned(day_of(2026, 12, 20), 1), planned(day_of(2026, 9, 30), 2)]
  book = Book { ..Book.blank(), visits, repeats_visits: false }
  expect expected_stays(book, today, month_of(today)).map(stay => stay.season)
    == [:summer, :winter, :winter]
}

test "this month has no more usual days than it has days left" {
  expect stays([recorded(day_of(2026, 1, 1), 30)])[0] == (today, 24)
}

test "days that were spent this month and recorded aren't expected again" {
  expect stays([recorded(day_of(2026, 1, 20), 5), recorded(day_of(2027, 1, 2), 3)])[0] == (today, 2)
}

test "the usual days are in their own month's season" {
  visits = [recorded(day_of(2026, 4, 10), 1), recorded(day_of(2026, 9, 10), 1)]
  found = expected_stays(Book { ..Book.blank(), visits }, today, YearMonth { year: 2027, month: 9 })
  expect found.map(stay => stay.season) == [:winter, :summer]
}

// Counts a day at a time, and knows of months only what a date says.
fn days_there(visits: [Visit], year: Int, month: Int) -> Int {
  var days = 0
  for visit in visits {
    for day in visit.arrives..visit.arrives + visit.days {
      if date_of(day).year == year and date_of(day).month == month { days += 1 }
    }
  }

  days
}

// The month's dates, from `now` on, on which nobody is there.
fn dates_with_nobody(visits: [Visit], month: YearMonth, now: Int) -> Int {
  var free = 0
  for date in 1..=month.last_day().day {
    day = day_of(month.year, month.month, date)
    if day >= now and visits.all(it => day < it.arrives or day >= it.arrives + it.days) {
      free += 1
    }
  }

  free
}

// Half of the visits begin near today's date in some year, so that they overlap and fill the month.
test "each month is topped up to as busy as it has been since a year ago, as far as it has room" (
  drawn: List<(u8, u8)>,
  days_later: u8,
) {
  now = today + Int(days_later) * 3 / 2
  visits = drawn[..min(drawn.size, 6)].map(((wait, days)) => {
    arrives = if days % 40 < 20 {
      now - 500 + Int(wait) * 5
    } else {
      now - 375 + 365 * Int(wait % 3) + wait % 20
    }

    if arrives + days % 20 <= now {
      recorded(arrives, 1 + days % 20)
    } else {
      planned(arrives, 1 + days % 20)
    }
  })

  this_month = month_of(now)
  (book, last_month) = (Book { ..Book.blank(), visits }, months_after(this_month, 30))
  with_usual = expected_stays(book, now, last_month)
  without = expected_stays(Book { ..book, repeats_visits: false }, now, last_month)
  for ahead in 0..=30 {
    YearMonth { year, month } = months_after(this_month, ahead)
    booked = days_there(visits, year, month)
    var busiest = booked
    for years_back in 1..=ahead / 12 + 1 {
      busiest = max(busiest, days_there(visits, year - years_back, month))
    }

    found = [with_usual, without].map(all => {
      all.count(it => date_of(it.day).year == year and date_of(it.day).month == month)
    })

    expect found[0] - found[1]
      == min(busiest - booked, dates_with_nobody(visits, YearMonth { year, month }, now))
    if ahead > 0 { expect found[1] == booked }
  }
}
