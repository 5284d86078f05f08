import ./days { day_of }

const today = day_of(2027, 1, 8)

fn planned(arrives: Int, days: Int) -> Visit { Visit { id: 1, title: "", arrives, days } }

fn recorded(arrives: Int, days: Int) -> Visit { Visit { ..planned(arrives, days), burned: Map() } }

// The first day and the length of each stay, up to April 2029.
fn stays(visits: List<Visit>, repeats_visits: Bool = true) -> List<(Int, Int)> {
  book = Book { ..Book.blank(), visits, repeats_visits }
  found = expected_stays(book, today, YearMonth { year: 2029, month: 4 })
  found.map(stay => (stay.day, Int(stay.days)))
}

expect stays([]).is_empty()

test "last year's visits come round again, and older ones don't" {
  visits = [recorded(day_of(2026, 7, 10), 5), recorded(day_of(2025, 8, 10), 9)]
  expect stays(visits) == [(day_of(2027, 7, 1), 5), (day_of(2028, 7, 1), 5)]
  expect stays(visits, repeats_visits: false).is_empty()
}

test "a planned visit stands in for the usual days, and isn't added to them" {
  usual = recorded(day_of(2026, 7, 10), 5)
  expect stays([usual, planned(day_of(2027, 7, 20), 3)])
    == [(day_of(2027, 7, 1), 2), (day_of(2027, 7, 20), 3), (day_of(2028, 7, 1), 5)]
  expect stays([usual, planned(day_of(2027, 7, 20), 8)])
    == [(day_of(2027, 7, 20), 8), (day_of(2028, 7, 1), 8)]
}

test "a visit is divided between its months" {
  expect stays([planned(day_of(2027, 12, 30), 5)], repeats_visits: false)
    == [(day_of(2027, 12, 30), 2), (day_of(2028, 1, 1), 3)]
}

test "a past visit that isn't recorded still needs its wood" {
  expect stays([planned(day_of(2026, 12, 30), 5)], repeats_visits: false) == [(today, 5)]
}

test "this month has no more usual days than it has days left" {
  expect stays([recorded(day_of(2026, 1, 1), 30)])[0] == (today, 24)
}
