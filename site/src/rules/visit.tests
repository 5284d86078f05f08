import ./days { day_of }
import ./samples { add_past_visit, kiuas, kiuas_book, plan_visit }

const today = day_of(2027, 1, 8)
const sauna_stove = Stove { ..kiuas, winter_guess: 60, summer_guess: 30 }

test "typical use is the average by day, for each season apart" {
  var book = kiuas_book()
  expect typical_use(sauna_stove, :winter, book.visits)
    == Typical { litres_a_day: 60, days_seen: 0, days_guessed: 7 }

  for (arrives, days, litres) in [(today - 30, 1, 100), (today - 20, 5, 201), (today - 10, 1, 0)] {
    add_past_visit(edit book, arrives, days, litres)
  }

  plan_visit(edit book, today - 5, 2)
  expect typical_use(sauna_stove, :winter, book.visits)
    == Typical { litres_a_day: 43, days_seen: 7, days_guessed: 0 }
  expect typical_use(sauna_stove, :summer, book.visits)
    == Typical { litres_a_day: 30, days_seen: 0, days_guessed: 7 }
  expect typical_use(Stove { ..sauna_stove, id: 9 }, :winter, book.visits).days_seen == 0
}

// The guess is 60 litres a day, and the visit burned 100 in all.
test "the guess fills a week's missing days, and counts for nothing from the seventh on" {
  (days, litres_a_day) = each((1, 66), (6, 23), (7, 15), (8, 13))
  var book = kiuas_book()
  add_past_visit(edit book, today - 10, days, 100)
  expect typical_use(sauna_stove, :winter, book.visits).litres_a_day == litres_a_day
}

test "a visit that's mostly in May is a summer one" {
  expect Visit { id: 1, title: "Vappu", arrives: day_of(2027, 4, 30), days: 4 }.season() == :summer
}
