import ./days { day_of }
import ./visit { Typical, typical_use }
import ./wood { Wood }

const today = day_of(2027, 1, 8)

const sauna = Stove {
  id: 1,
  name: "Sauna",
  room: :sauna,
  longest_log: 50,
  winter_guess: 60,
  summer_guess: 30,
}

// The book has the sauna, and piles 1 and 2 with 100 and 500 litres.
fn small_book() -> Book {
  var book = Book.blank()
  book.save_stove(Stove { ..sauna, id: unsaved })
  wood = Wood { species: :birch, length: 33, stacked_on: day_of(2025, 4, 1) }
  for litres in [100, 500] { _ = book.yard.stack("Pile", :shed, wood, litres) }

  book
}

fn plan(edit book: Book, arrives: Int, days: Int) -> Int {
  book.save_visit(Visit { id: unsaved, title: "Visit", arrives, days }, today)
}

fn burn(litres: Int, pile: Int? = none) -> Burn { Burn { stove: 1, litres, pile } }

test "recording a visit takes its wood from the piles, once" {
  var book = small_book()
  id = plan(edit book, today - 2, 3)
  book.record_visit(id, [burn(100, pile: 1), burn(60, pile: 2), burn(40)], today)
  expect book.yard.piles.map((pile_id, pile) => (pile_id, pile.litres())) == [(2, 440)]
  expect book.visits[0].burned?.get(1) == 200
  expect book.record_visit(id, [burn(60, pile: 2)], today) fails Refusal.already_recorded
}

test "a visit can't burn more than a pile has, or be recorded before its last day" {
  var book = small_book()
  past = plan(edit book, today - 9, 2)
  twice = [burn(100, pile: 1), burn(1, pile: 1)]
  expect book.record_visit(past, twice, today) fails Refusal.not_enough_wood
  expect book.yard.pile(1).litres() == 100

  going_on = plan(edit book, today - 1, 3)
  expect book.record_visit(going_on, [burn(1)], today) fails Refusal.not_over
}

test "typical use is the average by day, for each season apart" {
  var book = small_book()
  expect typical_use(sauna, :winter, book.visits) == Typical { litres_a_day: 60, days_seen: 0 }

  for (arrives, days, litres) in [(today - 30, 1, 100), (today - 20, 5, 201), (today - 10, 1, 0)] {
    id = plan(edit book, arrives, days)
    book.record_visit(id, [burn(litres)], today)
  }

  _ = plan(edit book, today - 5, 2)
  expect typical_use(sauna, :winter, book.visits) == Typical { litres_a_day: 43, days_seen: 7 }
  expect typical_use(sauna, :summer, book.visits) == Typical { litres_a_day: 30, days_seen: 0 }
  expect typical_use(Stove { ..sauna, id: 9 }, :winter, book.visits).days_seen == 0
}

test "a book reads back as it was saved" {
  var book = small_book()
  book.yard.change_pile(1, pile => pile.batches[0].measure(today, 185))
  _ = book.yard.restack(1, [50], :new_pile("Porch", :covered), today)
  book.rates.shelters[:open] = 10
  expect json.try_decode<Book>(json.encode(book)) == book
}

test "a book that was edited by hand into nonsense isn't read" {
  var book = small_book()
  book.yard.change_pile(1, pile => pile.batches[0].measure(today, 185))
  text = json.encode(book)
  expect read_book(text) == book
  expect read_book(text.replace("[{today},185]", "[5,185]")) is none
  expect read_book(text.replace(`"litres":100`, `"litres":-1`)) is none
  expect read_book(text.replace(`"next_id":3`, `"next_id":2`)) is none
  expect read_book(json.encode(Book { ..book, stoves: [sauna, sauna] })) is none
}

test "a visit that's mostly in May is a summer one" {
  expect Visit { id: 1, title: "Vappu", arrives: day_of(2027, 4, 30), days: 4 }.season() == :summer
}
