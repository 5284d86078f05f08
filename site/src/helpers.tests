// A small cottage for page tests, in which today is 1 March 2027.
import json
import test_tabs { BrowserTab, open_blank_tab }

import ./rules/book { Book, Burn, unsaved }
import ./rules/days { day_of }
import ./rules/stove { Stove }
import ./rules/visit { Visit }
import ./rules/wood { Batch, Shelter, Wood }

// The shed's birch has been dry since 19 September 2026, and the shore's pine is wet.
pub fn small_book() -> Book {
  var book = Book.blank()
  sauna = Stove {
    id: unsaved,
    name: "Kiuas",
    room: :sauna,
    longest_log: 50,
    winter_guess: 100,
    summer_guess: 50,
  }

  book.save_stove(sauna)
  book.save_stove(Stove {
    ..sauna,
    name: "Range",
    room: :cottage,
    longest_log: 33,
    summer_guess: 0,
  })

  birch = Wood { species: :birch, length: 50, stacked_on: day_of(2026, 4, 1) }
  pine = Wood { species: :pine, length: 33, stacked_on: day_of(2026, 9, 1) }
  _ = book.yard.stack("Shed", :shed, birch, 1000)
  _ = book.yard.stack("Shore", :covered, pine, 600)
  book
}

// The small book with one planned visit, on which each stove burns 100 litres a day in winter.
pub fn book_with_visit(arrives: Int, days: Int) -> Book {
  var book = small_book()
  plan_visit(edit book, arrives, days)
  book
}

// One sauna stove, one pile of birch, and no usual days. Unless it's dated later, the pile is dry.
pub fn shore_book(
  litres: Int,
  stacked_on: Int = day_of(2025, 4, 1),
  length: Int = 33,
  shelter: Shelter = :shed,
) -> Book {
  var book = Book { ..Book.blank(), repeats_visits: false }
  book.save_stove(Stove { ..small_book().stoves[0], id: unsaved })
  _ = book.yard.stack("Shore", shelter, Wood { species: :birch, length, stacked_on }, litres)
  book
}

// It heats the cottage, takes 33 cm, and burns as much as the sauna's stove does.
pub fn add_range(edit book: Book) {
  book.save_stove(Stove { ..small_book().stoves[1], id: unsaved, summer_guess: 50 })
}

// Adds birch to the first pile.
pub fn add_batch(edit book: Book, litres: Int, stacked_on: Int, length: Int = 33) {
  wood = Wood { species: :birch, length, stacked_on }
  book.yard.change_pile(1, pile => pile.add(Batch(wood, litres, pile.shelter)))
}

pub fn add_pile(edit book: Book, name: Str, litres: Int, stacked_on: Int, length: Int = 33) {
  _ = book.yard.stack(name, :shed, Wood { species: :birch, length, stacked_on }, litres)
}

pub fn plan_visit(edit book: Book, arrives: Int, days: Int) -> ignorable Int {
  book.save_visit(Visit { id: unsaved, title: "Holiday", arrives, days }, day_of(2027, 3, 1))
}

// Each stove burned so many litres, of wood that wasn't in the book.
pub fn add_past_visit(edit book: Book, arrives: Int, days: Int, litres: Int) {
  id = plan_visit(edit book, arrives, days)
  burns = book.stoves.map(stove => Burn { stove: stove.id, litres, pile: none })
  book.record_visit(id, burns, day_of(2027, 3, 1))
}

pub fn open_book(book: Book, address: Str) -> BrowserTab {
  tab = open_blank_tab()
  tab.store(:local, "firewood-book", json.encode(book))
  tab.visit(address)
  tab
}
