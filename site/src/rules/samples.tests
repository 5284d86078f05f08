// The stoves, piles and visits from which the tests build their books. Unless a test says
// otherwise, wood is birch at 33 cm in the woodshed.
import ./book { Book, Burn, unsaved }
import ./days { day_of }
import ./stove { Room, Stove }
import ./visit { Visit }
import ./wood { Batch, Shelter, Species, Wood }

// This is today in a page test.
pub const march_1 = day_of(2027, 3, 1)
pub const last_month = day_of(2027, 2, 1)
pub const long_ago = day_of(2024, 4, 1)
pub const christmas = day_of(2027, 12, 20)

pub const kiuas = Stove {
  id: 1,
  name: "Kiuas",
  room: :sauna,
  longest_log: 50,
  winter_guess: 100,
  summer_guess: 50,
}

// It burns half as much on a summer day.
pub fn add_stove(
  edit book: Book,
  room: Room,
  longest_log: Int,
  litres_a_day: Int = 100,
  name: Str = "Stove",
) {
  book.save_stove(Stove {
    id: unsaved,
    name,
    room,
    longest_log,
    winter_guess: litres_a_day,
    summer_guess: litres_a_day / 2,
  })
}

pub fn add_range(edit book: Book) { add_stove(edit book, :cottage, 33, name: "Range") }

// Returns the pile's id.
pub fn add_pile(
  edit book: Book,
  litres: Int,
  stacked_on: Int,
  length: Int = 33,
  species: Species = :birch,
  shelter: Shelter = :shed,
  name: Str = "Pile",
) -> ignorable Int {
  book.yard.stack(name, shelter, Wood { species, length, stacked_on }, litres)
}

pub fn add_batch(
  edit book: Book,
  litres: Int,
  stacked_on: Int,
  length: Int = 33,
  species: Species = :birch,
  pile_id: Int = 1,
) {
  wood = Wood { species, length, stacked_on }
  book.yard.change_pile(pile_id, pile => pile.add(Batch(wood, litres, pile.shelter)))
}

// Returns the visit's id.
pub fn plan_visit(edit book: Book, arrives: Int, days: Int) -> ignorable Int {
  book.save_visit(Visit { id: unsaved, title: "Holiday", arrives, days }, march_1)
}

// Each stove burned so many litres, of wood that wasn't in the book.
pub fn add_past_visit(edit book: Book, arrives: Int, days: Int, litres: Int) {
  id = plan_visit(edit book, arrives, days)
  burns = book.stoves.map(stove => Burn { stove: stove.id, litres, pile: none })
  book.record_visit(id, burns, march_1)
}

// It has only Kiuas, and no usual days.
pub fn kiuas_book() -> Book {
  var book = Book { ..Book.blank(), repeats_visits: false }
  book.save_stove(Stove { ..kiuas, id: unsaved })
  book
}

// Kiuas, one pile, and no usual days. Unless it's dated later, the pile is dry.
pub fn shore_book(
  litres: Int,
  stacked_on: Int = day_of(2025, 4, 1),
  length: Int = 33,
  shelter: Shelter = :shed,
) -> Book {
  var book = kiuas_book()
  add_pile(edit book, litres, stacked_on, length: length, shelter: shelter, name: "Shore")
  book
}

// The shed's birch has been dry since 19 September 2026, and the shore's pine is wet. The range
// isn't lit in summer.
pub fn small_book() -> Book {
  var book = Book { ..kiuas_book(), repeats_visits: true }
  add_range(edit book)
  book.stoves[1].summer_guess = 0
  add_pile(edit book, 1000, day_of(2026, 4, 1), length: 50, name: "Shed")
  add_pile(edit book, 600, day_of(2026, 9, 1), species: :pine, shelter: :covered, name: "Shore")
  book
}

// The small book with one planned visit, on which each stove burns 100 litres a day in winter.
pub fn book_with_visit(arrives: Int, days: Int) -> Book {
  var book = small_book()
  plan_visit(edit book, arrives, days)
  book
}

// Each stove wants 700 litres in March, and 700 in December.
pub fn with_two_weeks(take book: Book) -> Book {
  for arrives in [day_of(2027, 3, 6), christmas] { plan_visit(edit book, arrives, 7) }

  book
}
