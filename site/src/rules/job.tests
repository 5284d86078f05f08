import ./book { unsaved }
import ./days { day_of }
import ./stove { Room, Stove }
import ./visit { Visit }
import ./wood { Shelter, Wood }

const today = day_of(2027, 3, 1)
const long_ago = day_of(2024, 4, 1)
const last_month = day_of(2027, 2, 1)

fn add_stove(edit book: Book, room: Room, longest_log: Int, litres_a_day: Int = 100) {
  book.save_stove(Stove {
    id: unsaved,
    name: room.label,
    room,
    longest_log,
    winter_guess: litres_a_day,
    summer_guess: litres_a_day / 2,
  })
}

fn plan(edit book: Book, arrives: Int, days: Int) {
  _ = book.save_visit(Visit { id: unsaved, title: "Visit", arrives, days }, today)
}

fn birch(length: Int, stacked_on: Int) -> Wood { Wood { species: :birch, length, stacked_on } }

fn add_pile(edit book: Book, wood: Wood, litres: Int, shelter: Shelter = :shed) {
  _ = book.yard.stack("Pile", shelter, wood, litres)
}

// The sauna takes 50 cm, and wants 700 litres in March and 700 in December.
fn sauna_book() -> Book {
  var book = Book { ..Book.blank(), repeats_visits: false }
  add_stove(edit book, :sauna, 50)
  plan(edit book, day_of(2027, 3, 6), 7)
  plan(edit book, day_of(2027, 12, 20), 7)
  book
}

fn suggested(book: Book) -> Suggestion? { next_job(book, outlook_of(book, today)) }

fn job(pile: Int, litres: Int, sawn_to: Centimetres? = none, batch: Int = 0) -> Job {
  Job { pile, batch, litres, sawn_to }
}

test "there's no job with no wood, or with enough" {
  var book = sauna_book()
  expect suggested(book) is none
  add_pile(edit book, birch(100, long_ago), 6000)
  add_pile(edit book, birch(50, long_ago), 1400)
  expect suggested(book) is none
}

test "a job takes what's lacking rounded up, but no more than the batch has" {
  (in_batch, litres, to_cut) = each((6000, 1400, 0), (1234, 1234, 100))
  var book = sauna_book()
  add_pile(edit book, birch(50, long_ago), 99)
  add_pile(edit book, birch(100, long_ago), in_batch)
  expect suggested(book) == Suggestion { job: job(2, litres, sawn_to: 50), to_buy: 0, to_cut }
}

test "a job that saves a litre helps, though the rounded totals are the same" {
  var book = sauna_book()
  add_pile(edit book, birch(100, long_ago), 1)
  expect suggested(book) == Suggestion { job: job(1, 1, sawn_to: 50), to_buy: 700, to_cut: 700 }
}

// The fresh wood would leave 700 litres lacking in all, and the old wood leaves 1,300.
test "less to buy comes before less to cut" {
  var book = sauna_book()
  add_pile(edit book, birch(33, last_month), 2000, shelter: :open)
  add_pile(edit book, birch(100, long_ago), 100)
  expect suggested(book)?.job == job(2, 100, sawn_to: 50)
}

test "ties go to the oldest wood, the longest logs afterward, and then the pile listed first" {
  var book = sauna_book()
  for (length, stacked_on) in [(33, 0), (33, 0), (40, 0), (40, 0), (50, 1)] {
    add_pile(edit book, birch(length, long_ago + stacked_on), 2000)
  }

  for id in 1..=5 {
    book.yard.change_pile(id, pile => pile.add(Batch(birch(100, last_month), 2000, :shed)))
  }

  // Removing a pile changes the order in which the others are kept, but not their listing.
  for id in 1..=2 { book.yard.remove(id) }

  add_pile(edit book, birch(33, long_ago), 2000)
  book.yard.change_pile(6, pile => pile.add(Batch(birch(100, last_month), 2000, :shed)))
  expect book.yard.piles.keys() == [5, 4, 3, 6]
  expect suggested(book)?.job == job(3, 1400)
}

test "of two batches that would do as well, the first is taken" {
  var book = sauna_book()
  add_pile(edit book, birch(80, long_ago), 2000)
  book.yard.change_pile(1, pile => pile.add(Batch(birch(100, long_ago), 2000, :shed)))
  expect suggested(book)?.job == job(1, 1400, sawn_to: 50)
}

// Sawing for the range's March would take the wood that the sauna needs in December.
test "a job that would leave the sauna lacking more isn't suggested" {
  var book = sauna_book()
  add_stove(edit book, :cottage, 33)
  add_pile(edit book, birch(50, long_ago), 1400)
  expect suggested(book) is none

  book.stoves[0].room = :cottage
  expect suggested(book) == Suggestion { job: job(1, 700, sawn_to: 33), to_buy: 0, to_cut: 1400 }
}

test "the sauna may not run short sooner, even if it lacks less in all" {
  before = Lack { to_buy: 700, to_cut: 700, in_sauna: 200, sauna_short_from: today + 9 }
  after = Lack { ..before, to_buy: 0, in_sauna: 100 }
  expect after.is_better_than(before)
  expect not Lack { ..after, sauna_short_from: today + 8 }.is_better_than(before)
  expect not Lack { ..after, in_sauna: 201, sauna_short_from: today + 10 }.is_better_than(before)
}

// A clock that's put back leaves entries like this one.
test "a job that the book would refuse isn't suggested" {
  var book = sauna_book()
  add_pile(edit book, birch(100, long_ago), 6000)
  book.yard.change_pile(1, pile => pile.batches[0].measure(today + 1, 150))
  expect suggested(book) is none
}
