// A made-up cottage to show on the first visit. Its dates follow the calendar, so it never ages.
import ./book { Book, Burn, unsaved }
import ./days { Day, date_of, day_of }
import ./stove { Room, Stove }
import ./visit { Visit }
import ./wood { Shelter, Species, Wood }

// The last two columns are the litres that the sauna and the cottage burned.
table Holiday | title: Str       | month: Int | day: Int | days: Int | sauna: Int | cottage: Int {
  skiing      | "Ski holiday"    | 2          | 20       | 6         | 500        | 700
  easter      | "Easter"         | 4          | 3        | 4         | 275        | 300
  midsummer   | "Midsummer"      | 6          | 19       | 4         | 225        | 25
  july        | "Summer holiday" | 7          | 6        | 18        | 650        | 150
  crayfish    | "Crayfish party" | 8          | 14       | 3         | 125        | 75
  autumn      | "Autumn break"   | 10         | 12       | 5         | 325        | 400
  christmas   | "Christmas"      | 12         | 22       | 6         | 580        | 700
}

pub fn example_book(today: Day) -> Book {
  var book = Book { ..Book.blank(), is_example: true }
  {
    add_stove(edit book, "Sauna stove", :sauna, 50)
    add_stove(edit book, "Kitchen range", :cottage, 33)
    add_piles(edit book, today)
    for holiday in Holiday.all { add_holiday(edit book, holiday, today) }
  } catch _ {
    panic("the example breaks one of the book's rules")
  }

  book
}

fn add_stove(edit book: Book, name: Str, room: Room, longest_log: Int) {
  book.save_stove(Stove {
    id: unsaved,
    name,
    room,
    longest_log,
    winter_guess: 75,
    summer_guess: 25,
  })
}

fn add_piles(edit book: Book, today: Day) {
  last_spring = date_of(today - 150).year
  older = day_of(last_spring - 1, 4, 12)
  newer = day_of(last_spring, 4, 20)

  back = stack(edit book, "Back wall", :shed, :birch, 50, older, 1400)
  _ = stack(edit book, "Porch", :covered, :alder, 30, older + 20, 600)
  door = stack(edit book, "Door side", :shed, :birch, 33, newer, 2200)
  shore = stack(edit book, "Shore stack", :covered, :spruce, 50, today - 140, 1800)
  pine = stack(edit book, "Storm pine", :open, :pine, 33, today - 70, 1500)

  book.yard.change_pile(back, pile => pile.batches[0].measure(today - 90, 165))
  book.yard.change_pile(door, pile => pile.batches[0].measure(newer + 20, 385))
  book.yard.change_pile(shore, pile => pile.batches[0].measure(today - 20, 410))
  _ = book.yard.restack(pine, [400], :onto(shore), today - 20)
}

fn stack(
  edit book: Book,
  name: Str,
  shelter: Shelter,
  species: Species,
  length: Int,
  stacked_on: Int,
  litres: Int,
) -> Int {
  book.yard.stack(name, shelter, Wood { species, length, stacked_on }, litres)
}

// Each holiday was kept in the past year, and those of the next five months are planned again.
fn add_holiday(edit book: Book, holiday: Holiday, today: Day) {
  this_year = date_of(today).year
  is_over = day_of(this_year, holiday.month, holiday.day) + holiday.days <= today
  year = if is_over { this_year } else { this_year - 1 }
  arrives = day_of(year, holiday.month, holiday.day)
  last = Visit { id: unsaved, title: holiday.title, arrives, days: holiday.days }
  id = book.save_visit(last, today)
  burns = [
    Burn { stove: book.stoves[0].id, litres: holiday.sauna, pile: none },
    Burn { stove: book.stoves[1].id, litres: holiday.cottage, pile: none },
  ]
  book.record_visit(id, burns, today)

  next = day_of(year + 1, holiday.month, holiday.day)
  if next < today + 150 { _ = book.save_visit(Visit { ..last, arrives: next }, today) }
}

test "the example can be made on any day" {
  expect example_book(day_of(2027, 3, 1) + each(0..366)).yard.piles.size == 5
}
