import ./samples { add_batch, add_pile, add_stove, plan_visit }
import ./stock { stocks_of }

const today = day_of(2027, 1, 8)

// Each July the sauna burns 10 × 50 litres, and each December 5 × 100.
fn two_visit_book(litres: Int) -> Book {
  var book = Book.blank()
  add_stove(edit book, :sauna, 50)
  add_pile(edit book, litres, day_of(2025, 4, 1), length: 50)
  plan_visit(edit book, day_of(2027, 7, 1), 10)
  plan_visit(edit book, day_of(2027, 12, 22), 5)
  book
}

expect next_stacking_day(today) == day_of(2027, 4, 1)
expect next_stacking_day(day_of(2027, 5, 31)) == day_of(2027, 5, 31)
expect next_stacking_day(day_of(2027, 6, 1)) == day_of(2028, 4, 1)

test "the summer's saunas come out of the wood before winter's do" {
  expect outlook_of(two_visit_book(1000), today).next_winter(:sauna)
    == Balance { needed: 500, short: 0, first_short_day: none }
  expect outlook_of(two_visit_book(999), today).next_winter(:sauna)
    == Balance { needed: 500, short: 1, first_short_day: day_of(2027, 12, 26) }
}

test "the verdict turns on the last litre, and needs a sauna and a winter visit" {
  expect outlook_of(two_visit_book(1000), today).verdict == :enough(500)
  expect outlook_of(two_visit_book(999), today).verdict == :short(1, day_of(2027, 12, 26))

  var book = two_visit_book(1000)
  _ = book.visits.pop()
  expect outlook_of(book, today).verdict == :no_visits
  book.stoves[0].room = :cottage
  expect outlook_of(book, today).verdict == :no_sauna
}

// The first visit has 2 days in October and the next has 3 in April, and they need 100 litres each.
test "a visit across either end of the winter counts for its days inside it" {
  var book = Book { ..Book.blank(), repeats_visits: false }
  add_stove(edit book, :sauna, 50)
  plan_visit(edit book, day_of(2027, 9, 26), 7)
  plan_visit(edit book, day_of(2028, 4, 28), 4)
  plan_visit(edit book, day_of(2036, 12, 22), 5)
  expect outlook_of(book, today).verdict == :short(500, day_of(2027, 10, 1))
}

test "wood that's too long, or that a reading found wet, doesn't make the sauna's winter" {
  var book = two_visit_book(500)
  add_pile(edit book, 5000, day_of(2025, 4, 1), length: 51)
  add_pile(edit book, 5000, day_of(2025, 4, 1), length: 50)
  expect outlook_of(book, today).verdict == :enough(500)

  autumn = day_of(2027, 9, 30)
  book.yard.change_pile(3, pile => pile.batches[0].measure(autumn, 300))
  expect outlook_of(book, autumn).verdict == :short(500, day_of(2027, 12, 22))
}

test "what's wanted before new wood is dry has to be bought, and the rest can be cut" {
  cut = outlook_of(two_visit_book(300), today).cuts[0]
  expect (cut.dry_from, cut.to_buy, cut.to_cut) == (some(day_of(2027, 9, 19)), 200, 1500)
  expect outlook_of(Book { ..two_visit_book(300), winters_ahead: 1 }, today).cuts[0].to_cut == 500
  expect outlook_of(Book { ..two_visit_book(300), winters_ahead: 3 }, today).cuts[0].to_cut == 2500
}

test "the months show the stock as each begins" {
  var book = two_visit_book(800)
  add_pile(edit book, 100, day_of(2026, 12, 1))
  months = outlook_of(book, today).months()
  expect months.size == 28
  expect months[0]
    == Month { first_day: today, days: 0, needed: 0, short: 0, dry: 800, drying: 100 }
  expect months[11] == Month {
    first_day: day_of(2027, 12, 1),
    days: 5,
    needed: 500,
    short: 100,
    dry: 400,
    drying: 0,
  }
}

test "after cutting as advised, no more is lacking than it said to buy" (
  piles: List<(u8, u8, u8)>,
  visits: List<(u8, u8)>,
  days_later: u8,
  choices: (u8, u8),
) {
  now = today + days_later
  var book = Book.blank()
  add_stove(edit book, :sauna, 50, litres_a_day: 80)
  add_stove(edit book, :cottage, 30, litres_a_day: 60)
  for (length, size, age) in piles[..min(piles.size, 3)] {
    add_pile(edit book, 1 + Int(size) * 8, now - Int(age) * 3, length: 20 + length % 40)
  }

  for (wait, days) in visits[..min(visits.size, 5)] {
    plan_visit(edit book, now + Int(wait) * 3, 1 + days % 14)
  }

  book.stoves[0].use_first = choices.0 % 4
  book.stoves[1].use_first = choices.1 % 4
  book.drop_stale_choices()

  advised = outlook_of(book, now)
  for cut in advised.cuts {
    if cut.to_cut > 0 {
      add_pile(edit book, cut.to_cut, advised.stack_on, length: cut.stove.longest_log)
    }
  }

  still_short = balance_of(outlook_of(book, now).forecast.draws).short
  expect still_short <= advised.cuts.sum(cut => cut.to_buy)
}

// The sauna and the range share the chosen pile for 7 of the 10 days, so the range lacks 300
// litres. It burns new wood before logs that the smallest stove can take, and the sauna gets those
// instead.
test "cutting as advised may not be enough where another stove has chosen the pile that it spares" {
  var book = Book { ..Book.blank(), repeats_visits: false }
  add_stove(edit book, :sauna, 50)
  add_stove(edit book, :cottage, 33)
  add_stove(edit book, :cottage, 25, litres_a_day: 0)
  add_pile(edit book, 2000, day_of(2025, 4, 1), length: 50)
  add_pile(edit book, 1400, day_of(2025, 4, 1), length: 25)
  plan_visit(edit book, day_of(2027, 12, 10), 10)
  book.stoves[0].use_first = 2
  expect outlook_of(book, today).cuts.map(cut => cut.to_cut) == [0, 300, 0]

  add_pile(edit book, 300, day_of(2027, 4, 1))
  expect outlook_of(book, today).cuts.map(cut => cut.to_cut) == [0, 200, 0]
}

// The big stove burns the old wood that's bought for it first, so it uncovers the third pile's
// short logs a day later, and the smallest stove goes without on that day.
test "buying as advised may not be enough where it keeps a mixed pile's long logs on top longer" {
  now = day_of(2027, 3, 1)
  var book = Book { ..Book.blank(), repeats_visits: false }
  for (room, longest_log) in [(Room.cottage, 50), (:cottage, 33), (:sauna, 25)] {
    add_stove(edit book, room, longest_log)
  }

  for (length, litres, age) in [(33, 400, 10), (50, 100, 900), (50, 300, 900)] {
    add_pile(edit book, litres, now - age, length: length)
  }

  add_batch(edit book, 200, now - 400, length: 25, pile_id: 3)
  plan_visit(edit book, day_of(2027, 9, 9), 10)
  expect outlook_of(book, now).cuts.map(it => (it.to_buy, it.to_cut))
    == [(50, 0), (0, 50), (0, 400)]

  add_pile(edit book, 50, now - 1000, length: 50)
  add_pile(edit book, 50, day_of(2027, 4, 1))
  add_pile(edit book, 400, day_of(2027, 4, 1), length: 25)
  expect outlook_of(book, now).cuts.map(it => (it.to_buy, it.to_cut)) == [(0, 0), (0, 0), (0, 50)]
}

// Both burn for three days, which leaves 100 litres for the fourth.
test "when a day's wood won't stretch to both stoves, the sauna is served first" {
  var book = Book.blank()
  add_stove(edit book, :cottage, 50)
  add_stove(edit book, :sauna, 50)
  add_pile(edit book, 700, day_of(2025, 4, 1), length: 50)
  plan_visit(edit book, day_of(2027, 12, 22), 5)
  outlook = outlook_of(book, today)
  expect outlook.next_winter(:sauna).short == 100 and outlook.next_winter(:cottage).short == 200
}

// August and September need 61 × 50 litres, which leaves 2,000 for October's 31 × 100.
test "the October days of a long summer visit are winter days" {
  var book = Book.blank()
  add_stove(edit book, :sauna, 50)
  add_pile(edit book, 5050, day_of(2025, 4, 1), length: 50)
  plan_visit(edit book, day_of(2027, 8, 1), 92)
  expect outlook_of(book, today).verdict == :short(1100, day_of(2027, 10, 21))
}

// What the sauna and the cottage lack on each of so many dates, living through their days one at a
// time. Both burn 100 litres on a winter day and 50 on a summer one, and every pile fits both. The
// outlook only says how many usual days a date has.
fn lived_through(book: Book, outlook: Outlook, dates: Int) -> List<(Int, Int)> {
  stocks = stocks_of(book.yard, book.rates)
  var burned = 0, lacks = List<(Int, Int)>()
  for date in outlook.today..outlook.today + dates {
    var days = List<Int>()
    for visit in book.visits.filter(it => it.burned is none).sorted_by(it => it.arrives) {
      for there in visit.arrives..visit.arrives + visit.days {
        if max(there, outlook.today) == date { days.push(there) }
      }
    }

    days.grow_to(outlook.days_in(Span { first: date, end: date + 1 }), date)
    dry = stocks.filter(it => it.dry_from is some(from) and from <= date).sum(it => Int(it.litres))
    var lack = (0, 0)
    for day in days {
      wanted = if 5 <= date_of(day).month <= 9 { 50 } else { 100 }
      in_sauna = min(wanted, dry - burned)
      in_cottage = min(wanted, dry - burned - in_sauna)
      burned += in_sauna + in_cottage
      lack = (lack.0 + wanted - in_sauna, lack.1 + wanted - in_cottage)
    }

    lacks.push(lack)
  }

  lacks
}

// The piles dry from June to August, and the visits may overlap, be past, or reach into October.
// Last year's give the usual days, and teach the stoves nothing.
test "each room lacks on each date just what it would by living through the days" (
  piles: List<(u8, u8)>,
  visits: List<(u8, u8)>,
  last_year: List<(u8, u8)>,
  days_later: u8,
) {
  now = day_of(2027, 4, 20) + days_later / 2
  var book = Book { ..Book.blank(), repeats_visits: not last_year.is_empty() }
  for room in [Room.cottage, :sauna] { add_stove(edit book, room, 50) }

  for (size, wait) in piles[..min(piles.size, 3)] {
    add_pile(edit book, 1 + Int(size) * 15, day_of(2026, 8, 1) + wait)
  }

  for (wait, days) in last_year[..min(last_year.size, 3)] {
    plan_visit(edit book, now - 365 + wait / 2, 1 + days % 20)
    book.visits[book.visits.size - 1].burned = Map()
  }

  for (wait, days) in visits[..min(visits.size, 4)] {
    plan_visit(edit book, now - 20 + wait / 2, 1 + days % 60)
  }

  outlook = outlook_of(book, now)
  draws = outlook.forecast.draws
  for i, lacks in lived_through(book, outlook, 170) {
    day = Span { first: now + i, end: now + i + 1 }
    expect (balance_for(draws, :sauna, day).short, balance_for(draws, :cottage, day).short) == lacks
  }
}
