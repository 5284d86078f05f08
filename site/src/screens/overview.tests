import test_tabs { BrowserTab, css, open_blank_tab, wait }

import ../helpers { open_book }
import ../rules/book { Book }
import ../rules/days { day_of }
import ../rules/samples {
  add_past_visit, add_range, add_stove, book_with_visit, christmas, kiuas_book, plan_visit,
  shore_book, small_book,
}

with test_tabs

// Moves the clock on from 1 March 2027.
fn wait_until(day: Int) {
  // A wait from before any tab is open is counted twice by the page.
  _ = open_blank_tab()
  wait(24h * (day - day_of(2027, 3, 1)))
}

fn card(tab: BrowserTab, id: Str) -> List<Text> {
  tab.texts(css("#{id} .figure, #{id} p, #{id} li"))
}

test "each stove is given a dry pile that fits, or the reason that there's none" {
  tab = open_book(small_book(), "/")
  expect card(tab, "burn-next")[..4] == [
    "Shed",
    "Birch, 50 cm, 1.00 m³ left",
    "Nothing yet",
    "The first pile that fits is dry on 3 Sep 2027.",
  ]

  var book = small_book()
  book.yard.remove(2)
  expect card(open_book(book, "/"), "burn-next")[3] == "Every pile has logs over 33 cm."
}

test "Burn next says when there's no wood, and when none that fits is drying" {
  expect card(open_book(kiuas_book(), "/"), "burn-next")[..2]
    == ["Nothing yet", "There's no wood in the book."]

  var book = shore_book(1000, shelter: :open)
  book.rates.shelters[:open] = 0
  expect card(open_book(book, "/"), "burn-next")[..2]
    == ["Nothing yet", "No pile that fits is drying."]
}

test "a pile is recommended once its day comes, without a reload" {
  var book = small_book()

  // From 20.1% on 10 February, the pine is dry on 3 March.
  book.yard.change_pile(2, pile => pile.batches[0].measure(day_of(2027, 2, 10), 201))
  tab = open_book(book, "/")
  expect card(tab, "burn-next")[2] == "Nothing yet"
  wait(48h)
  expect card(tab, "burn-next")[2] == "Shore"
}

// Each stove wants 700 litres. The sauna has the shed's 1,000, and the range only the shore's 600.
// A year on, they lack 400 and 700 more.
test "the sauna can have enough while the cottage doesn't" {
  tab = open_book(book_with_visit(christmas, 7), "/")
  expect tab.texts(css("hgroup > *")) == [
    "The sauna has enough for next winter",
    "All 0.70 m³ that it needs is stacked, and will be dry in time.",
  ]
  expect card(tab, "next-winter") == [
    "Enough",
    "Needs 0.70 m³",
    "0.10 m³ short",
    "Needs 0.70 m³, and runs short in December 2027",
    "For 7 days from October to April, with the piles you have now.",
  ]
  expect card(tab, "spring-cut") == [
    "1.20 m³",
    "0.40 m³ at 50 cm for Kiuas, dry by 19 Sep 2027",
    "0.80 m³ at 33 cm for Range, dry by 20 Aug 2027",
    "For birch that's in the woodshed by 1 Apr 2027.",
  ]
}

// The sauna wants 1,800 litres. It has the shed's 1,000, and by then the range has burned the
// shore.
test "a short sauna is told whether new wood will be dry in time" {
  var book = book_with_visit(day_of(2027, 12, 1), 18)
  expect open_book(book, "/").texts(css("hgroup > *")) == [
    "The sauna is 0.80 m³ short for next winter",
    "Wood that's in the shed by 1 Apr 2027 will be dry in time.",
  ]

  book.rates.species[:birch] = 50
  expect open_book(book, "/")
    .is_visible("Wood from the next cutting won't be dry by December 2027.")
}

// The sauna's new 20 cm logs are dry by December, and the range's 200 cm logs aren't.
test "whether new wood is in time for the sauna doesn't depend on the cottage's logs" {
  var book = book_with_visit(day_of(2027, 12, 1), 18)
  book.stoves[0].longest_log = 20
  book.stoves[1].longest_log = 200
  expect open_book(book, "/")
    .is_visible("Wood that's in the shed by 1 Apr 2027 will be dry in time.")
}

test "wood that's wanted before any can dry has to be bought" {
  tab = open_book(book_with_visit(day_of(2027, 4, 2), 3), "/")
  expect tab.texts(css("#spring-cut .alert"))
    == ["Range runs short in April 2027, before new wood can dry. Buy 0.30 m³ of dry wood."]
}

test "a visit that's over is asked about" {
  expect open_book(book_with_visit(day_of(2027, 2, 27), 3), "/").is_visible("Record the visit")
  expect not open_book(book_with_visit(day_of(2027, 2, 27), 4), "/").is_visible("Record the visit")
}

test "a book with nothing to go on promises nothing" {
  (book, advice) = each(
    (Book.blank(), "Add the sauna's stove, your piles and a visit to find out."),
    (small_book(), "Add a winter visit, planned or past, to find out."),
  )
  tab = open_book(book, "/")
  expect tab.texts(css("hgroup > *")) == ["Will the sauna have enough next winter?", advice]
  expect card(tab, "spring-cut") == ["This needs a stove and a visit to go on."]
}

// Each stove wants 720 litres a year, so the sauna lacks 440 and the range 120 + 720.
test "the cut is rounded up for each stove, and the gauge shows the share that's covered" {
  var book = book_with_visit(christmas, 8)
  for edit stove in book.stoves { stove.winter_guess = 90 }

  tab = open_book(book, "/")
  expect tab.texts(css("#spring-cut h2, #spring-cut .figure")) == ["Cut this spring", "1.40 m³"]
  expect tab.attribute(css(".is-short .gauge span"), "style") == "width: 83%;"
}

test "in autumn, the overview looks to the next spring and the winter after it" {
  wait_until(day_of(2027, 10, 7))
  tab = open_book(book_with_visit(christmas, 7), "/")
  expect tab.texts(css(".answer h2")) == ["Burn next", "Winter 2028–29", "Cut in spring 2028"]
  expect tab.texts(css("h1")) == ["The sauna is 0.40 m³ short for winter 2028–29"]
}

test "a week in which nothing was lit doesn't make an empty shed enough for Christmas" {
  var book = book_with_visit(christmas, 14)
  for id in [1, 2] { book.yard.remove(id) }

  add_past_visit(edit book, day_of(2027, 2, 20), 7, 0)
  tab = open_book(book, "/")
  expect tab.texts(css("hgroup > *")) == [
    "Will the sauna have enough next winter?",
    "Its typical use on a winter day is no wood at all. Record a winter visit that heated it.",
  ]
  expect tab.texts(css("#next-winter .figure")) == ["No use expected", "No use expected"]
  expect card(tab, "spring-cut") == ["No stove is expected to burn any wood."]
}

// A winter day is (25 + 6 × 100) / 7 litres, or 600 / 7 if nothing was lit, rounded up.
test "one day trip doesn't make Christmas look covered" {
  (burned, needed, short) = each((25, "1.26 m³", "0.86 m³"), (0, "1.20 m³", "0.80 m³"))
  var book = shore_book(400)
  add_past_visit(edit book, day_of(2027, 2, 6), 1, burned)
  plan_visit(edit book, christmas, 14)
  tab = open_book(book, "/")
  expect tab.texts(css("h1")) == ["The sauna is {short} short for next winter"]
  expect card(tab, "next-winter")[1] == "Needs {needed}, and runs short in December 2027"
}

test "with seven days recorded, the guess no longer counts" {
  var book = shore_book(400)
  add_past_visit(edit book, day_of(2027, 2, 6), 1, 25)
  add_past_visit(edit book, day_of(2027, 2, 13), 6, 325)
  plan_visit(edit book, christmas, 14)
  expect open_book(book, "/").texts(css("h1")) == ["The sauna is 0.30 m³ short for next winter"]
}

fn with_two_christmases(take book: Book) -> Book {
  for year in [2027, 2028] { plan_visit(edit book, day_of(year, 12, 20), 7) }

  book
}

test "in October, the headline warns that this Christmas has no dry wood" {
  wait_until(day_of(2027, 10, 1))
  book = with_two_christmases(shore_book(3000, stacked_on: day_of(2027, 9, 1)))
  expect open_book(book, "/").texts(css("hgroup > *")) == [
    "The sauna runs 0.70 m³ short before winter 2028–29",
    "The first shortage is in December 2027. There's enough for winter 2028–29.",
  ]
}

test "the headline warns of an early shortage even when next winter has no verdict" {
  var book = shore_book(3000, stacked_on: day_of(2027, 2, 1))
  plan_visit(edit book, day_of(2027, 3, 6), 7)
  expect open_book(book, "/").texts(css("hgroup > *"))
    == ["The sauna runs 0.70 m³ short before next winter", "The first shortage is in March 2027."]
}

// March takes all 200 litres. April lacks 300 and 30 September 50, and 1 October is next winter's.
test "the headline adds up all that's lacking until next winter, and gives that winter's apart" {
  var book = shore_book(200)
  plan_visit(edit book, day_of(2027, 9, 30), 2)
  plan_visit(edit book, day_of(2027, 4, 2), 3)
  plan_visit(edit book, day_of(2027, 3, 6), 2)
  expect open_book(book, "/").texts(css("hgroup > *")) == [
    "The sauna runs 0.35 m³ short before next winter",
    "The first shortage is in April 2027. It's also 0.10 m³ short for next winter.",
  ]
}

test "a visit that's past and not recorded can be warned of today" {
  var book = shore_book(200)
  plan_visit(edit book, day_of(2027, 2, 6), 3)
  expect open_book(book, "/").texts(css("hgroup > *"))
    == ["The sauna runs 0.10 m³ short before next winter", "The first shortage is in March 2027."]
}

test "what the cottage lacks before next winter doesn't change the headline" {
  var book = shore_book(1000)
  add_stove(edit book, :cottage, 30)
  for arrives in [day_of(2027, 3, 6), christmas] { plan_visit(edit book, arrives, 3) }

  tab = open_book(book, "/")
  expect tab.texts(css("h1")) == ["The sauna has enough for next winter"]
  expect tab.count(css("#spring-cut .alert")) == 1
}

test "the headline names next winter from 1 October to 31 December" {
  (today, headline) = each(
    (day_of(2027, 9, 30), "The sauna has enough for next winter"),
    (day_of(2027, 10, 1), "The sauna is 0.40 m³ short for winter 2028–29"),
    (day_of(2027, 12, 31), "The sauna is 0.40 m³ short for winter 2028–29"),
    (day_of(2028, 1, 1), "The sauna is 0.40 m³ short for next winter"),
  )
  wait_until(today)
  expect open_book(with_two_christmases(shore_book(1000)), "/").texts(css("h1")) == [headline]
}

test "in autumn, the headline names its winter both as a question and when there's enough" {
  wait_until(day_of(2027, 10, 1))
  expect open_book(shore_book(1400), "/").texts(css("h1"))
    == ["Will the sauna have enough for winter 2028–29?"]
  expect open_book(with_two_christmases(shore_book(1400)), "/").texts(css("h1"))
    == ["The sauna has enough for winter 2028–29"]
}

// The pile is dry on 2 July.
test "only the days before a pile is dry need bought wood" {
  var book = shore_book(3000, stacked_on: day_of(2026, 8, 20))
  plan_visit(edit book, day_of(2027, 7, 1), 31)
  tab = open_book(book, "/")
  expect tab.texts(css("#spring-cut .alert"))
    == ["Kiuas runs short in July 2027, before new wood can dry. Buy 0.10 m³ of dry wood."]
  expect tab.texts(css("h1")) == ["The sauna runs 0.05 m³ short before next winter"]
}

// Both burn for two days, and the sauna gets the last 100 litres on the third.
test "two stoves that share a pile both burn from it until it's gone" {
  var book = shore_book(500)
  add_stove(edit book, :cottage, 50)
  plan_visit(edit book, christmas, 5)
  expect open_book(book, "/").texts(css("#next-winter .figure"))
    == ["0.20 m³ short", "0.30 m³ short"]
}

// Both burn for three days, and the sauna gets the last 100 litres on the fourth.
test "the usual days share a pile just as those days do once they're planned" {
  var book = Book { ..shore_book(700), repeats_visits: true }
  add_range(edit book)
  add_past_visit(edit book, day_of(2026, 12, 20), 7, 700)
  if each(false, true) { plan_visit(edit book, christmas, 7) }
  expect open_book(book, "/").texts(css("h1, #next-winter .figure"))
    == ["The sauna is 0.30 m³ short for next winter", "0.30 m³ short", "0.40 m³ short"]
}

test "past days that aren't recorded all want their wood today, and share a pile a day at a time" {
  var book = shore_book(700)
  add_range(edit book)
  plan_visit(edit book, day_of(2026, 12, 20), 7)
  expect open_book(book, "/").texts(css("h1"))
    == ["The sauna runs 0.30 m³ short before next winter"]
}

test "a month has no more days than it has left, so no wood is bought for them" {
  (date, days, to_buy) = each((27, "5", ""), (25, "7", "Buy 0.20 m³ of dry wood."))
  var book = Book { ..shore_book(500), repeats_visits: true }
  add_past_visit(edit book, day_of(2026, 12, 18), 14, 1400)
  plan_visit(edit book, day_of(2027, 12, 27), 5)
  wait_until(day_of(2027, 12, date))
  tab = open_book(book, "/")
  tab.click("The numbers, month by month")
  expect tab.texts(css("td"))[..2] == ["December 2027", days]
  expect (tab.texts(css("#spring-cut .alert")).join("").cut_text("can dry. ").1 else "") == to_buy
}
