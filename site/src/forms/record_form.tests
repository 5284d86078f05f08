// Which wood a record takes, and what the other screens then say.
import test_tabs { BrowserTab, css }

import ../helpers { add_batch, add_range, open_book, plan_visit, shore_book }
import ../rules/book { Book }
import ../rules/days { day_of }

with test_tabs

const christmas = day_of(2027, 12, 20)

// Opens the record of five days from 20 February.
fn open_last_week(take book: Book) -> BrowserTab {
  plan_visit(edit book, day_of(2027, 2, 20), 5)
  tab = open_book(book, "/visits")
  tab.click("Record Holiday")
  tab
}

fn fill_in(tab: BrowserTab, line: Str, baskets: Int, from: Str) {
  tab.type("Baskets in {line}", "{baskets}")
  tab.type("From which pile for {line}", from)
}

fn refusal(tab: BrowserTab) -> List<Text> {
  tab.click("Record")
  tab.texts(css("dialog .alert"))
}

// The amount and length of each of Shore's batches.
fn in_shore(tab: BrowserTab) -> List<Text> {
  tab.visit("/piles/1")
  tab.texts(css(".batch dl > :nth-child(-n + 2) dd"))
}

fn headline_and_advice(tab: BrowserTab) -> List<Text> {
  tab.visit("/")
  tab.texts(css("h1, #burn-next .figure"))
}

fn half_sawn_book() -> Book {
  var book = shore_book(1000, stacked_on: day_of(2024, 4, 1), length: 100)
  sawn_on = day_of(2027, 2, 19)
  _ = book.yard.saw(1, [500], 33, :onto(1), sawn_on, sawn_on)
  plan_visit(edit book, christmas, 5)
  book
}

test "a record takes a pile's sawn half, and leaves the metre logs" {
  tab = open_last_week(half_sawn_book())
  fill_in(tab, "Kiuas", 10, "Shore (20.0 baskets)")
  tab.click("Record")
  expect in_shore(tab) == ["0.50 m³", "100 cm"]
  expect headline_and_advice(tab) == ["The sauna is 0.50 m³ short for next winter", "Nothing yet"]
}

test "a record of more than fits the stove is refused, and changes nothing" {
  tab = open_last_week(half_sawn_book())
  before = tab.stored(:local, "firewood-book")
  fill_in(tab, "Kiuas", 11, "Shore (20.0 baskets)")
  expect refusal(tab) == ["There isn't that much wood in the pile that fits Kiuas."]
  tab.type("Baskets in Kiuas", "21")
  expect refusal(tab) == ["There isn't that much wood in the pile."]
  expect tab.stored(:local, "firewood-book") == before
}

test "a record takes an older batch that was measured wet only once the dry one is gone" {
  (baskets, left) = each((10, "0.50 m³"), (12, "0.40 m³"))
  var book = shore_book(500)
  book.yard.change_pile(1, pile => pile.batches[0].measure(day_of(2027, 2, 1), 300))
  add_batch(edit book, 500, day_of(2025, 4, 15))
  tab = open_last_week(book)
  fill_in(tab, "Kiuas", baskets, "Shore (20.0 baskets)")
  tab.click("Record")
  expect in_shore(tab) == [left, "33 cm"] and tab.texts(css(".dryness")) == ["Dry by 11 Jun 2027"]
  expect headline_and_advice(tab)[1] == "Nothing yet"
}

test "the stove that takes shorter logs gets its wood first" {
  var book = shore_book(500, stacked_on: day_of(2024, 4, 1))
  add_range(edit book)
  add_batch(edit book, 500, day_of(2025, 4, 1), length: 50)
  tab = open_last_week(book)
  for stove in ["Kiuas", "Range"] { fill_in(tab, stove, 8, "Shore (20.0 baskets)") }

  tab.click("Record")
  expect in_shore(tab) == ["0.20 m³", "50 cm"]
}
