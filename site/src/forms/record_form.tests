// Which wood a record takes, and what the other screens then say.
import test_tabs { BrowserTab, css }

import ../helpers { open_book, outside, refusal }
import ../rules/book { Book }
import ../rules/days { day_of }
import ../rules/samples { add_batch, add_range, christmas, long_ago, plan_visit, shore_book }

with test_tabs

// Opens the record of five days from 20 February.
fn open_last_week(take book: Book) -> BrowserTab {
  plan_visit(edit book, day_of(2027, 2, 20), 5)
  tab = open_book(book, "/visits")
  tab.click("Record Holiday")
  tab
}

fn fill_in(tab: BrowserTab, line: Str, baskets: Int, from: Str) {
  tab.type("Baskets in {line}", "{baskets}")
  tab.type("From which pile for {line}", from)
}

fn fill_in_both(tab: BrowserTab, in_kiuas: Int, in_range: Int, from: Str) {
  fill_in(tab, "Kiuas", in_kiuas, from)
  fill_in(tab, "Range", in_range, from)
}

// Presses Record, and returns the refusal if there's one.
fn try_to_record(tab: BrowserTab) -> List<Text> {
  tab.click("Record")
  refusal(tab)
}

// The amount and length of each of Shore's batches.
fn in_shore(tab: BrowserTab) -> List<Text> {
  tab.visit("/piles/1")
  tab.texts(css(".batch dl > :nth-child(-n + 2) dd"))
}

fn headline_and_advice(tab: BrowserTab) -> List<Text> {
  tab.visit("/")
  tab.texts(css("h1, #burn-next .figure"))
}

fn half_sawn_book() -> Book {
  var book = shore_book(1000, stacked_on: day_of(2024, 4, 1), length: 100)
  sawn_on = day_of(2027, 2, 19)
  _ = book.yard.saw(1, [500], 33, :onto(1), sawn_on, sawn_on)
  plan_visit(edit book, christmas, 5)
  book
}

test "a record takes a pile's sawn half, and leaves the metre logs" {
  tab = open_last_week(half_sawn_book())
  fill_in(tab, "Kiuas", 10, "Shore (20.0 baskets)")
  tab.click("Record")
  expect in_shore(tab) == ["0.50 m³", "100 cm"]
  expect headline_and_advice(tab) == ["The sauna is 0.50 m³ short for next winter", "Nothing yet"]
}

test "a record of more than fits the stove is refused, and changes nothing" {
  tab = open_last_week(half_sawn_book())
  before = tab.stored(:local, "firewood-book")
  fill_in(tab, "Kiuas", 11, "Shore (20.0 baskets)")
  expect try_to_record(tab) == ["There isn't that much wood in the pile that fits Kiuas."]
  tab.type("Baskets in Kiuas", "21")
  expect try_to_record(tab) == ["There isn't that much wood in the pile."]
  expect tab.stored(:local, "firewood-book") == before
}

test "a record takes an older batch that was measured wet only once the dry one is gone" {
  (baskets, left) = each((10, "0.50 m³"), (12, "0.40 m³"))
  var book = shore_book(500)
  book.yard.change_pile(1, pile => pile.batches[0].measure(day_of(2027, 2, 1), 300))
  add_batch(edit book, 500, day_of(2025, 4, 15))
  tab = open_last_week(book)
  fill_in(tab, "Kiuas", baskets, "Shore (20.0 baskets)")
  tab.click("Record")
  expect in_shore(tab) == [left, "33 cm"] and tab.texts(css(".dryness")) == ["Dry by 11 Jun 2027"]
  expect headline_and_advice(tab)[1] == "Nothing yet"
}

test "the stove that takes shorter logs gets its wood first" {
  var book = shore_book(500, stacked_on: day_of(2024, 4, 1))
  add_range(edit book)
  add_batch(edit book, 500, day_of(2025, 4, 1), length: 50)
  tab = open_last_week(book)
  fill_in_both(tab, 8, 8, "Shore (20.0 baskets)")
  tab.click("Record")
  expect in_shore(tab) == ["0.20 m³", "50 cm"]
}

test "a record can overdraw a mixed pile for the small stove or in all, and each has its refusal" {
  var book = shore_book(500, stacked_on: long_ago, length: 50)
  add_range(edit book)
  add_batch(edit book, 300, day_of(2025, 4, 1))
  tab = open_last_week(book)
  tab.visit("/")
  expect tab.texts(css("#spring-cut p"))
    == ["Range runs short in March 2027, before new wood can dry. Buy 0.40 m³ of dry wood."]

  tab.click("Visits")
  tab.click("Record Holiday")
  fill_in_both(tab, 2, 7, "Shore (16.0 baskets)")
  expect try_to_record(tab) == ["There isn't that much wood in the pile that fits Range."]
  fill_in_both(tab, 10, 7, "Shore (16.0 baskets)")
  expect try_to_record(tab) == ["There isn't that much wood in the pile."]
  fill_in_both(tab, 8, 6, "Shore (16.0 baskets)")
  expect try_to_record(tab).is_empty() and in_shore(tab) == ["0.10 m³", "50 cm"]
}

test "a stove's lines may add up to 1,000 baskets, and no more" {
  tab = open_last_week(shore_book(1000))
  tab.click("Also from another pile")
  fill_in(tab, "Kiuas", 600, outside)
  tab.type("Baskets in Kiuas, also", "400.1")
  tab.type("From which pile for Kiuas, also", outside)
  expect try_to_record(tab) == ["That's more than 1,000 baskets for one stove."]

  tab.type("Baskets in Kiuas, also", "400")
  expect try_to_record(tab).is_empty() and tab.texts(css("tbody td"))[3] == "1000.0"
}

const say_which = "Say which pile Kiuas burned from."

// No pile is suggested, since the visit ended over 30 days ago.
fn open_last_christmas(take book: Book) -> BrowserTab {
  plan_visit(edit book, day_of(2026, 12, 20), 7)
  plan_visit(edit book, christmas, 7)
  tab = open_book(book, "/visits")
  tab.click("Record Holiday")
  tab
}

fn sources(tab: BrowserTab) -> List<Text> { tab.texts(css("dialog option:checked")) }

test "an old visit's baskets are refused until I say where they came from" {
  (from, left, headline) = each(
    ("Shore (20.0 baskets)", "0.30 m³", "The sauna is 0.40 m³ short for next winter"),
    (outside, "1.00 m³", "The sauna has enough for next winter"),
  )
  tab = open_last_christmas(shore_book(1000))
  before = tab.stored(:local, "firewood-book")
  tab.type("Baskets in Kiuas", "14")
  expect try_to_record(tab) == [say_which] and sources(tab) == ["Choose a pile"]
  expect tab.stored(:local, "firewood-book") == before

  tab.type("From which pile for Kiuas", from)
  expect try_to_record(tab).is_empty()
  expect in_shore(tab)[0] == left and headline_and_advice(tab)[0] == headline
}

test "a stove that burned nothing needs no pile" {
  tab = open_last_christmas(shore_book(1000))
  tab.type("Baskets in Kiuas", "0")
  expect try_to_record(tab).is_empty() and tab.count(css("tbody tr")) == 1
}

test "an extra line needs a pile, unless it's left blank" {
  tab = open_last_week(shore_book(1000))
  tab.type("Baskets in Kiuas", "4")
  tab.click("Also from another pile")
  tab.type("Baskets in Kiuas, also", "10")
  expect try_to_record(tab) == [say_which]
    and sources(tab) == ["Shore (20.0 baskets)", "Choose a pile"]

  tab.type("Baskets in Kiuas, also", "")
  expect try_to_record(tab).is_empty() and in_shore(tab)[0] == "0.80 m³"
}

test "the refusal names the first stove that lacks a pile, even if that's on its extra line" {
  var book = shore_book(1000)
  add_range(edit book)
  tab = open_last_christmas(book)
  tab.type("Baskets in Kiuas", "0")
  tab.type("Baskets in Range", "0.1")
  expect try_to_record(tab) == ["Say which pile Range burned from."]

  tab.click(css("fieldset:first-of-type .link"))
  tab.type("Baskets in Kiuas, also", "1")
  expect try_to_record(tab) == [say_which]
}

test "a book with no piles has none to choose" {
  var book = shore_book(1000)
  book.yard.remove(1)
  tab = open_last_christmas(book)
  tab.click("Also from another pile")
  for line in ["Kiuas", "Kiuas, also"] { tab.type("Baskets in {line}", "7") }

  expect tab.texts(css("dialog option")) == [outside, outside] and try_to_record(tab).is_empty()
  expect tab.texts(css("tbody td"))[3] == "14.0"
}
