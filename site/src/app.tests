// In a page test, today is 1 March 2027.
import test_tabs { css, open_tab }

import ./helpers { burn_next, open_book, pile_names, stored_book }
import ./rules/book { Book, Burn, unsaved }
import ./rules/days { day_of }
import ./rules/outlook { outlook_of }
import ./rules/samples { small_book }
import ./rules/stove { Stove }
import ./rules/visit { Visit }
import ./rules/wood { Batch, Wood }

with test_tabs

test "the first visit shows the example's piles" {
  tab = open_tab("/piles")
  expect pile_names(tab) == ["Back wall", "Porch", "Door side", "Shore stack", "Storm pine"]
  expect tab.is_visible("7.50 m³ stacked, of which 4.20 m³ is in dry piles")
}

test "the README's example leads from an empty book to the sauna's verdict" {
  tab = open_tab("/")
  tab.click("Start my own book")
  tab.click("Stoves")
  tab.click("Add a stove")
  tab.type("Name", "Kiuas")
  tab.type("Longest log, cm", "50")
  tab.type("Baskets a winter day", "2")
  tab.type("Baskets a summer day", "1")
  tab.click("Save")

  tab.click("Woodpiles")
  tab.click("Add a pile")
  tab.type("Name", "Shore")
  tab.type("Split and stacked on", "2025-04-01")
  tab.type("Amount, stacked m³", "1")
  tab.click("Add the pile")
  expect tab.is_visible("Birch, 33 cm, in the woodshed")

  tab.click("Visits")
  tab.click("Add a visit")
  tab.type("Occasion", "Christmas")
  tab.type("First day", "2027-12-20")
  tab.type("Days", "7")
  tab.click("Save")

  expect burn_next(tab) == ["Shore"]
  expect tab.texts(css("hgroup > *")) == [
    "The sauna has enough for next winter",
    "All 0.70 m³ that it needs is stacked, and will be dry in time.",
  ]
  expect tab.texts(css("#spring-cut :is(h2, .figure)")) == ["Cut this spring", "0.40 m³"]

  book = stored_book(tab)
  for today in day_of(2027, 1, 1)..=day_of(2027, 9, 30) {
    expect outlook_of(book, today).headline == :verdict(:enough(700))
  }
}

test "every screen fits a phone" {
  tab = open_tab(each("/", "/piles", "/piles/4", "/visits", "/stoves", "/settings"))
  tab.resize(360, 740)
  expect not tab.overflows_horizontally(css("html"))
}

test "clicking and typing at random breaks nothing" {
  set_time_limit(120s)
  open_tab(each("/", "/piles/4", "/visits", "/settings")).run_random_steps(60)
}

test "an unknown address offers the way home" {
  tab = open_tab("/attic")
  tab.click("Go to the overview")
  expect tab.texts(css("h1")) == ["The sauna has enough for next winter"]
}

test "a book that's been kept for twenty years still opens" {
  var book = small_book()
  for i in 0..30 {
    wood = Wood { species: :aspen, length: 33, stacked_on: day_of(2025 - i / 2, 4, 1) }
    _ = book.yard.stack("Pile {i}", :shed, wood, 1000)
  }

  today = day_of(2027, 3, 1)
  for i in 1..=500 {
    id = book.save_visit(
      Visit { id: unsaved, title: "Weekend", arrives: today - i * 14, days: 2 },
      today,
    )
    book.record_visit(id, [Burn { stove: 1, litres: 100, pile: none }], today)
  }

  tab = open_book(book, "/")
  expect tab.texts(css(".when small")) == ["31.00 m³ dry, 0.60 m³ drying"]
}

// There are three stoves, and the shed has three batches with three readings each.
fn book_of_threes() -> Book {
  var book = small_book()
  book.save_stove(Stove { ..book.stoves[0], id: unsaved, name: "Fireplace" })
  book.yard.change_pile(1, pile => {
    birch = pile.batches[0].wood
    for length in [30, 40] { pile.add(Batch(Wood { ..birch, length }, 200, :shed)) }

    for edit batch in pile.batches {
      for day in 1..=3 { batch.measure(day_of(2027, 2, day), 180) }
    }
  })

  book
}

// These are all the buttons that remove something without a menu or a question.
test "whatever a double click removes, one Undo brings it all back" {
  set_time_limit(120s)
  (address, button) = each(
    ("/stoves", css(`button[aria-label="Remove Kiuas"]`)),
    ("/piles/1", css(".series-0 header button", text: "Remove")),
    ("/piles/1", css(".series-0 .readings li:first-child button")),
  )
  tab = open_book(book_of_threes(), address)
  before = tab.stored(:local, "firewood-book")
  tab.resize(1200, 2000)
  tab.double_click(button)
  expect tab.stored(:local, "firewood-book") != before
  tab.click("Undo")
  expect tab.stored(:local, "firewood-book") == before
}
