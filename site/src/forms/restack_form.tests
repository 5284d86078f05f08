import test_tabs { BrowserTab, css }

import ../helpers { burn_next, open_book, pile_names, refusal }
import ../rules/book { Book }
import ../rules/days { day_of }
import ../rules/samples { shore_book, small_book }

with test_tabs

const portion = "dialog .input input"

test "a split is shown before it's made, and keeps the total" {
  tab = open_book(small_book(), "/piles/2")
  tab.click("Split")
  tab.type(css(portion), "0.2")
  tab.type("Shelter", "Woodshed")
  expect tab.texts(css("figcaption span"))
    == ["Shore: 0.40 m³", "Dry by 3 Sep 2027", "Shore 2: 0.20 m³", "Dry by 25 Jul 2027"]

  tab.click("Move the wood")
  tab.click("Woodpiles")
  expect tab.texts(css(".pile-card strong")) == ["1.00 m³", "0.40 m³", "0.20 m³"]
  expect tab.texts(css(".dryness")) == ["Dry", "Dry by 3 Sep 2027", "Dry by 25 Jul 2027"]
}

test "a split suggests the lowest number that's free, and takes any name" {
  tab = open_book(shore_book(1000), "/piles/1")
  for suggested in ["Shore 2", "Shore 3"] {
    tab.click("Split")
    expect tab.value("Name") == suggested
    tab.click("Move the wood")
  }

  tab.visit("/piles/2")
  tab.click("More for this pile")
  tab.click("Remove the pile")
  tab.visit("/piles/1")
  tab.click("Split")
  expect tab.value("Name") == "Shore 2"

  tab.type("Name", "Shore 3")
  tab.click("Move the wood")
  tab.click("Woodpiles")
  expect pile_names(tab) == ["Shore", "Shore 3", "Shore 3"]
}

test "a pile that's restacked onto another keeps its age, and the page follows it" {
  tab = open_book(small_book(), "/piles/2")
  tab.click("Restack")
  tab.type("To", "Shed")
  tab.click("Move the wood")
  expect tab.address() == "/piles/1"
  expect tab.is_visible("1.60 m³ · Birch and pine, up to 50 cm, in the woodshed")
  expect tab.texts(css(".history")) == [
    "Stacked 1 Apr 2026 in the woodshed.",
    "Stacked 1 Sep 2026 under a cover. Restacked 1 Mar 2027 in the woodshed.",
  ]
  expect tab.texts(css(".batch.series-1 dd")) == ["0.60 m³", "33 cm", "about 46%", "25 Jul 2027"]
}

test "moving all of an uneven amount leaves no crumb behind" {
  var book = small_book()
  book.yard.change_pile(2, pile => pile.batches[0].litres -= 25)
  tab = open_book(book, "/piles/2")
  tab.click("Restack")
  tab.click("Move the wood")
  tab.click("Woodpiles")
  expect tab.texts(css(".pile-card strong")) == ["1.00 m³", "0.58 m³"]
}

test "too much wood, or none, is refused with a reason" {
  tab = open_book(small_book(), "/piles/2")
  tab.click("Split")
  tab.type(css(portion), "0.61")
  tab.click("Move the wood")
  expect refusal(tab) == ["There isn't that much wood in the pile."]
  tab.type(css(portion), "")
  tab.click("Move the wood")
  expect refusal(tab) == ["Say how much wood to move."]
  tab.press("escape")
  expect tab.is_disabled("Undo") and tab.count(css("dialog[open]")) == 0
}

test "each batch gives the amount in its own field, on the date that was typed" {
  var book = small_book()
  _ = book.yard.restack(2, [600], :onto(1), day_of(2026, 10, 1))
  tab = open_book(book, "/piles/1")
  tab.click("Split")
  birch = css("dialog form > label:nth-of-type(1) input")
  pine = css("dialog form > label:nth-of-type(2) input")
  expect tab.value(birch) == "0.50" and tab.value(pine) == "0.30"

  tab.type(birch, "0.1")
  tab.type(pine, "0.45")
  tab.type("Shelter", "Uncovered")
  tab.type("Moved on", "2027-01-15")
  tab.click("Move the wood")
  amounts = css(".batch dl > :first-child dd")
  expect tab.texts(amounts) == ["0.90 m³", "0.15 m³"]

  tab.visit("/piles/3")
  expect tab.texts(amounts) == ["0.10 m³", "0.45 m³"]
  expect tab.texts(css(".history")) == [
    "Stacked 1 Apr 2026 in the woodshed. Restacked 15 Jan 2027 in the open.",
    "Stacked 1 Sep 2026 under a cover. Restacked 1 Oct 2026 in the woodshed. "
      + "Restacked 15 Jan 2027 in the open.",
  ]
}

const new_length = "New length of the longest piece, cm"

fn metre_logs() -> Book {
  shore_book(2000, stacked_on: day_of(2026, 4, 1), length: 100)
}

fn saw_in_place(tab: BrowserTab, amount: Str, length: Str, date: Str) {
  tab.click("Saw")
  tab.type(css(portion), amount)
  tab.type(new_length, length)
  tab.type("To", "This pile")
  tab.type("Sawn on", date)
  tab.click("Saw the wood")
}

test "a sawing is shown before it's made, leaves the wood as wet as it was, and can be undone" {
  tab = open_book(metre_logs(), "/piles/1")
  expect tab.texts(css(".batch dd")) == ["2.00 m³", "100 cm", "about 22%", "30 Apr 2027"]
  tab.click("Saw")
  tab.type(css(portion), "0.50")
  expect tab.count(css("figcaption")) == 0
  tab.type(new_length, "33")
  tab.type("Shelter", "Uncovered")
  expect tab.texts(css("figcaption span"))
    == ["Shore: 1.50 m³", "Dry by 30 Apr 2027", "Shore 2: 0.50 m³", "Dry by 16 May 2027"]

  tab.type("Shelter", "Woodshed")
  tab.click("Saw the wood")
  expect tab.texts(css(".batch dd")) == ["1.50 m³", "100 cm", "about 22%", "30 Apr 2027"]
  tab.click("Woodpiles")
  tab.click("Shore 2")
  expect tab.texts(css(".batch dd")) == ["0.50 m³", "33 cm", "about 22%", "17 Apr 2027"]
  expect tab.texts(css(".history"))
    == ["Stacked 1 Apr 2026 in the woodshed. Sawn from 100 to 33 cm on 1 Mar 2027."]
  expect burn_next(tab) == ["Nothing yet"]

  tab.click("Undo")
  tab.click("Woodpiles")
  expect tab.texts(css(".pile-card h2, .pile-card strong")) == ["Shore", "2.00 m³"]
}

test "wood that's sawn twice in its pile keeps both sawings, which later changes can't go behind" {
  tab = open_book(metre_logs(), "/piles/1")
  saw_in_place(tab, "2", "50", "2026-06-01")
  expect tab.texts(css(".batch dd")) == ["2.00 m³", "50 cm", "about 20%", "28 Jan 2027"]
  expect burn_next(tab) == ["Shore"]

  tab.visit("/piles/1")
  saw_in_place(tab, "2", "25", "2027-03-01")
  tab.reload()
  expect tab.texts(css(".batch dd")) == ["2.00 m³", "25 cm", "about 20%", "28 Jan 2027"]
  expect tab.texts(css(".history")) == [
    "Stacked 1 Apr 2026 in the woodshed. Sawn from 100 to 50 cm on 1 Jun 2026. "
      + "Sawn from 50 to 25 cm on 1 Mar 2027.",
  ]

  tab.click("Correct")
  tab.type("Log length, cm", "50")
  tab.click("Save")
  expect refusal(tab) == ["This wood was sawn from 50 cm, so it must be shorter than that."]
  tab.click("Cancel")
  tab.click("Correct")
  tab.type("Split and stacked on", "2026-06-02")
  tab.click("Save")
  expect refusal(tab) == ["This wood was sawn on 1 Jun 2026, so the date can't be later."]
  tab.click("Cancel")
  tab.click("Restack")
  tab.type("Moved on", "2027-02-28")
  tab.click("Move the wood")
  expect refusal(tab) == ["This wood was sawn on 1 Mar 2027, so the date can't be earlier."]
  tab.click("Cancel")
  expect tab.is_disabled("Undo")
}

fn measured_metre_logs() -> Book {
  var book = metre_logs()
  book.yard.change_pile(1, pile => pile.batches[0].measure(day_of(2027, 2, 1), 300))
  book
}

test "a sawing that can't have happened is refused with a reason, and changes nothing" {
  tab = open_book(measured_metre_logs(), "/piles/1")
  before = tab.stored(:local, "firewood-book")
  for (amount, length, date, reason) in [
    ("2", "100", "2027-03-01", "This takes wood that's 100 cm, so the new length must be shorter."),
    ("2", "9", "2027-03-01", "Give a length from 10 to 200 cm."),
    (
      "2",
      "50",
      "2027-01-31",
      "This wood was measured on 1 Feb 2027, so the date can't be earlier.",
    ),
    ("2", "50", "2027-03-02", "The date can't be in the future."),
    ("0", "50", "2027-03-01", "Say how much wood to saw."),
    ("2.01", "50", "2027-03-01", "There isn't that much wood in the pile."),
  ] {
    saw_in_place(tab, amount, length, date)
    expect refusal(tab) == [reason]
    tab.click("Cancel")
  }

  expect tab.stored(:local, "firewood-book") == before
}

test "sawn wood keeps its reading, and a new one still overrides the estimate" {
  tab = open_book(measured_metre_logs(), "/piles/1")
  expect tab.texts(css(".dryness")) == ["Dry by 21 Jul 2027"]
  saw_in_place(tab, "2", "50", "2027-03-01")
  expect tab.texts(css(".readings span")) == ["30.0% on 1 Feb 2027"]
  expect tab.texts(css(".dryness")) == ["Dry by 21 Jun 2027"]

  tab.click("Add a reading")
  tab.type("Moisture, %", "19")
  tab.click("Save")
  expect burn_next(tab) == ["Shore"]
}

test "part of a pile that's sawn where it is shows as one pile, which is still too long" {
  tab = open_book(metre_logs(), "/piles/1")
  tab.click("Saw")
  tab.type(new_length, "50")
  tab.type("To", "This pile")
  expect tab.texts(css("figcaption span")) == ["Shore: 2.00 m³", "Dry by 30 Apr 2027"]
  tab.click("Saw the wood")
  expect tab.texts(css(".batch dl > :nth-child(2) dd")) == ["100 cm", "50 cm"]
  expect tab.texts(css(".suitability small")) == ["Too long, as it takes 50 cm"]
}

test "a history has the moves and the sawings in the order of their days" {
  var book = metre_logs()
  _ = book.yard.restack(1, [2000], :new_pile("Shore", :covered), day_of(2026, 5, 1))
  for (from, length) in [(2, 50), (3, 33)] {
    _ = book.yard.saw(from, [2000], length, :new_pile("Shore", :open), day_of(2026, 6, 1), 21_000)
  }

  expect open_book(book, "/piles/4").texts(css(".history")) == [
    "Stacked 1 Apr 2026 in the woodshed. Restacked 1 May 2026 under a cover. "
      + "Sawn from 100 to 50 cm on 1 Jun 2026. Sawn from 50 to 33 cm on 1 Jun 2026. "
      + "Restacked 1 Jun 2026 in the open.",
  ]
}

fn open_measured_pile() -> BrowserTab {
  var book = shore_book(2000, stacked_on: day_of(2026, 4, 1))
  book.yard.change_pile(1, pile => pile.batches[0].measure(day_of(2027, 2, 1), 180))
  open_book(book, "/piles/1")
}

fn move_into_the_open(tab: BrowserTab, button: Str, date: Str) {
  tab.click(button)
  tab.type("Shelter", "Uncovered")
  tab.type("Moved on", date)
  tab.click("Move the wood")
}

test "a split that's dated before a reading is refused until the reading is removed" {
  tab = open_measured_pile()
  before = tab.stored(:local, "firewood-book")
  move_into_the_open(tab, "Split", "2026-04-15")
  expect refusal(tab) == [
    "That wood was measured later. Remove the reading, move the wood, and enter the reading again where it belongs.",
  ]
  expect tab.stored(:local, "firewood-book") == before

  tab.click("Cancel")
  tab.click("Remove the reading of 1 Feb 2027")
  move_into_the_open(tab, "Split", "2026-04-15")
  tab.visit("/piles/2")
  expect tab.texts(css(".dryness")) == ["Dry by 18 Jul 2027"]
}

test "a split on the reading's day keeps it, and so does an earlier move of the whole batch" {
  (button, date, litres) =
    each(("Split", "2027-02-01", "1.00 m³"), ("Restack", "2026-04-15", "2.00 m³"))
  tab = open_measured_pile()
  move_into_the_open(tab, button, date)
  tab.visit("/piles/2")
  expect tab.texts(css(".batch dl > :first-child dd, .readings span"))
    == [litres, "18.0% on 1 Feb 2027"]
}
