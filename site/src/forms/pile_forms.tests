import test_tabs { BrowserTab, css, role }

import ../helpers { open_book, pile_names, refusal, stored_book }
import ../rules/days { day_of }
import ../rules/samples { shore_book, small_book }

with test_tabs

fn note_reading(tab: BrowserTab, percent: Str, date: Str) {
  tab.click("Add a reading")
  tab.type("Moisture, %", percent)
  tab.type("Measured on", date)
  tab.click("Save")
}

fn use_menu(tab: BrowserTab, item: Str) {
  tab.click("More for this pile")
  tab.click(item)
}

test "a wet reading overrides the estimate until it's removed" {
  tab = open_book(small_book(), "/piles/1")
  note_reading(tab, "26", "2027-03-01")
  expect tab.texts(css(".batch dd")) == ["1.00 m³", "50 cm", "26.0% measured", "28 May 2027"]
  expect tab.texts(css(".suitability small"))[0] == "Fits, but isn't dry yet"
  expect tab.attribute(css(".reading"), "data-tip") == "26.0% on 1 Mar 2027"

  tab.click("Remove the reading of 1 Mar 2027")
  expect tab.texts(css(".batch dd")) == ["1.00 m³", "50 cm", "about 20%", "19 Sep 2026"]
}

test "a second reading on one day replaces the first" {
  tab = open_book(small_book(), "/piles/2")
  note_reading(tab, "30", "2027-03-01")
  note_reading(tab, "19.5", "2027-03-01")
  expect tab.texts(css(".readings span")) == ["19.5% on 1 Mar 2027"]
  expect tab.texts(css(".dryness")) == ["Dry"]
}

test "a reading from before the wood was stacked is refused" {
  tab = open_book(small_book(), "/piles/1")
  note_reading(tab, "26", "2026-03-31")
  expect refusal(tab)
    == ["This wood was stacked there on 1 Apr 2026, so the date can't be earlier."]
}

test "fresh wood holds its pile back until it's removed" {
  tab = open_book(small_book(), "/piles/1")
  use_menu(tab, "Add fresh wood")
  tab.type("Amount, stacked m³", "0.5")
  tab.click("Add the wood")
  expect tab.is_visible("1.50 m³ · Birch, up to 50 cm, in the woodshed")
  expect tab.texts(css(".suitability small"))[0] == "Fits, but isn't dry yet"

  tab.click(css(".batch.series-1 button", text: "Remove"))
  expect tab.texts(css(".suitability small"))[0] == "Ready to burn"
}

test "fresh wood dries under its own pile's shelter" {
  tab = open_book(small_book(), "/piles/2")
  use_menu(tab, "Add fresh wood")
  tab.type("Amount, stacked m³", "0.5")
  tab.click("Add the wood")
  expect tab.texts(css(".history"))[1] == "Stacked 1 Mar 2027 under a cover."
}

test "a correction that leaves the amount as it's shown doesn't round it" {
  var book = small_book()
  book.yard.change_pile(1, pile => pile.batches[0].litres -= 25)
  tab = open_book(book, "/piles/1")
  tab.click("Correct")
  tab.type("Log length, cm", "33")
  tab.click("Save")
  saved = stored_book(tab)
  expect saved.yard.pile(1).batches.map(it => (Int(it.wood.length), Int(it.litres))) == [(33, 975)]
}

test "a correction keeps the batch's readings" {
  tab = open_book(small_book(), "/piles/1")
  note_reading(tab, "17", "2027-03-01")
  tab.click("Correct")
  tab.type("Log length, cm", "33")
  tab.type("Amount, stacked m³", "0.8")
  tab.click("Save")
  expect tab.texts(css(".batch dd")) == ["0.80 m³", "33 cm", "17.0% measured", "20 Aug 2026"]
}

test "a reading's form warns of one on its day, and the stacking can't be put after it" {
  var book = shore_book(1000, stacked_on: day_of(2026, 4, 1))
  book.yard.change_pile(1, pile => pile.batches[0].measure(day_of(2027, 2, 1), 180))
  tab = open_book(book, "/piles/1")
  tab.click("Add a reading")
  expect tab.count(css("dialog .warning")) == 0
  tab.type("Measured on", "2027-02-01")
  expect tab.texts(css("dialog .warning")) == ["This replaces that day's reading of 18.0%."]
  tab.click("Cancel")

  tab.click("Correct")
  tab.type("Split and stacked on", "2027-02-02")
  tab.click("Save")
  expect refusal(tab)
    == ["This wood was measured or moved on 1 Feb 2027, so the date can't be later."]

  tab.type("Split and stacked on", "2027-02-01")
  tab.click("Save")
  expect tab.texts(css(".history, .readings span"))
    == ["Stacked 1 Feb 2027 in the woodshed.", "18.0% on 1 Feb 2027"]
  expect tab.texts(css(".batch dd"))[3] == "1 Feb 2027"
}

test "a pile can be renamed, removed and brought back" {
  tab = open_book(small_book(), "/piles/1")
  use_menu(tab, "Rename")
  tab.type("Name", "Liiteri")
  tab.press("enter")
  expect tab.is_visible(role(:heading, "Liiteri"))

  use_menu(tab, "Remove the pile")
  expect pile_names(tab) == ["Shore"]
  tab.click("Undo")
  expect pile_names(tab) == ["Liiteri", "Shore"]
}

// The chart runs for 394 days and up to 60%, and 1 May is 30 days in.
test "a reading is marked on the chart at its date and its moisture" {
  tab = open_book(small_book(), "/piles/1")
  note_reading(tab, "30", "2026-05-01")
  expect tab.attribute(css(".reading"), "style") == "left: 7.61%; top: 50%;"
}
