import test_tabs { BrowserTab, css, open_tab }

import ../helpers { open_book }
import ../rules/book { Burn }
import ../rules/days { day_of }
import ../rules/samples {
  add_past_visit, add_range, christmas, march_1, plan_visit, shore_book, small_book,
}

with test_tabs

// In 21 winter days the example's sauna burned 1,680 litres, and in 25 summer days 1,000.
test "the stoves show what they've learned" {
  expect open_tab("/stoves").texts(css("dd"))[..4]
    == ["1.6 baskets", "Learned from 21 days", "0.8 baskets", "Learned from 25 days"]
}

test "a stove says that its figure is partly a guess until seven days are recorded" {
  var book = shore_book(400)
  add_past_visit(edit book, day_of(2027, 2, 6), 1, 25)
  expect open_book(book, "/stoves").texts(css("dd"))
    == ["1.8 baskets", "Partly your guess, with 1 day recorded", "1.0 baskets", "Your guess"]

  add_past_visit(edit book, day_of(2027, 2, 13), 6, 325)
  expect open_book(book, "/stoves").texts(css("dd"))[..2] == ["1.0 baskets", "Learned from 7 days"]
}

test "a new stove goes by its guesses" {
  tab = open_book(small_book(), "/stoves")
  tab.click("Add a stove")
  expect tab.texts(css("dialog p")) == [
    "A guess will do. Until you've recorded 7 days in that season, it stands in for the missing ones.",
  ]
  tab.type("Name", "Fireplace")
  tab.type("It heats the", "Cottage")
  tab.type("Baskets a winter day", "2.5")
  tab.type("Baskets a summer day", "0")
  tab.click("Save")
  expect tab.is_visible("Heats the cottage, with logs up to 40 cm")
  expect tab.texts(css("dd"))[8..] == ["2.5 baskets", "Your guess", "0.0 baskets", "Your guess"]
}

test "editing or removing a stove changes what the piles suit" {
  tab = open_book(small_book(), "/stoves")
  tab.click("Edit Kiuas")
  tab.type("Longest log, cm", "49")
  tab.click("Save")
  tab.click("Remove Range")
  tab.visit("/piles/1")
  expect tab.texts(css(".suitability small")) == ["Too long, as it takes 49 cm"]
}

// The sauna's and the cottage's baskets on the one recorded visit.
fn recorded_baskets(tab: BrowserTab) -> List<Text> {
  tab.click("Visits")
  tab.texts(css("tbody td"))[3..5]
}

test "removing a stove drops what it burned and what it lacked, and Undo brings it back" {
  var book = shore_book(1000)
  add_range(edit book)
  burns = [Burn { stove: 1, litres: 700, pile: none }, Burn { stove: 2, litres: 350, pile: none }]
  last_week = plan_visit(edit book, day_of(2027, 2, 20), 7)
  book.record_visit(last_week, burns, march_1)
  plan_visit(edit book, christmas, 7)
  tab = open_book(book, "/")
  expect tab.texts(css("#next-winter .figure, #spring-cut .figure"))
    == ["Enough", "0.05 m³ short", "0.10 m³"]

  tab.click("Stoves")
  tab.click("Remove Range")
  expect recorded_baskets(tab) == ["14.0", "0.0"]
  tab.click("Overview")
  expect tab.texts(css("#spring-cut .figure")) == ["Nothing"]

  tab.click("Undo")
  expect recorded_baskets(tab) == ["14.0", "7.0"]
}
