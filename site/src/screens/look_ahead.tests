import test_tabs { BrowserTab, css, wait }

import ../helpers { open_book }
import ../rules/book { Book }
import ../rules/days { day_of }
import ../rules/samples {
  add_batch, add_pile, add_range, book_with_visit, kiuas_book, long_ago, plan_visit, shore_book,
  with_two_weeks,
}

with test_tabs

fn open_overview() -> BrowserTab { open_book(book_with_visit(day_of(2027, 12, 20), 7), "/") }

fn look_at(tab: BrowserTab, day: Int) { tab.type("Look ahead", "{day - day_of(2027, 3, 1)}") }

test "looking ahead shows the piles drying, and then being burned" {
  tab = open_overview()
  look_at(tab, day_of(2027, 9, 2))
  expect tab.texts(css(".standing")) == ["1.00 m³, dry", "0.60 m³, drying"]
  expect tab.texts(css(".flag")) == ["Kiuas"] and tab.count(css(".log.dry")) == 20

  look_at(tab, day_of(2027, 9, 3))
  expect tab.texts(css(".when > *")) == ["3 Sep 2027", "1.60 m³ dry, 0.00 m³ drying"]
  expect tab.texts(css(".flag")) == ["Kiuas", "Range"] and tab.count(css(".log.dry")) == 32

  look_at(tab, day_of(2028, 1, 1))
  expect tab.texts(css(".standing")) == ["0.30 m³, dry", "All burned"]
  expect tab.texts(css(".flag")) == ["Kiuas"] and tab.count(css(".log")) == 6
}

test "a pile shrinks through a visit, a day at a time" {
  var book = shore_book(1000)
  plan_visit(edit book, day_of(2027, 12, 20), 3)
  tab = open_book(book, "/")
  for (date, left) in [(20, "1.00"), (21, "0.90"), (22, "0.80"), (23, "0.70"), (24, "0.70")] {
    look_at(tab, day_of(2027, 12, date))
    expect tab.texts(css(".standing")) == ["{left} m³, dry"]
  }
}

test "playing runs to the end of the plan, and the slider interrupts it" {
  tab = open_overview()
  tab.click("Play the seasons")
  wait(1s)
  look_at(tab, day_of(2027, 3, 1))
  wait(1s)
  expect tab.texts(css(".when strong")) == ["Today"]

  tab.click("Play the seasons")
  wait(20s)
  expect tab.texts(css(".when strong")) == ["30 Apr 2029"] and tab.is_visible("Play the seasons")
}

// Each pile's flags, name and amount.
fn scene(tab: BrowserTab) -> List<Text> { tab.texts(css(".scene :is(.flag, strong, .standing)")) }

// Kiuas burns the last of Shore's 50 cm logs on 12 March, and that leaves only 33 cm wood there.
fn mixed_shore_book(short_litres: Int) -> Book {
  var book = shore_book(700, stacked_on: day_of(2024, 4, 1), length: 50)
  add_range(edit book)
  add_batch(edit book, short_litres, day_of(2025, 4, 1))
  add_pile(edit book, 700, day_of(2025, 5, 1), name: "Porch")
  with_two_weeks(book)
}

test "a small stove goes to a pile on the very day that its long logs are gone" {
  tab = open_book(mixed_shore_book(700), "/")
  expect tab.texts(css("h1, #next-winter .figure"))
    == ["The sauna is 0.30 m³ short for next winter", "0.30 m³ short", "0.40 m³ short"]

  look_at(tab, day_of(2027, 3, 12))
  expect scene(tab) == ["Kiuas", "Shore", "0.80 m³, dry", "Range", "Porch", "0.10 m³, dry"]
  look_at(tab, day_of(2027, 3, 13))
  expect scene(tab) == ["Kiuas", "Range", "Shore", "0.60 m³, dry", "Porch", "0.10 m³, dry"]
}

test "no cut or job is advised for wood that burning will uncover" {
  tab = open_book(mixed_shore_book(1400), "/")
  expect tab.texts(css("#spring-cut :is(.figure, .alert), #next-job")) == ["Nothing"]
}

test "a pile is as old as the wood that's left in it" {
  var book = shore_book(200, stacked_on: day_of(2023, 4, 1))
  add_batch(edit book, 1000, day_of(2025, 4, 1))
  add_pile(edit book, 1000, day_of(2024, 4, 1), name: "Porch")
  plan_visit(edit book, day_of(2027, 3, 6), 2)
  tab = open_book(book, "/")
  look_at(tab, day_of(2027, 3, 8))
  expect scene(tab) == ["Shore", "1.00 m³, dry", "Kiuas", "Porch", "1.00 m³, dry"]
}

test "of two batches of one age, the picture loses the one that's listed first" {
  var book = shore_book(200)
  add_batch(edit book, 200, day_of(2025, 4, 1), species: :pine)
  plan_visit(edit book, day_of(2027, 3, 6), 2)
  tab = open_book(book, "/")
  look_at(tab, day_of(2027, 3, 8))
  expect tab.count(css(".log")) == 4 and tab.count(css(".log.pine")) == 4
}

fn logs_by_species(tab: BrowserTab) -> List<Int> {
  ["birch", "alder", "pine"].map(species => Int(tab.count(css(".log.{species}"))))
}

test "the picture loses a pile's oldest batches first, wherever they're listed" {
  var book = kiuas_book()
  add_pile(edit book, 2000, day_of(2025, 4, 1), species: :pine, name: "Shore")
  add_batch(edit book, 3000, long_ago, length: 50)
  add_batch(edit book, 1000, long_ago, species: :alder)
  plan_visit(edit book, day_of(2027, 3, 6), 35)
  tab = open_book(book, "/")
  expect tab.texts(css("#burn-next .entry p"))
    == ["Pine, birch and alder, up to 50 cm, 6.00 m³ left"]
  expect logs_by_species(tab) == [60, 20, 40]

  look_at(tab, day_of(2027, 4, 5))
  expect tab.texts(css(".standing")) == ["3.00 m³, dry"] and logs_by_species(tab) == [0, 20, 40]
  look_at(tab, day_of(2027, 4, 10))
  expect tab.texts(css(".standing")) == ["2.50 m³, dry"] and logs_by_species(tab) == [0, 10, 40]
}
