import test_tabs { BrowserTab, css, wait }

import ../helpers { book_with_visit, open_book, plan_visit, shore_book }
import ../rules/days { day_of }

with test_tabs

fn open_overview() -> BrowserTab { open_book(book_with_visit(day_of(2027, 12, 20), 7), "/") }

fn look_at(tab: BrowserTab, day: Int) { tab.type("Look ahead", "{day - day_of(2027, 3, 1)}") }

test "looking ahead shows the piles drying, and then being burned" {
  tab = open_overview()
  look_at(tab, day_of(2027, 9, 2))
  expect tab.texts(css(".standing")) == ["1.00 m³, dry", "0.60 m³, drying"]
  expect tab.texts(css(".flag")) == ["Kiuas"] and tab.count(css(".log.dry")) == 20

  look_at(tab, day_of(2027, 9, 3))
  expect tab.texts(css(".when > *")) == ["3 Sep 2027", "1.60 m³ dry, 0.00 m³ drying"]
  expect tab.texts(css(".flag")) == ["Kiuas", "Range"] and tab.count(css(".log.dry")) == 32

  look_at(tab, day_of(2028, 1, 1))
  expect tab.texts(css(".standing")) == ["0.30 m³, dry", "All burned"]
  expect tab.texts(css(".flag")) == ["Kiuas"] and tab.count(css(".log")) == 6
}

test "a pile shrinks through a visit, a day at a time" {
  var book = shore_book(1000)
  plan_visit(edit book, day_of(2027, 12, 20), 3)
  tab = open_book(book, "/")
  for (date, left) in [(20, "1.00"), (21, "0.90"), (22, "0.80"), (23, "0.70"), (24, "0.70")] {
    look_at(tab, day_of(2027, 12, date))
    expect tab.texts(css(".standing")) == ["{left} m³, dry"]
  }
}

test "playing runs to the end of the plan, and the slider interrupts it" {
  tab = open_overview()
  tab.click("Play the seasons")
  wait(1s)
  look_at(tab, day_of(2027, 3, 1))
  wait(1s)
  expect tab.texts(css(".when strong")) == ["Today"]

  tab.click("Play the seasons")
  wait(20s)
  expect tab.texts(css(".when strong")) == ["30 Apr 2029"] and tab.is_visible("Play the seasons")
}
