import test_tabs { BrowserTab, css }

import ../helpers { open_book }
import ../rules/days { day_of }
import ../rules/samples { book_with_visit, small_book }

with test_tabs

fn slide(tab: BrowserTab, label: Str, percent: Int) {
  tab.type(css(`input[aria-label="` + label + `"]`), "{percent}")
  tab.press("tab")
}

fn shore(tab: BrowserTab) -> Text { tab.texts(css(".dryness"))[1] }

test "each kind of rate moves the dry date, and Reset puts it back" {
  tab = open_book(small_book(), "/settings")
  slide(tab, "Top covered", 100)
  expect shore(tab) == "Dry by 20 Jul 2027"
  tab.click("Undo")

  slide(tab, "Dry at", 25)
  expect shore(tab) == "Dry by 29 Jun 2027"
  slide(tab, "Jun", 0)
  expect shore(tab) == "Dry by 1 Aug 2027"
  slide(tab, "Pine", 0)
  expect shore(tab) == "Not drying"

  tab.click("Reset")
  expect shore(tab) == "Dry by 3 Sep 2027" and tab.is_disabled("Reset")
}

test "planning for one winter, or for planned visits only, leaves less to cut" {
  tab = open_book(book_with_visit(day_of(2027, 12, 20), 7), "/settings")
  if each(true, false) {
    tab.type("Cut enough in spring for", "1 winter")
  } else {
    tab.click("Expect the usual visits too")
  }

  tab.click("Overview")
  expect tab.texts(css("#spring-cut .figure")) == ["0.10 m³"]
}
