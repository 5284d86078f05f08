import test_tabs { css }

import ../helpers { open_book }
import ../rules/days { day_of }
import ../rules/samples { book_with_visit }

with test_tabs

test "the table and the bars follow the stock through two Christmases" {
  tab = open_book(book_with_visit(day_of(2027, 12, 20), 7), "/")
  tab.click("The numbers, month by month")
  expect tab.texts(css("td")).chunks(6).map(row => row.join(" | ")) == [
    "December 2027 | 7 | 1.60 | 0.00 | 1.40 | 0.10",
    "December 2028 | 7 | 0.30 | 0.00 | 1.40 | 1.10",
  ]

  // The chart's top is 2 m³.
  expect tab.count(css(".bar")) == 26
  march = `.bar[data-tip="March 2027: 1.00 m³ dry, 0.60 m³ drying"]`
  expect tab.attribute(css("{march} .dry"), "style") == "height: 50%;"
  expect tab.attribute(css("{march} .drying"), "style") == "height: 30%;"
  expect tab.attribute(css(`.bar[data-tip^="December 2028"] .short`), "style") == "height: 55%;"
}
