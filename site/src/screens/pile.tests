import test_tabs { css }

import ../helpers { open_book }
import ../rules/samples { small_book }

with test_tabs

test "a pile's page gives its moisture, its dry date and the stoves that it suits" {
  tab = open_book(small_book(), "/piles")
  tab.click("Shed")
  expect tab.texts(css(".batch dd")) == ["1.00 m³", "50 cm", "about 20%", "19 Sep 2026"]
  expect tab.texts(css(".suitability small")) == ["Ready to burn", "Too long, as it takes 33 cm"]
  expect tab.count(css(".log.birch.dry")) == 20 and tab.count(css(".log")) == 20

  tab.visit("/piles/2")
  expect tab.texts(css(".suitability small"))
    == ["Fits, but isn't dry yet", "Fits, but isn't dry yet"]
  expect tab.count(css(".log.pine.green")) == 12
}

// The chart runs for 394 days and up to 60%. Today is its 334th day, when the wood is at 19.02%.
test "the drying chart's line runs from fresh wood to today's estimate" {
  tab = open_book(small_book(), "/piles/1")
  points = (tab.attribute(css("polyline.past"), "points") else "").words().list()
  expect points.size == 335 and points[0] == "0,25" and points[334] == "84.77,68.3"
}

test "an address for a pile that isn't there says so" {
  expect open_book(small_book(), "/piles/7").is_visible("This pile is no longer in the book")
}
