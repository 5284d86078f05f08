import test_tabs { css }

import ../helpers { open_book, shore_book, small_book }
import ../rules/days { day_of }

with test_tabs

const portion = "dialog .input input"

test "a split is shown before it's made, and keeps the total" {
  tab = open_book(small_book(), "/piles/2")
  tab.click("Split")
  tab.type(css(portion), "0.2")
  tab.type("Shelter", "Woodshed")
  expect tab.texts(css("figcaption span"))
    == ["Shore: 0.40 m³", "Dry by 3 Sep 2027", "Shore 2: 0.20 m³", "Dry by 25 Jul 2027"]

  tab.click("Move the wood")
  tab.click("Woodpiles")
  expect tab.texts(css(".pile-card strong")) == ["1.00 m³", "0.40 m³", "0.20 m³"]
  expect tab.texts(css(".dryness")) == ["Dry", "Dry by 3 Sep 2027", "Dry by 25 Jul 2027"]
}

test "a split suggests the lowest number that's free, and takes any name" {
  tab = open_book(shore_book(1000), "/piles/1")
  for suggested in ["Shore 2", "Shore 3"] {
    tab.click("Split")
    expect tab.value("Name") == suggested
    tab.click("Move the wood")
  }

  tab.visit("/piles/2")
  tab.click("More for this pile")
  tab.click("Remove the pile")
  tab.visit("/piles/1")
  tab.click("Split")
  expect tab.value("Name") == "Shore 2"

  tab.type("Name", "Shore 3")
  tab.click("Move the wood")
  tab.click("Woodpiles")
  expect tab.texts(css(".pile-card h2")) == ["Shore", "Shore 3", "Shore 3"]
}

test "a pile that's restacked onto another keeps its age, and the page follows it" {
  tab = open_book(small_book(), "/piles/2")
  tab.click("Restack")
  tab.type("To", "Shed")
  tab.click("Move the wood")
  expect tab.address() == "/piles/1"
  expect tab.is_visible("1.60 m³ · Birch and pine, up to 50 cm, in the woodshed")
  expect tab.texts(css(".history")) == [
    "Stacked 1 Apr 2026 in the woodshed.",
    "Stacked 1 Sep 2026 under a cover. Restacked 1 Mar 2027 in the woodshed.",
  ]
  expect tab.texts(css(".batch.series-1 dd")) == ["0.60 m³", "33 cm", "about 46%", "25 Jul 2027"]
}

test "moving all of an uneven amount leaves no crumb behind" {
  var book = small_book()
  book.yard.change_pile(2, pile => pile.burn(25))
  tab = open_book(book, "/piles/2")
  tab.click("Restack")
  tab.click("Move the wood")
  tab.click("Woodpiles")
  expect tab.texts(css(".pile-card strong")) == ["1.00 m³", "0.58 m³"]
}

test "too much wood, or none, is refused with a reason" {
  tab = open_book(small_book(), "/piles/2")
  tab.click("Split")
  tab.type(css(portion), "0.61")
  tab.click("Move the wood")
  expect tab.texts(css("dialog .alert")) == ["There isn't that much wood in the pile."]
  tab.type(css(portion), "")
  tab.click("Move the wood")
  expect tab.texts(css("dialog .alert")) == ["Say how much wood to move."]
  tab.press("escape")
  expect tab.is_disabled("Undo") and tab.count(css("dialog[open]")) == 0
}

test "each batch gives the amount in its own field, on the date that was typed" {
  var book = small_book()
  _ = book.yard.restack(2, [600], :onto(1), day_of(2026, 10, 1))
  tab = open_book(book, "/piles/1")
  tab.click("Split")
  birch = css("dialog form > label:nth-of-type(1) input")
  pine = css("dialog form > label:nth-of-type(2) input")
  expect tab.value(birch) == "0.50" and tab.value(pine) == "0.30"

  tab.type(birch, "0.1")
  tab.type(pine, "0.45")
  tab.type("Shelter", "Uncovered")
  tab.type("Moved on", "2027-01-15")
  tab.click("Move the wood")
  amounts = css(".batch dl > :first-child dd")
  expect tab.texts(amounts) == ["0.90 m³", "0.15 m³"]

  tab.visit("/piles/3")
  expect tab.texts(amounts) == ["0.10 m³", "0.45 m³"]
  expect tab.texts(css(".history")) == [
    "Stacked 1 Apr 2026 in the woodshed. Restacked 15 Jan 2027 in the open.",
    "Stacked 1 Sep 2026 under a cover. Restacked 1 Oct 2026 in the woodshed. "
      + "Restacked 15 Jan 2027 in the open.",
  ]
}
