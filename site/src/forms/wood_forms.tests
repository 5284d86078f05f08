import test_tabs { BrowserTab, css, open_tab }

import ../helpers { open_book, pile_names }
import ../rules/samples { small_book }

with test_tabs

fn begin_a_pile() -> BrowserTab {
  tab = open_book(small_book(), "/piles")
  tab.click("Add a pile")
  tab.type("Name", " Boathouse ")
  tab.type("Amount, stacked m³", "1.25")
  tab
}

test "a new pile is listed with its dry date, and is still there after a reload" {
  tab = begin_a_pile()
  tab.type("Shelter", "Uncovered")
  tab.type("Split and stacked on", "2026-04-01")
  tab.click("Add the pile")
  tab.reload()
  expect pile_names(tab) == ["Shed", "Shore", "Boathouse"]
  expect tab.texts(css(".dryness")) == ["Dry", "Dry by 3 Sep 2027", "Dry by 2 Aug 2027"]
  expect tab.is_visible("2.85 m³ stacked, of which 1.00 m³ is in dry piles")
}

test "a tape measure gives the amount, until one is typed" {
  tab = begin_a_pile()
  tab.click("Work out the amount with a tape measure")
  tab.type("Width of the pile, m", "3")
  tab.type("Height of the pile, m", "1.5")
  expect tab.value("Amount, stacked m³") == "1.49"
  tab.type("Log length, cm", "50")
  expect tab.value("Amount, stacked m³") == "2.25"

  tab.type("Amount, stacked m³", "2.10")
  tab.type("Log length, cm", "40")
  expect tab.value("Amount, stacked m³") == "2.10"
}

test "a pile with a mistake in it isn't added" {
  (field, mistake) = each(
    ("Name", "  "),
    ("Amount, stacked m³", "0"),
    ("Log length, cm", "3"),
    ("Split and stacked on", "2027-03-02"),
    ("Split and stacked on", "0026-04-01"),
  )
  tab = begin_a_pile()
  tab.type(field, mistake)
  tab.click("Add the pile")
  tab.click("Cancel")
  expect pile_names(tab) == ["Shed", "Shore"]
}

test "Undo takes a change back, and Redo makes it again" {
  tab = begin_a_pile()
  tab.click("Add the pile")
  tab.click("Undo")
  expect pile_names(tab) == ["Shed", "Shore"] and tab.is_disabled("Undo")
  tab.click("Redo")
  expect pile_names(tab) == ["Shed", "Shore", "Boathouse"]
}

test "a change in another tab closes an open form, and can't be undone from this one" {
  first = begin_a_pile()
  first.click("Add the pile")
  first.click("Add a pile")

  second = open_tab("/piles")
  second.click("Add a pile")
  second.type("Name", "Attic")
  second.type("Amount, stacked m³", "1")
  second.click("Add the pile")

  expect first.count(css("dialog[open]")) == 0 and first.is_disabled("Undo")
  expect pile_names(first) == ["Shed", "Shore", "Boathouse", "Attic"]
}
