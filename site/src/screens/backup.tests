import test_tabs { BrowserTab, css, open_blank_tab, open_tab }

import ../helpers { open_book, pile_names }
import ../rules/days { day_of }
import ../rules/samples { small_book }

with test_tabs

fn open_file(tab: BrowserTab, contents: Str) {
  tab.add_file("book.json", "application/json", contents.bytes)
  tab.type("Open a backup", "book.json")
}

test "the example gives way to an empty book, which stays after a reload" {
  tab = open_tab("/")
  tab.click("Start my own book")
  tab.reload()
  tab.click("Woodpiles")
  expect pile_names(tab).is_empty() and not tab.is_visible("Start my own book")
}

test "an example that has been changed is asked about, and can be kept" {
  tab = open_tab("/stoves")
  tab.click("Remove Kitchen range")
  tab.click("Start my own book")
  tab.click("Cancel")
  tab.click("Keep this one as mine")
  tab.click("Woodpiles")
  expect pile_names(tab).size == 5 and not tab.is_visible("Start my own book")
}

test "a backup brings back a book that was emptied" {
  tab = open_book(small_book(), "/settings")
  tab.click("Save a backup")
  backup = tab.downloads()[0]
  expect backup.name == "firewood-book-2027-03-01.json"
  tab.click("Start an empty book")
  tab.click("Replace it")
  tab.click("Woodpiles")
  expect pile_names(tab).is_empty()

  tab.click("Settings")
  open_file(tab, backup.text())
  tab.click("Replace it")
  tab.click("Woodpiles")
  expect pile_names(tab) == ["Shed", "Shore"]
}

test "a backup keeps a sawing" {
  var book = small_book()
  _ = book.yard.saw(1, [1000], 25, :onto(1), day_of(2027, 2, 1), day_of(2027, 3, 1))
  tab = open_book(book, "/settings")
  tab.click("Save a backup")

  phone = open_tab("/settings", browser: "phone")
  open_file(phone, tab.downloads()[0].text())
  phone.visit("/piles/1")
  expect phone.texts(css(".history"))
    == ["Stacked 1 Apr 2026 in the woodshed. Sawn from 50 to 25 cm on 1 Feb 2027."]
}

test "a file that isn't a book changes nothing" {
  tab = open_book(small_book(), "/settings")
  open_file(tab, "\{}")
  expect tab.is_visible("That file isn't a firewood book, so nothing was changed.")
  tab.click("Woodpiles")
  expect pile_names(tab) == ["Shed", "Shore"]
}

test "a saved book that can't be read is reported, and set aside before it's saved over" {
  tab = open_blank_tab()
  tab.store(:local, "firewood-book", "scribbles")
  tab.visit("/stoves")
  expect tab.has_text(css(".alert"), "can't be read")
  tab.click("Remove Kitchen range")
  expect tab.stored(:local, "firewood-book.unread") == "scribbles"
}

test "a change doesn't overwrite one from a tab that this one hasn't heard from" {
  tab = open_book(small_book(), "/stoves")
  var theirs = small_book()
  theirs.yard.remove(1)
  tab.store(:local, "firewood-book", json.encode(theirs), is_heard: false)
  tab.click("Remove Range")
  expect tab.is_visible("The book has just been changed in another tab. Please try again.")
  expect tab.is_visible("Remove Range")
  tab.click("Woodpiles")
  expect pile_names(tab) == ["Shore"]
}

test "Undo and Redo don't overwrite a change from a tab that this one hasn't heard from" {
  button = each("Undo", "Redo")
  tab = open_book(small_book(), "/stoves")
  tab.click("Remove Range")
  if button == "Redo" { tab.click("Undo") }

  var theirs = small_book()
  theirs.yard.remove(1)
  tab.store(:local, "firewood-book", json.encode(theirs), is_heard: false)
  tab.click(button)
  tab.reload()
  tab.click("Woodpiles")
  expect pile_names(tab) == ["Shore"]
}
