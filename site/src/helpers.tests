// Steps and questions that page tests share. Their books come from rules/samples.tests.
import json
import test_tabs { BrowserTab, css, open_blank_tab }

import ./rules/book { Book, read_book }

pub const outside = "Wood that isn't in the book"

pub fn open_book(book: Book, address: Str) -> BrowserTab {
  tab = open_blank_tab()
  tab.store(:local, "firewood-book", json.encode(book))
  tab.visit(address)
  tab
}

pub fn stored_book(tab: BrowserTab) -> Book {
  read_book(tab.stored(:local, "firewood-book") else "") else panic("it can't be read")
}

// Why the open form was refused. It presses nothing.
pub fn refusal(tab: BrowserTab) -> List<Text> { tab.texts(css("dialog .alert")) }

// The tab has to be on Woodpiles.
pub fn pile_names(tab: BrowserTab) -> List<Text> { tab.texts(css(".pile-card h2")) }

// Goes to the overview, and reads each stove's pile and any note that it was chosen.
pub fn burn_next(tab: BrowserTab) -> List<Text> {
  tab.click("Overview")
  tab.texts(css("#burn-next .entry :is(.figure, p.muted)"))
}
