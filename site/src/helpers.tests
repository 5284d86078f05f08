// Steps and questions that page tests share. Their books come from rules/samples.tests.
import json
import test_tabs { BrowserTab, open_blank_tab }

import ./rules/book { Book }

pub fn open_book(book: Book, address: Str) -> BrowserTab {
  tab = open_blank_tab()
  tab.store(:local, "firewood-book", json.encode(book))
  tab.visit(address)
  tab
}
