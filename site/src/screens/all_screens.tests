// The advice is proved, but only for the book and the day that it's given. These check that each
// screen gives it the right ones, by asking them all about the same pile.
import test_tabs { BrowserTab, css, wait }

import ../helpers { open_book }
import ../rules/book { Book }
import ../rules/days { day_of }
import ../rules/samples { small_book }
import ../rules/wood { Wood }

with test_tabs

data Said { burn_next: List<Text>, flags: List<Text>, for_range: Text, badge: Text, dry_from: Text }

// Starts and ends on the overview. The last three are about the shore's pine.
fn ask_every_screen(tab: BrowserTab) -> Said {
  burn_next = tab.texts(css("#burn-next .figure"))
  flags = tab.texts(css(".flag"))
  tab.click(css(`.scene a[href="/piles/2"]`))
  said = Said {
    burn_next,
    flags,
    for_range: tab.texts(css(".suitability small"))[1],
    badge: tab.texts(css(".dryness"))[0],
    dry_from: tab.texts(css(".batch dd"))[3],
  }

  tab.click("Overview")
  said
}

fn held_back(until: Str) -> Said {
  Said {
    burn_next: ["Shed", "Nothing yet"],
    flags: ["Kiuas"],
    for_range: "Fits, but isn't dry yet",
    badge: "Dry by {until}",
    dry_from: until,
  }
}

fn offered(since: Str) -> Said {
  Said {
    burn_next: ["Shed", "Shore"],
    flags: ["Kiuas", "Range"],
    for_range: "Ready to burn",
    badge: "Dry",
    dry_from: since,
  }
}

// From 20.1% on 10 February, the pine is dry on 3 March.
fn nearly_dry_book() -> Book {
  var book = small_book()
  book.yard.change_pile(2, pile => pile.batches[0].measure(day_of(2027, 2, 10), 201))
  book
}

test "no screen offers a pile on the day before its dry date, and all do on the day" {
  tab = open_book(nearly_dry_book(), "/")
  wait(24h)
  expect ask_every_screen(tab) == held_back("3 Mar 2027")
  wait(24h)
  expect ask_every_screen(tab) == offered("3 Mar 2027")
}

test "every screen goes by the family's own limit" {
  var book = nearly_dry_book()
  book.rates.dry_percent = 21
  expect ask_every_screen(open_book(book, "/")) == offered("10 Feb 2027")
}

// At the usual rates the pine would have been dry since 3 March.
test "every screen goes by the family's own speeds" {
  var book = nearly_dry_book()
  book.rates.species[:pine] = 0
  tab = open_book(book, "/")
  wait(48h)
  expect ask_every_screen(tab) == Said { ..held_back("Not at these rates"), badge: "Not drying" }
}

test "the sauna is given the long logs, though the short ones are older" {
  var book = small_book()
  book.yard.change_pile(2, pile => {
    pile.batches[0].correct(Wood { ..pile.batches[0].wood, stacked_on: day_of(2024, 4, 1) }, 600)
  })

  tab = open_book(book, "/")
  expect tab.texts(css("#burn-next .figure")) == ["Shed", "Shore"]
  expect tab.texts(css(`a[href="/piles/1"] .flag`)) == ["Kiuas"]
  expect tab.texts(css(`a[href="/piles/2"] .flag`)) == ["Range"]
}
