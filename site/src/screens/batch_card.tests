// Each control on a card has to reach that card's batch, so these use the middle one of three.
import json
import test_tabs { BrowserTab, css }

import ../helpers { open_book }
import ../rules/book { Book }
import ../rules/days { day_of }
import ../rules/samples { small_book }
import ../rules/wood { Wood }

with test_tabs

// The shed has 1,000 litres of birch, 300 of alder and 200 of aspen, each measured on 1 February.
fn three_batch_book() -> Book {
  var book = small_book()
  book.yard.change_pile(1, pile => {
    birch = pile.batches[0].wood
    pile.add(Batch(Wood { ..birch, species: :alder }, 300, :shed))
    pile.add(Batch(Wood { ..birch, species: :aspen }, 200, :shed))
    for i in 0..3 { pile.batches[i].measure(day_of(2027, 2, 1), 160 + i * 10) }
  })

  book
}

fn press_on_alder(tab: BrowserTab, button: Str) {
  tab.click(css(".batch.series-1 button", text: button))
}

fn readings(tab: BrowserTab) -> List<List<Text>> {
  List.filled_by(3, i => tab.texts(css(".batch.series-{i} .readings span")))
}

fn amounts(tab: BrowserTab) -> List<Text> { tab.texts(css(".batch dl > :first-child dd")) }

test "a reading is saved to the batch that was measured, and to no other" {
  tab = open_book(three_batch_book(), "/piles/1")
  press_on_alder(tab, "Add a reading")
  tab.type("Moisture, %", "31.5")
  tab.click("Save")
  tab.reload()
  expect readings(tab) == [
    ["16.0% on 1 Feb 2027"],
    ["17.0% on 1 Feb 2027", "31.5% on 1 Mar 2027"],
    ["18.0% on 1 Feb 2027"],
  ]
  expect tab.texts(css(".batch dl > :nth-child(3) dd"))
    == ["about 16%", "31.5% measured", "about 18%"]
  expect tab.texts(css(".suitability small"))[0] == "Fits, but isn't dry yet"
}

test "a reading is removed from its own batch" {
  tab = open_book(three_batch_book(), "/piles/1")
  tab.click(css(".batch.series-1 .readings button"))
  expect readings(tab) == [["16.0% on 1 Feb 2027"], [], ["18.0% on 1 Feb 2027"]]
}

test "a correction changes its own batch" {
  tab = open_book(three_batch_book(), "/piles/1")
  press_on_alder(tab, "Correct")
  tab.type("Amount, stacked m³", "0.45")
  tab.click("Save")
  expect amounts(tab) == ["1.00 m³", "0.45 m³", "0.20 m³"]
  expect tab.texts(css(".batch h3")) == ["Birch koivu", "Alder leppä", "Aspen haapa"]
}

test "removing a batch leaves the others" {
  tab = open_book(three_batch_book(), "/piles/1")
  press_on_alder(tab, "Remove")
  expect amounts(tab) == ["1.00 m³", "0.20 m³"]
}

test "a form doesn't go on to another batch when a tab that wasn't heard from has removed one" {
  tab = open_book(three_batch_book(), "/piles/1")
  tab.click(css(".batch.series-2 .readings button"))
  press_on_alder(tab, "Add a reading")
  tab.type("Moisture, %", "31.5")

  var theirs = three_batch_book()
  theirs.yard.change_pile(1, pile => _ = pile.batches.remove(0))
  tab.store(:local, "firewood-book", json.encode(theirs), is_heard: false)
  tab.click("Save")
  expect tab.count(css("dialog[open]")) == 0 and tab.is_disabled("Undo")
  expect tab.texts(css(".readings span")) == ["17.0% on 1 Feb 2027", "18.0% on 1 Feb 2027"]
}

// The window is tall, so that the page doesn't scroll when it gets shorter.
test "a double click on Remove doesn't remove the next batch too" {
  tab = open_book(three_batch_book(), "/piles/1")
  tab.resize(1200, 2000)
  tab.double_click(css(".batch.series-0 button", text: "Remove"))
  expect amounts(tab) == ["0.30 m³", "0.20 m³"]
}
