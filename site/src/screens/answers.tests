// The overview's cards for the next job and the spring cut.
import test_tabs { BrowserTab, css }

import ../helpers { open_book, stored_book }
import ../rules/book { Book }
import ../rules/days { day_of }
import ../rules/samples {
  add_batch, add_pile, add_range, add_stove, last_month, long_ago, plan_visit, shore_book,
  with_two_weeks,
}
import ../rules/wood { Batch, Wood }

with test_tabs

fn job_card(tab: BrowserTab) -> List<Text> { tab.texts(css("#next-job .figure, #next-job p")) }

// The total to cut, and then each stove's wood to buy.
fn cut_and_buy(tab: BrowserTab) -> List<Text> {
  tab.texts(css("#spring-cut .figure, #spring-cut .alert"))
    .map(text => text.split_text(". ").list().last() else "")
}

fn do_the_job(tab: BrowserTab, button: Str) {
  tab.click("Record this job")
  tab.click(button)
  expect tab.address() == "/" and tab.count(css("dialog[open]")) == 0
}

fn piles(tab: BrowserTab) -> List<Text> {
  tab.click("Woodpiles")
  tab.texts(css(".pile-card h2, .pile-card strong, .pile-card .dryness"))
}

test "dry metre logs are sawn, in place of buying and cutting" {
  tab = open_book(with_two_weeks(shore_book(6000, stacked_on: long_ago, length: 100)), "/")
  expect cut_and_buy(tab) == ["0.70 m³", "Buy 0.70 m³ of dry wood."]
  expect job_card(tab) == [
    "Saw 1.40 m³ to 50 cm",
    "Take it from the 100 cm birch stacked 1 Apr 2024 in Shore, and stack it as a new pile in the woodshed.",
    "That leaves nothing to buy or cut.",
  ]

  do_the_job(tab, "Saw the wood")
  expect tab.texts(css("h1")) == ["The sauna has enough for next winter"]
  expect cut_and_buy(tab) == ["Nothing"] and job_card(tab).is_empty()
  expect piles(tab) == ["Shore", "4.60 m³", "Dry", "Shore 2", "1.40 m³", "Dry"]
}

test "two fresh baskets are moved off a dry pile, which is less work than moving the dry wood" {
  var book = with_two_weeks(shore_book(4000, stacked_on: long_ago))
  add_batch(edit book, 100, last_month)
  tab = open_book(book, "/")
  expect cut_and_buy(tab) == ["Nothing", "Buy 0.70 m³ of dry wood."]
  expect job_card(tab) == [
    "Move 0.10 m³",
    "Take it from the 33 cm birch stacked 1 Feb 2027 in Shore, and stack it as a new pile in the woodshed.",
    "That leaves nothing to buy or cut.",
  ]

  do_the_job(tab, "Move the wood")
  expect cut_and_buy(tab) == ["Nothing"] and job_card(tab).is_empty()
  expect piles(tab)[..5] == ["Shore", "4.00 m³", "Dry", "Shore 2", "0.10 m³"]
}

test "uncovered wood is put under a roof in time for winter" {
  tab = open_book(with_two_weeks(shore_book(2000, stacked_on: last_month, shelter: :open)), "/")
  expect cut_and_buy(tab) == ["0.70 m³", "Buy 0.70 m³ of dry wood."]
  expect job_card(tab)[0] == "Move 0.70 m³"
  expect job_card(tab)[2] == "That leaves 0.70 m³ to buy and nothing to cut."

  do_the_job(tab, "Move the wood")
  expect cut_and_buy(tab) == ["Nothing", "Buy 0.70 m³ of dry wood."] and job_card(tab).is_empty()
  expect piles(tab)[3..] == ["Shore 2", "0.70 m³", "Dry by 5 Aug 2027"]
}

test "the sauna's December wood isn't sawn for the range" {
  var book = with_two_weeks(shore_book(1400, stacked_on: long_ago, length: 50))
  add_range(edit book)
  tab = open_book(book, "/")
  expect cut_and_buy(tab) == ["0.70 m³", "Buy 0.70 m³ of dry wood."] and job_card(tab).is_empty()
}

test "what the sauna can spare is sawn for the range" {
  var book = with_two_weeks(shore_book(2100, stacked_on: long_ago, length: 50))
  add_range(edit book)
  tab = open_book(book, "/")
  expect job_card(tab)[0] == "Saw 0.70 m³ to 33 cm"
  expect job_card(tab)[2] == "That leaves nothing to buy and 0.70 m³ to cut."

  do_the_job(tab, "Saw the wood")
  expect tab.texts(css("h1")) == ["The sauna has enough for next winter"]
  expect cut_and_buy(tab) == ["0.70 m³"] and job_card(tab).is_empty()
}

test "a job that empties its pile stays on the overview, where the next one appears" {
  var book = with_two_weeks(shore_book(1000, stacked_on: long_ago, length: 100))
  _ = book.yard.stack("Shore 2", :open, book.yard.pile(1).batches[0].wood, 500)
  tab = open_book(book, "/")
  tab.click("Record this job")
  expect tab.value("Name") == "Shore 3"
  tab.click("Cancel")

  do_the_job(tab, "Saw the wood")
  expect job_card(tab)[0] == "Saw 0.40 m³ to 50 cm"
  do_the_job(tab, "Saw the wood")
  expect job_card(tab).is_empty()
  tab.click("Undo")
  expect job_card(tab)[0] == "Saw 0.40 m³ to 50 cm"
}

test "a job's form can be changed, and the next job is what's then left to do" {
  tab = open_book(with_two_weeks(shore_book(6000, stacked_on: long_ago, length: 100)), "/")
  expect job_card(tab)[0] == "Saw 1.40 m³ to 50 cm"
  tab.click("Record this job")
  tab.type(css("dialog .input input"), "0.70")
  tab.type("New length of the longest piece, cm", "33")
  tab.click("Saw the wood")
  expect tab.texts(css("h1")) == ["The sauna is 0.70 m³ short for next winter"]
  expect job_card(tab)[0] == "Saw 0.70 m³ to 50 cm"
  expect job_card(tab)[2] == "That leaves nothing to buy or cut."

  tab.click("Woodpiles")
  expect tab.texts(css(".pile-card :is(h2, strong, p)")) == [
    "Shore",
    "5.30 m³",
    "Birch, 100 cm, in the woodshed",
    "Shore 2",
    "0.70 m³",
    "Birch, 33 cm, in the woodshed",
  ]
}

// Each of these batches shows as 1.40 m³.
test "a job's form takes just its litres, though the batch is a little more or less" {
  (in_batch, afterward) = each((1403, "3 1400"), (1397, "1397"))
  tab = open_book(with_two_weeks(shore_book(in_batch, stacked_on: long_ago, length: 100)), "/")
  do_the_job(tab, "Saw the wood")
  saved = stored_book(tab)
  expect saved.yard.piles.values().map(pile => "{pile.litres()}").join(" ") == afterward
}

test "the job is beside the spring cut, and fits a phone" {
  tab = open_book(with_two_weeks(shore_book(6000, stacked_on: long_ago, length: 100)), "/")
  tab.resize(1280, 900)
  expect tab.bounding_box(css("#next-job")).y == tab.bounding_box(css("#spring-cut")).y
  tab.resize(360, 740)
  expect not tab.overflows_horizontally(css("html"))
}

// Only Shore is big enough for two stoves' week in March, and 40 cm is the longest that two take.
test "the job is found among 30 piles of three batches, for four stoves" {
  var book = with_two_weeks(shore_book(1400, stacked_on: long_ago, length: 100))
  for longest_log in [25, 30, 40] { add_stove(edit book, :cottage, longest_log) }

  for i in 2..=30 {
    wood = Wood { species: :aspen, length: 100, stacked_on: long_ago + i }
    id = book.yard.stack("Pile {i}", :covered, wood, 1000)
    for length in [80, 90] {
      book.yard.change_pile(id, pile => pile.add(Batch(Wood { ..wood, length }, 1000, :covered)))
    }
  }

  tab = open_book(book, "/")
  expect job_card(tab)[0] == "Saw 1.40 m³ to 40 cm"
  expect job_card(tab)[2] == "That leaves 1.40 m³ to buy and 2.80 m³ to cut."
}

const may_need_more = "With a pile chosen to use up first, you may need more. Look again once the new wood is in the book."

fn warns_of_choice(tab: BrowserTab) -> Bool { tab.texts(css("#spring-cut p")).has(may_need_more) }

// Pile 1 is Shore, which both stoves can burn, and pile 2 is Shed, which only Kiuas can.
fn shore_and_shed(arrives: Int) -> Book {
  var book = shore_book(1400)
  add_range(edit book)
  add_pile(edit book, 2000, long_ago, length: 50, name: "Shed")
  plan_visit(edit book, arrives, 10)
  book
}

test "with a chosen pile, the cut's card says that what I'm told to buy may be too little" {
  var book = shore_and_shed(day_of(2027, 3, 6))
  book.stoves[0].use_first = 1
  first = open_book(book, "/")
  expect cut_and_buy(first) == ["Nothing", "Buy 0.30 m³ of dry wood."] and warns_of_choice(first)

  add_pile(edit book, 300, long_ago, name: "Bought")
  again = open_book(book, "/")
  expect cut_and_buy(again) == ["Nothing", "Buy 0.20 m³ of dry wood."] and warns_of_choice(again)
}

test "the cut's card gives no warning if a choice leaves nothing to get, or if there's no choice" {
  var book = shore_and_shed(day_of(2027, 3, 6))
  book.stoves[0].use_first = 2
  chosen = open_book(book, "/")
  expect cut_and_buy(chosen) == ["Nothing"] and not warns_of_choice(chosen)

  book.stoves[0].use_first = none
  book.yard.remove(2)
  short = open_book(book, "/")
  expect cut_and_buy(short) == ["Nothing", "Buy 0.30 m³ of dry wood.", "Buy 0.30 m³ of dry wood."]
  expect not warns_of_choice(short)
}

// In March the range's shortage has to be bought, and in December it can be cut.
test "the cut's card warns just when any stove has a choice and there's anything to get" {
  set_time_limit(120s)
  chooser = each(none, some(0), some(1))
  (month, in_shore, asks) = each((3, 999, true), (12, 999, true), (12, 2000, false))
  var book = shore_and_shed(day_of(2027, month, 6))
  book.yard.change_pile(1, pile => pile.batches[0].litres = in_shore)
  if chooser is some(i) { book.stoves[i].use_first = 1 }
  tab = open_book(book, "/")
  expect (cut_and_buy(tab) != ["Nothing"]) == asks
  expect warns_of_choice(tab) == (asks and chooser is not none)
}
