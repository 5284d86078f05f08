import test_tabs { BrowserTab, css }

import ../helpers { open_book, outside, refusal }
import ../rules/days { day_of }
import ../rules/samples { small_book }
import ../rules/wood { Wood }

with test_tabs

fn add_visit(tab: BrowserTab, title: Str, first_day: Str, days: Int) {
  tab.click("Add a visit")
  tab.type("Occasion", title)
  tab.type("First day", first_day)
  tab.type("Days", "{days}")
  tab.click("Save")
}

// No pile is ever suggested for the range, since the one that fits it is wet.
fn record(tab: BrowserTab, in_sauna: Str, in_range: Str) {
  if in_range != "0" { tab.type("From which pile for Range", outside) }
  tab.type("Baskets in Kiuas", in_sauna)
  tab.type("Baskets in Range", in_range)
  tab.click("Record")
}

fn pile_sizes(tab: BrowserTab) -> List<Text> {
  tab.click("Woodpiles")
  tab.texts(css(".pile-card strong"))
}

test "planned visits are listed by date, with what they should burn in their season" {
  tab = open_book(small_book(), "/visits")
  expect tab.is_visible("No visits are planned.")
  add_visit(tab, "Juhannus", "2027-06-25", 3)
  add_visit(tab, "Easter", "2027-03-26", 4)
  expect tab.texts(css(".planned div small")) == [
    "4 days from 26 Mar 2027 · about 16.0 baskets",
    "3 days from 25 Jun 2027 · about 3.0 baskets",
  ]
  expect not tab.is_visible("Record Easter")

  tab.click("More for Easter, 26 Mar 2027")
  tab.click("Remove")
  expect tab.texts(css(".planned strong")) == ["Juhannus"]
}

test "a past visit takes wood from the recommended pile, and teaches the stove" {
  tab = open_book(small_book(), "/visits")
  add_visit(tab, "Weekend", "2027-02-27", 2)
  record(tab, "5", "1.5")
  expect tab.texts(css("tbody td"))[..5] == ["Weekend", "27 Feb 2027", "2", "5.0", "1.5"]
  expect pile_sizes(tab) == ["0.75 m³", "0.60 m³"]
  tab.click("Stoves")

  // That's (250 + 5 × 100) / 7 litres.
  expect tab.texts(css("dd"))[..2] == ["2.2 baskets", "Partly your guess, with 2 days recorded"]
}

test "a visit from long ago can leave the piles alone" {
  tab = open_book(small_book(), "/visits")
  add_visit(tab, "Last July", "2026-07-01", 10)
  tab.type("From which pile for Kiuas", outside)
  record(tab, "9", "0")
  expect tab.texts(css("tbody td"))[3] == "9.0"
  expect pile_sizes(tab) == ["1.00 m³", "0.60 m³"]
}

test "a stove can empty one pile and go on to another, but not overdraw it" {
  tab = open_book(small_book(), "/visits")
  add_visit(tab, "Frost", "2027-02-15", 9)
  record(tab, "22", "0")
  expect refusal(tab) == ["There isn't that much wood in the pile."]

  tab.click(css("fieldset:first-of-type .link"))
  tab.type("Baskets in Kiuas, also", "2")
  tab.type("From which pile for Kiuas, also", "Shore (12.0 baskets)")
  record(tab, "20", "0")
  expect tab.texts(css("tbody td"))[3] == "22.0"
  expect pile_sizes(tab) == ["0.50 m³"]
}

test "a record that's put off can be made later, and then can't be moved into the future" {
  tab = open_book(small_book(), "/visits")
  add_visit(tab, "Easter", "2027-02-27", 2)
  tab.click("Cancel")
  tab.click("Record Easter")
  record(tab, "1", "1")
  tab.click("More for Easter, 27 Feb 2027")
  tab.click("Edit")
  tab.type("Days", "4")
  tab.click("Save")
  expect refusal(tab) == ["A visit whose wood is recorded can't end after today."]
}

test "a recorded visit that's renamed stays recorded, so its wood can't be taken again" {
  tab = open_book(small_book(), "/visits")
  add_visit(tab, "Easter", "2027-03-26", 4)
  add_visit(tab, "Weekend", "2027-02-27", 2)
  record(tab, "5", "0")
  tab.click("More for Weekend, 27 Feb 2027")
  tab.click("Edit")
  tab.type("Occasion", "Ice fishing")
  tab.click("Save")
  expect tab.texts(css("tbody td"))[..4] == ["Ice fishing", "27 Feb 2027", "2", "5.0"]
  expect tab.texts(css(".planned strong")) == ["Easter"]

  tab.click("More for Ice fishing, 27 Feb 2027")
  tab.click("Remove")
  expect tab.count(css(".planned li")) == 1 and pile_sizes(tab) == ["0.75 m³", "0.60 m³"]
}

// Today is 30 days after 30 January.
test "a pile is suggested only for a visit that ended in the last 30 days" {
  (last_day, from, left) = each(
    ("2027-01-30", "Shed (20.0 baskets)", "0.90 m³"),
    ("2027-01-29", "Choose a pile", "1.00 m³"),
  )
  tab = open_book(small_book(), "/visits")
  add_visit(tab, "Day trip", last_day, 1)
  expect tab.texts(css("dialog option:checked")) == [from, "Choose a pile"]
  if from == "Choose a pile" { tab.type("From which pile for Kiuas", outside) }
  record(tab, "2", "0")
  expect pile_sizes(tab)[0] == left
}

// The sauna burns 2 baskets on a winter day and 1 on a summer one, and the range 2 and none.
test "a visit across two seasons is expected to burn each day's own amount" {
  tab = open_book(small_book(), "/visits")
  add_visit(tab, "Vappu", "2027-04-29", 5)
  expect tab.texts(css(".planned div small")) == ["5 days from 29 Apr 2027 · about 11.0 baskets"]

  add_visit(tab, "Last Vappu", "2026-04-29", 5)
  expect tab.texts(css("legend small")) == ["· usually 7.0 baskets", "· usually 4.0 baskets"]
}

// The older pile was at 26% during the visit, so Burn next named the shed then.
test "the pile that's suggested for a record is one that was dry during the visit" {
  var book = small_book()
  wood = Wood { species: :birch, length: 50, stacked_on: day_of(2025, 9, 1) }
  older = book.yard.stack("Older", :shed, wood, 800)
  book.yard.change_pile(older, pile => {
    pile.batches[0].measure(day_of(2027, 2, 5), 260)
    pile.batches[0].measure(day_of(2027, 2, 28), 200)
  })

  tab = open_book(book, "/visits")
  add_visit(tab, "Weekend", "2027-02-05", 2)
  record(tab, "4", "0")
  expect pile_sizes(tab) == ["0.80 m³", "0.60 m³", "0.80 m³"]
}
