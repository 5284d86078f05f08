// Choosing a pile to use up first, and what every screen then says.
import test_tabs { BrowserTab, css, open_blank_tab, open_tab }

import ../helpers { burn_next, open_book, stored_book }
import ../rules/book { read_book }
import ../rules/samples { small_book }

with test_tabs

// As it was saved before a pile could be chosen. Kiuas takes 50 cm and Range 33, and each burns 100
// litres a day for a week from 6 March and a week from 20 December. Shore is the newest wood.
const saved_book = `{"yard":{"piles":[`
  + `[1,{"name":"Shed","shelter":"shed","batches":[{"wood":{"species":"birch","length":50,`
  + `"stacked_on":19814},"litres":2000,"first_shelter":"shed","moves":[],"readings":[],`
  + `"sawings":[]}]}],`
  + `[2,{"name":"Porch","shelter":"shed","batches":[{"wood":{"species":"birch","length":33,`
  + `"stacked_on":19814},"litres":1000,"first_shelter":"shed","moves":[],"readings":[],`
  + `"sawings":[]}]}],`
  + `[3,{"name":"Shore","shelter":"shed","batches":[{"wood":{"species":"birch","length":33,`
  + `"stacked_on":20179},"litres":500,"first_shelter":"shed","moves":[],"readings":[],`
  + `"sawings":[]}]}]],"next_id":4},"stoves":[`
  + `{"id":1,"name":"Kiuas","room":"sauna","longest_log":50,"winter_guess":100,"summer_guess":50},`
  + `{"id":2,"name":"Range","room":"cottage","longest_log":33,"winter_guess":100,`
  + `"summer_guess":0}],"visits":[{"id":3,"title":"Holiday","arrives":20883,"days":7},`
  + `{"id":4,"title":"Holiday","arrives":21172,"days":7}],`
  + `"rates":{"dry_percent":20,"species":[],"shelters":[],"months":[]},`
  + `"repeats_visits":false,"winters_ahead":2,"is_example":false,"last_id":4}`

const chose = "You chose to use this up first."

fn open_cottage() -> BrowserTab {
  tab = open_blank_tab()
  tab.store(:local, "firewood-book", saved_book)
  tab.visit("/")
  tab
}

fn choose(tab: BrowserTab, stove: Str, pile: Str) {
  tab.click("Stoves")
  tab.click("Edit {stove}")
  tab.type("Use up first", pile)
  tab.click("Save")
}

// What each stove's form opens with, once its card is seen to agree.
fn choices(tab: BrowserTab) -> List<Text> {
  tab.click("Stoves")
  var shown = List<Text>()
  for i, stove in ["Kiuas", "Range"] {
    card = tab.texts(css(".stoves article:nth-child({i + 1}) .choice"))
    tab.click("Edit {stove}")
    id = tab.value("Use up first")
    name = tab.texts(css(`dialog option[value="` + id + `"]`))[0]
    expect card == if id == "" { [] } else { ["Use up first: {name}"] }
    shown.push(name)
    tab.click("Cancel")
  }

  shown
}

// Each pile's flags, name and amount.
fn on_13_march(tab: BrowserTab) -> List<Text> {
  tab.click("Overview")
  tab.type("Look ahead", "12")
  expect tab.texts(css(".when strong")) == ["13 Mar 2027"]
  List.filled_by(tab.count(css(".scene li")), i => {
    tab.texts(css(".scene li:nth-child({i + 1}) :is(.flag, strong, .standing)")).join(" / ")
  })
}

// The spring cut's total, its lines, and any warning to buy wood.
fn to_get(tab: BrowserTab) -> List<Text> { tab.texts(css("#spring-cut :is(.figure, li, .alert)")) }

fn expect_usual_answers(tab: BrowserTab) {
  expect choices(tab) == ["No pile", "No pile"]
  expect burn_next(tab) == ["Shed", "Porch"] and to_get(tab) == ["Nothing"]
  expect on_13_march(tab)
    == ["Kiuas / Shed / 1.30 m³, dry", "Range / Porch / 0.30 m³, dry", "Shore / 0.50 m³, dry"]
}

fn expect_range_on_shore(tab: BrowserTab) {
  expect choices(tab) == ["No pile", "Shore"]
  expect burn_next(tab) == ["Shed", "Shore", chose]
  expect on_13_march(tab)
    == ["Kiuas / Shed / 1.30 m³, dry", "Range / Porch / 0.80 m³, dry", "Shore / All burned"]
}

test "a book from before there were choices opens with none" {
  expect_usual_answers(open_cottage())
}

test "a stove burns its chosen pile first, also after a reload, until the choice is taken back" {
  tab = open_cottage()
  choose(tab, "Range", "Shore")
  expect_range_on_shore(tab)
  tab.reload()
  expect_range_on_shore(tab)
  choose(tab, "Range", "No pile")
  expect_usual_answers(tab)
}

test "a backup keeps a choice" {
  tab = open_cottage()
  choose(tab, "Range", "Shore")
  tab.click("Settings")
  tab.click("Save a backup")

  phone = open_tab("/settings", browser: "phone")
  phone.add_file("book.json", "application/json", tab.downloads()[0].text().bytes)
  phone.type("Open a backup", "book.json")
  expect_range_on_shore(phone)
}

test "a choice is followed even if it leaves wood to cut, and Undo takes it back" {
  tab = open_cottage()
  choose(tab, "Kiuas", "Shore")
  expect burn_next(tab) == ["Shore", chose, "Porch"]
  expect on_13_march(tab)
    == ["Kiuas / Shed / 1.80 m³, dry", "Range / Porch / 0.30 m³, dry", "Shore / All burned"]
  expect tab.texts(css("h1")) == ["The sauna has enough for next winter"]
  expect tab.texts(css("#next-winter .figure")) == ["Enough", "0.40 m³ short"]
  expect to_get(tab) == ["0.40 m³", "0.40 m³ at 33 cm for Range, dry by 20 Aug 2027"]
  expect tab.texts(css("#next-job .figure")) == ["Saw 0.40 m³ to 33 cm"]

  tab.click("Undo")
  expect_usual_answers(tab)
}

test "two stoves may choose the same pile" {
  tab = open_cottage()
  for stove in ["Kiuas", "Range"] { choose(tab, stove, "Shore") }

  expect burn_next(tab) == ["Shore", chose, "Shore", chose]
  expect on_13_march(tab)
    == ["Kiuas / Shed / 1.60 m³, dry", "Range / Porch / 0.50 m³, dry", "Shore / All burned"]
  expect to_get(tab) == ["0.20 m³", "0.20 m³ at 33 cm for Range, dry by 20 Aug 2027"]
}

test "choosing changes nothing else in the book, and editing the stove keeps the choice" {
  tab = open_cottage()
  choose(tab, "Range", "Shore")
  tab.click("Edit Range")
  tab.type("Longest log, cm", "35")
  tab.click("Save")

  var book = read_book(saved_book) else panic("it can't be read")
  book.stoves[1] = Stove { ..book.stoves[1], longest_log: 35, use_first: 3 }
  expect stored_book(tab) == book
}

// Shed is too long for Range, and Shore is wet.
test "a new stove may choose any pile, but isn't sent to one that's too long or wet" {
  tab = open_book(small_book(), "/stoves")
  tab.click("Add a stove")
  expect tab.value("Use up first") == ""
  expect tab.texts(css("dialog option"))[2..] == ["No pile", "Shed", "Shore"]
  tab.type("Name", "Fireplace")
  tab.type("Use up first", "Shore")
  tab.click("Save")
  choose(tab, "Range", "Shed")
  choose(tab, "Kiuas", "Shore")
  expect tab.texts(css(".choice"))
    == ["Use up first: Shore", "Use up first: Shed", "Use up first: Shore"]
  expect burn_next(tab) == ["Shed", "Nothing yet", "Nothing yet"]
}

// Range has chosen Shore, and the tab is on Shore's page.
fn open_chosen_pile() -> BrowserTab {
  tab = open_cottage()
  choose(tab, "Range", "Shore")
  tab.click("Woodpiles")
  tab.click("Shore")
  tab
}

test "a choice stays with a pile that's split and renamed, and doesn't follow the wood" {
  tab = open_chosen_pile()
  tab.click("Split")
  tab.type(css("dialog .input input"), "0.20")
  tab.click("Move the wood")
  tab.click("More for this pile")
  tab.click("Rename")
  tab.type("Name", "Jetty")
  tab.click("Save")
  expect choices(tab) == ["No pile", "Jetty"] and burn_next(tab) == ["Shed", "Jetty", chose]
  expect on_13_march(tab) == [
    "Kiuas / Shed / 1.30 m³, dry",
    "Range / Porch / 0.60 m³, dry",
    "Jetty / All burned",
    "Shore 2 / 0.20 m³, dry",
  ]
}

test "a choice stays when fresh wood is added, though the pile then has to wait" {
  tab = open_chosen_pile()
  tab.click("More for this pile")
  tab.click("Add fresh wood")
  tab.type("Amount, stacked m³", "0.10")
  tab.click("Add the wood")
  expect choices(tab) == ["No pile", "Shore"] and burn_next(tab) == ["Shed", "Porch"]
}

test "a choice stays with a pile that's all sawn where it stands" {
  tab = open_chosen_pile()
  tab.click("Saw")
  tab.type(css("dialog .input input"), "0.50")
  tab.type("New length of the longest piece, cm", "25")
  tab.type("To", "This pile")
  tab.click("Saw the wood")
  expect choices(tab) == ["No pile", "Shore"] and burn_next(tab) == ["Shed", "Shore", chose]
}

test "a choice doesn't pass to a pile that gets all the wood" {
  tab = open_chosen_pile()
  tab.click("Restack")
  tab.type("To", each("A new pile", "Porch"))
  tab.click("Move the wood")
  expect choices(tab) == ["No pile", "No pile"] and burn_next(tab) == ["Shed", "Porch"]
}

test "a record suggests the chosen pile, and one that empties it ends the choice until Undo" {
  tab = open_cottage()
  choose(tab, "Range", "Shore")
  tab.click("Visits")
  tab.click("Add a visit")
  tab.type("Occasion", "Weekend")
  tab.type("First day", "2027-02-27")
  tab.type("Days", "2")
  tab.click("Save")
  expect tab.value("From which pile for Kiuas") == "1"
  expect tab.value("From which pile for Range") == "3"

  tab.type("Baskets in Kiuas", "0")
  tab.type("Baskets in Range", "10")
  tab.click("Record")
  expect choices(tab) == ["No pile", "No pile"] and burn_next(tab) == ["Shed", "Porch"]

  tab.click("Undo")
  expect choices(tab) == ["No pile", "Shore"] and burn_next(tab) == ["Shed", "Shore", chose]
}

test "a choice doesn't pass to a new pile with the same name and the same wood" {
  tab = open_chosen_pile()
  tab.click("More for this pile")
  tab.click("Remove the pile")
  tab.click("Add a pile")
  tab.type("Name", "Shore")
  tab.type("Log length, cm", "33")
  tab.type("Amount, stacked m³", "0.50")
  tab.type("Split and stacked on", "2025-04-01")
  tab.click("Add the pile")
  expect_usual_answers(tab)
  tab.reload()
  expect_usual_answers(tab)
}
