import random

import ./days { day_of }
import ./drying { dry_date }
import ./samples { add_pile, add_stove, kiuas, kiuas_book, plan_visit }
import ./visit { typical_use }
import ./wood { Batch, Shelter, Species, Wood }

const today = day_of(2027, 1, 8)

// Kiuas, and piles 1 and 2 with 100 and 500 litres.
fn two_pile_book() -> Book {
  var book = kiuas_book()
  for litres in [100, 500] { add_pile(edit book, litres, day_of(2025, 4, 1)) }

  book
}

fn burn(litres: Int, pile: Int? = none) -> Burn { Burn { stove: 1, litres, pile } }

test "recording a visit takes its wood from the piles, once" {
  var book = two_pile_book()
  id = plan_visit(edit book, today - 2, 3)
  book.record_visit(id, [burn(100, pile: 1), burn(60, pile: 2), burn(40)], today)
  expect book.yard.piles.map((pile_id, pile) => (pile_id, pile.litres())) == [(2, 440)]
  expect book.visits[0].burned?.get(1) == 200
  expect book.record_visit(id, [burn(60, pile: 2)], today) fails Refusal.already_recorded
}

test "a visit can't burn more than a pile has, or be recorded before its last day" {
  var book = two_pile_book()
  past = plan_visit(edit book, today - 9, 2)
  twice = [burn(100, pile: 1), burn(1, pile: 1)]
  expect book.record_visit(past, twice, today) fails Refusal.not_enough_wood
  expect book.yard.pile(1).litres() == 100

  going_on = plan_visit(edit book, today - 1, 3)
  expect book.record_visit(going_on, [burn(1)], today) fails Refusal.not_over
}

test "a record that both overdraws a pile and is over 1,000 baskets is refused for its first fault" {
  var book = two_pile_book()
  id = plan_visit(edit book, today - 9, 2)
  (overdrawn, outside) = (burn(30_000, pile: 1), burn(30_000))
  expect book.record_visit(id, [overdrawn, outside], today) fails Refusal.not_enough_wood
  expect book.record_visit(id, [outside, overdrawn], today) fails Refusal.too_much_burned
}

// The visit's last day was 5 days ago. Each batch is dry long before that, from that very day, from
// the next, or not yet. There are few ages, so that batches often tie.
fn drawn_book(edit rng: random.Rng) -> Book {
  var book = Book.blank()
  for longest_log in [50, 25, 33] {
    add_stove(edit book, :sauna, longest_log, name: "{longest_log} cm")
  }

  plan_visit(edit book, today - 7, 3)
  for i in 0..2 + rng.below(7) {
    wood = Wood {
      species: Species.all[i % 5],
      length: [25, 25, 33, 50, 100][rng.below(5)],
      stacked_on: today - 1000 - rng.below(3),
    }

    litres = 1 + rng.below(6)
    id = if i < 2 { book.yard.stack("Pile", :shed, wood, litres) } else { 1 + rng.below(2) }
    book.yard.change_pile(id, pile => {
      if i >= 2 { pile.batches.push(Batch(wood, litres, :shed)) }
      edit batch = pile.batches[pile.batches.size - 1]
      if rng.below(2) == 0 {
        batch.measure(today - 20, 300)
        batch.measure(today - 5 + rng.below(2), [200, 200, 300][rng.below(3)])
      }
    })
  }

  book
}

// A record's rule, followed a litre at a time. It returns the batches that are left in a pile.
fn left_after(book: Book, id: Int, burns: [Burn], last_day: Int) -> List<Batch> {
  var batches = book.yard.pile(id).batches
  for stove in book.stoves.sorted_by(it => it.longest_log) {
    for _ in 0..burns
        .filter(it => it.pile == id and it.stove == stove.id)
        .sum(it => Int(it.litres)) {
      fitting = List
        .filled_by(batches.size, i => i)
        .filter(i => batches[i].wood.length <= stove.longest_log)
      dry = fitting.filter(i => dry_date(batches[i], book.rates) is some(day) and day <= last_day)
      at = (if dry.is_empty() { fitting } else { dry }).min_by(i => batches[i].wood.stacked_on)
        else fail Refusal.too_little_fits(stove.name)
      if batches[at].litres == 1 { _ = batches.remove(at) } else { batches[at].litres -= 1 }
    }
  }

  batches.sorted_by(batch => batch.wood.stacked_on)
}

test "a record takes just the wood that the stoves would have burned, or is refused" (seed: u64) {
  var rng = random.new(seed)
  before = drawn_book(edit rng)
  burns = List.filled_by(1 + rng.below(4), _ => {
    Burn {
      stove: 1 + rng.below(3),
      litres: rng.below(5),
      pile: [some(1), some(2), none][rng.below(3)],
    }
  })

  var book = copy before, refusals = List<Refusal>(), left = List<List<Batch>>()
  for id, pile in before.yard.piles {
    if burns.filter(it => it.pile == id).sum(it => Int(it.litres)) > pile.litres() {
      expect book.record_visit(4, burns, today) fails Refusal.not_enough_wood
      return
    }

    left.push(left_after(before, id, burns, today - 5) catch why {
      refusals.push(why)
      continue
    })
  }

  book.record_visit(4, burns, today) catch why {
    expect refusals.has(why) and book == before
    return
  }

  expect refusals.is_empty()
  for i, batches in left {
    now = book.yard.piles.get(i + 1)?.batches else []
    expect now.sorted_by(batch => batch.wood.stacked_on) == batches
  }
}

test "a book reads back as it was saved" {
  var book = two_pile_book()
  book.yard.change_pile(1, pile => pile.batches[0].measure(today, 185))
  _ = book.yard.restack(1, [50], :new_pile("Porch", :covered), today)
  book.rates.shelters[:open] = 10
  expect json.try_decode<Book>(json.encode(book)) == book
}

test "a book that was edited by hand into nonsense isn't read" {
  var book = two_pile_book()
  book.yard.change_pile(1, pile => pile.batches[0].measure(today, 185))
  text = json.encode(book)
  expect read_book(text) == book
  expect read_book(text.replace("[{today},185]", "[5,185]")) is none
  expect read_book(text.replace(`"litres":100`, `"litres":-1`)) is none
  expect read_book(text.replace(`"next_id":3`, `"next_id":2`)) is none
  expect read_book(json.encode(Book { ..book, stoves: [kiuas, kiuas] })) is none
  expect read_book(json.encode(Book { ..book, last_id: 0 })) is none
  pile = json.encode(book.yard.pile(2))
  expect read_book(text.replace(pile, `{"name":"Pile","shelter":"shed","batches":[]}`)) is none
}

// With -1, the next stove's id would be `unsaved`, and the book couldn't be opened again.
test "a backup whose next id would be unusable isn't read" {
  expect read_book(json.encode(Book.blank())) == Book.blank()
  expect read_book(json.encode(Book { ..Book.blank(), last_id: -1 })) is none
}

// The numbers choose among the piles, batches, stoves and visits that there are.
type Step =
  | stack(Species, Shelter, age: u8)
  | top_up(pile: u8, Species, age: u8)
  | split(pile: u8, Shelter, days_ago: u8)
  | restack(pile: u8, onto: u8, days_ago: u8)
  | saw(pile: u8, onto: u8, shorter_by: u8, days_ago: u8)
  | measure(pile: u8, batch: u8, days_ago: u8)
  | redate(pile: u8, batch: u8, age: u8)
  | shorten(pile: u8, batch: u8, age: u8)
  | remove_batch(pile: u8, batch: u8)
  | remove_pile(u8)
  | choose(stove: u8, pile: u8)
  | add_stove
  | remove_stove(u8)
  | visit(pile: u8, litres: u8)
  | remove_visit(u8)

fn take_step(edit book: Book, step: Step) {
  piles = book.yard.piles.keys()
  match step {
    :stack(species, shelter, age) => _ = book.yard.stack("Pile", shelter, cut(species, age), 200)
    :top_up(n, species, age) => book.yard.change_pile(one_of(piles, n), pile => {
      pile.add(Batch(cut(species, age), 200, pile.shelter))
    })
    :split(n, shelter, days_ago) => {
      halves = book.yard.pile(one_of(piles, n)).batches.map(batch => batch.litres / 2)
      _ = book.yard.restack(one_of(piles, n), halves, :new_pile("Half", shelter), today - days_ago)
    }
    :restack(n, onto, days_ago) => {
      all = book.yard.pile(one_of(piles, n)).batches.map(batch => Int(batch.litres))
      _ = book.yard.restack(one_of(piles, n), all, :onto(one_of(piles, onto)), today - days_ago)
    }
    :saw(n, onto, shorter_by, days_ago) => {
      (from, to) = (one_of(piles, n), one_of(piles, onto))
      halves = book.yard.pile(from).batches.map(batch => batch.litres / 2)
      _ = book.yard.saw(from, halves, 32 - shorter_by % 23, :onto(to), today - days_ago, today)
    }
    :measure(n, at, days_ago) => book.yard.change_pile(one_of(piles, n), pile => {
      pile.batches[at % pile.batches.size].measure(today - days_ago, 250)
    })
    :redate(n, at, age) => book.yard.change_pile(one_of(piles, n), pile => {
      pile.batches[at % pile.batches.size].correct(cut(:birch, age), 150)
    })
    :shorten(n, at, age) => book.yard.change_pile(one_of(piles, n), pile => {
      pile.batches[at % pile.batches.size].correct(Wood { ..cut(:birch, age), length: 20 }, 150)
    })
    :remove_batch(n, at) => book.yard.change_pile(one_of(piles, n), pile => {
      _ = pile.batches.remove(at % pile.batches.size)
    })
    :remove_pile(n) => book.yard.remove(one_of(piles, n))
    :choose(at, n) => {
      if book.stoves.is_empty() { fail Refusal.gone }
      book.save_stove(Stove { ..book.stoves[at % book.stoves.size], use_first: one_of(piles, n) })
    }
    :add_stove => book.save_stove(Stove { ..kiuas, id: unsaved })
    :remove_stove(n) => {
      id = one_of(book.stoves.map(it => it.id), n)
      book.stoves.retain(it => it.id != id)
    }
    :visit(n, litres) => {
      id = plan_visit(edit book, today - 3, 2)
      burns = book.stoves.map(it => Burn { stove: it.id, litres, pile: one_of(piles, n) })
      book.record_visit(id, burns, today)
    }
    :remove_visit(n) => {
      id = one_of(book.visits.map(it => it.id), n)
      book.visits.retain(it => it.id != id)
    }
  }

  book.drop_stale_choices()
}

fn cut(species: Species, age: u8) -> Wood {
  Wood { species, length: 33, stacked_on: today - Int(age) * 3 }
}

fn one_of(ids: [Int], n: u8) -> Int {
  if ids.is_empty() { fail Refusal.gone }
  ids[n % ids.size]
}

// A book that can't be read back is replaced by the example at the next reload.
test "whatever is done to a book, it can be opened again and holds together" (steps: List<Step>) {
  var book = two_pile_book()
  for step in steps {
    var after = copy book
    take_step(edit after, step) catch _ { continue }
    expect read_book(json.encode(after)) == after
    for _, pile in after.yard.piles {
      expect pile.batches.all(batch => batch.shelter() == pile.shelter)
    }

    // A new stove doesn't inherit what a removed one burned.
    if step == :add_stove {
      newest = after.stoves[after.stoves.size - 1]
      expect typical_use(newest, :winter, after.visits).days_seen == 0
    }

    book = after
  }
}

test "a choice stays for as long as its pile does, and passes to no other" (steps: List<Step>) {
  var book = two_pile_book()
  book.stoves[0].use_first = 1
  var chosen = Map.of(book.stoves, stove => (stove.id, 1)), gone = Set<Int>()
  for step in steps {
    var after = copy book
    take_step(edit after, step) catch _ { continue }
    if step is :choose(at, n) {
      chosen[book.stoves[at % book.stoves.size].id] = one_of(book.yard.piles.keys(), n)
    }

    for id, _ in book.yard.piles {
      if not after.yard.piles.has(id) { gone.add(id) }
    }

    expect after.yard.piles.all((id, _) => not gone.has(id))
    for stove in after.stoves {
      expect stove.use_first
        == if chosen.get(stove.id) is some(id) and not gone.has(id) { some(id) } else { none }
    }

    book = after
  }
}

test "a backup's choice is kept, unless it names no pile" {
  (written, opened) = each((2, some(2)), (3, none), (-1, none))
  var book = two_pile_book()
  book.stoves[0].use_first = written
  expect read_book(json.encode(book))?.stoves == [Stove { ..kiuas, use_first: opened }]
}

test "a book from before there was sawing still opens" {
  text = `{"yard":{"piles":[[1,{"name":"Shore","shelter":"shed","batches":[{"wood":`
    + `{"species":"birch","length":100,"stacked_on":20000},"litres":2000,"first_shelter":"open",`
    + `"moves":[[20010,"shed"]],"readings":[[20020,300]]}]}]],"next_id":2},"stoves":[],"visits":[]}`
  var batch = Batch(Wood { species: :birch, length: 100, stacked_on: 20_000 }, 2000, :open)
  batch.move_under(:shed, 20_010)
  batch.measure(20_020, 300)
  expect (read_book(text) else panic("it can't be read")).yard.pile(1).batches == [batch]
}

test "a book whose sawings can't have happened isn't read" {
  var book = two_pile_book()
  book.yard.change_pile(1, pile => {
    pile.batches[0].saw(25, today - 1)
    pile.batches[0].saw(20, today)
  })

  text = json.encode(book)
  expect read_book(text) == book
  (written, edited) = each(
    (":{today - 1},", ":5,"),
    (":{today - 1},", ":{today + 1},"),
    (`"length_before":25`, `"length_before":20`),
    (`"length_before":25`, `"length_before":33`),
  )
  expect read_book(text.replace(written, edited)) is none
}
