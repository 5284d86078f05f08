import ./days { day_of }
import ./samples { kiuas }
import ./wood { Wood }

const today = day_of(2027, 1, 8)
const small_stove = Stove { ..kiuas, id: 2, longest_log: 30 }

// A pile of birch in the shed for each length and year. The ids count from 1.
fn yard_of(piles: [(Int, Int)]) -> Yard {
  var yard = Yard()
  for (length, year) in piles {
    wood = Wood { species: :birch, length, stacked_on: day_of(year, 4, 1) }
    _ = yard.stack("Pile", :shed, wood, 500)
  }

  yard
}

fn advised(yard: Yard, stove: Stove, day: Int = today) -> Int? {
  recommend(yard, Rates {}, stove, [kiuas, small_stove], day)
}

expect advised(Yard(), kiuas) is none
expect advised(yard_of([(50, 2026), (50, 2024), (50, 2025)]), kiuas) == 2
expect advised(yard_of([(50, 2025), (50, 2025)]), kiuas) == 1

test "a log may be as long as the stove takes, and no longer" {
  expect advised(yard_of([(30, 2025)]), small_stove) == 1
  expect advised(yard_of([(31, 2025)]), small_stove) is none
}

test "short logs are saved for the stove that needs them" {
  yard = yard_of([(30, 2024), (50, 2026)])
  expect advised(yard, kiuas) == 2 and advised(yard, small_stove) == 1
}

test "a pile is recommended on its dry date, and not the day before" {
  yard = yard_of([(33, 2026)])
  expect advised(yard, kiuas, day: day_of(2026, 8, 19)) is none
  expect advised(yard, kiuas, day: day_of(2026, 8, 20)) == 1
}

test "one long or wet batch rules out its whole pile" {
  var yard = yard_of([(30, 2024), (50, 2024)])
  _ = yard.restack(2, [10], :onto(1), today)
  expect advised(yard, small_stove) is none

  yard.change_pile(1, pile => pile.batches[1].measure(today, 201))
  expect advised(yard, kiuas) == 2
}

// Left to itself, the sauna would burn 3, 2, 4 and then 1.
test "the chosen pile goes first, and the others keep their order behind it" {
  (chosen, order) = each((1, [1, 3, 2, 4]), (2, [2, 3, 4, 1]), (3, [3, 2, 4, 1]), (4, [4, 3, 2, 1]))
  var yard = yard_of([(30, 2025), (50, 2025), (50, 2024), (30, 2024)])
  for id in order {
    expect advised(yard, Stove { ..kiuas, use_first: chosen }) == id
    yard.remove(id)
  }
}

test "a chosen pile is passed over while it's too long or isn't dry" {
  yard = yard_of([(30, 2024), (33, 2026)])
  expect advised(yard, Stove { ..small_stove, use_first: 2 }) == 1
  expect advised(yard, Stove { ..kiuas, use_first: 2 }, day: day_of(2026, 8, 19)) == 1
  expect advised(yard, Stove { ..kiuas, use_first: 2 }, day: day_of(2026, 8, 20)) == 2
}

test "one stove's choice neither keeps a pile from another nor sends it there" {
  stoves = [Stove { ..kiuas, use_first: each(1, 2) }, small_stove]
  expect recommend(yard_of([(30, 2025), (30, 2024)]), Rates {}, small_stove, stoves, today) == 2
}

// Pile 1 is dry from 20 August, and pile 2, which the sauna prefers, from 19 September.
test "a visit's likely pile is the one advised on its first day, or else on its last" {
  (month, day, days, likely) =
    each((8, 18, 2, none), (8, 18, 3, some(1)), (9, 18, 5, some(1)), (9, 19, 1, some(2)))
  visit = Visit { id: 1, title: "Visit", arrives: day_of(2026, month, day), days }
  stoves = [kiuas, Stove { ..small_stove, longest_log: 33 }]
  expect likely_pile(yard_of([(33, 2026), (50, 2026)]), Rates {}, kiuas, stoves, visit) == likely
}
