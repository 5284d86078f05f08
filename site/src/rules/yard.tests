import ./advice { recommend }
import ./burning { take_burned }
import ./days { day_of }
import ./drying { curve_of, dry_date }
import ./rates { Rates }
import ./samples { kiuas }

const old_birch = Wood { species: :birch, length: 33, stacked_on: 20_000 }
const new_pine = Wood { species: :pine, length: 50, stacked_on: 20_400 }

// Pile 1 has 1,000 litres of birch in the shed, and pile 2 has 600 of pine in the open.
fn two_piles() -> Yard {
  var yard = Yard()
  _ = yard.stack("Shed", :shed, old_birch, 1000)
  _ = yard.stack("Shore", :open, new_pine, 600)
  yard
}

fn contents(yard: Yard, id: Int) -> List<(Wood, Int)> {
  yard.pile(id).batches.map(batch => (batch.wood, Int(batch.litres)))
}

test "a split makes a new pile of the same wood" {
  var yard = two_piles()
  expect yard.restack(1, [300], :new_pile("Porch", :covered), 20_500) == 3
  expect contents(yard, 1) == [(old_birch, 700)]
  expect contents(yard, 3) == [(old_birch, 300)]
  expect yard.pile(3).batches[0].shelter() == :covered
}

test "piles that are put together keep their batches apart, and the emptied one goes" {
  var yard = two_piles()
  _ = yard.restack(2, [600], :onto(1), 20_500)
  expect contents(yard, 1) == [(old_birch, 1000), (new_pine, 600)]
  expect yard.piles.keys() == [1]
}

test "wood that's split off and put back is one batch again" {
  var yard = two_piles()
  half = yard.restack(1, [500], :new_pile("Half", :shed), 20_500)
  _ = yard.restack(half, [500], :onto(1), 20_501)
  expect contents(yard, 1) == [(old_birch, 1000)]
}

test "a half that was measured wet keeps its reading when it's put back, and isn't recommended" {
  var yard = two_piles()
  half = yard.restack(1, [400], :new_pile("Half", :shed), 20_500)
  yard.change_pile(half, pile => pile.batches[0].measure(20_501, 350))
  expect recommend(yard, Rates {}, kiuas, [kiuas], 20_502) == 1

  _ = yard.restack(half, [400], :onto(1), 20_502)
  expect contents(yard, 1) == [(old_birch, 600), (old_birch, 400)]
  expect yard.pile(1).batches.map(batch => batch.readings.values()) == [[], [350]]
  expect recommend(yard, Rates {}, kiuas, [kiuas], 20_502) is none
}

// The shed's date is the one in drying.tests.
test "a half that spent a summer in the open is still behind when it's put back" {
  april_1 = day_of(2026, 4, 1)
  spring_birch = Wood { ..old_birch, stacked_on: april_1 }
  var yard = Yard()
  shed = yard.stack("Shed", :shed, spring_birch, 1000)
  half = yard.restack(shed, [400], :new_pile("Half", :open), april_1 + 1)
  _ = yard.restack(half, [400], :onto(shed), day_of(2026, 10, 1))

  expect contents(yard, shed) == [(spring_birch, 600), (spring_birch, 400)]
  dates = yard.pile(shed).batches.map(batch => dry_date(batch, Rates {}) else 0)
  expect dates[0] == day_of(2026, 8, 20) and dates[1] > day_of(2027, 4, 1)
}

test "a restacking that can't have happened is refused" {
  var yard = two_piles()
  expect yard.restack(1, [1001], :onto(2), 20_500) fails Refusal.not_enough_wood
  expect yard.restack(1, [-1], :onto(2), 20_500) fails Refusal.not_enough_wood
  expect yard.restack(1, [0], :onto(2), 20_500) fails Refusal.nothing_moved
  expect yard.restack(1, [10], :onto(1), 20_500) fails Refusal.same_pile
  expect yard.restack(1, [10], :onto(9), 20_500) fails Refusal.gone
  expect yard.restack(2, [10], :onto(1), 20_399) fails Refusal.too_early(20_400)
}

test "only a batch that's parted has to be without a later reading, and other refusals come first" {
  var yard = two_piles()
  _ = yard.restack(2, [600], :onto(1), 20_500)
  yard.change_pile(1, pile => {
    for day in [20_600, 20_100] { pile.batches[0].measure(day, 180) }
  })

  porch = Destination.new_pile("Porch", :open)
  expect yard.restack(1, [999, 600], porch, 20_599) fails Refusal.part_measured_later
  expect yard.restack(1, [999, 600], porch, 20_499) fails Refusal.too_early(20_500)
  expect yard.restack(1, [0, 100], porch, 20_599) == 3
  expect yard.restack(1, [1000, 100], porch, 20_599) == 4
}

test "burning takes the oldest batch first" {
  var yard = two_piles()
  _ = yard.restack(1, [200], :onto(2), 20_500)
  yard.change_pile(2, pile => take_burned(edit pile, 250, kiuas, Rates {}, 21_500))
  expect contents(yard, 2) == [(new_pine, 550)]
}

test "a batch can't be redated to after its first reading" {
  var batch = Batch(old_birch, 1000, :shed)
  batch.measure(20_100, 250)
  expect batch.correct(Wood { ..old_birch, stacked_on: 20_101 }, 900) fails Refusal.too_late(20_100)
  batch.correct(Wood { ..old_birch, stacked_on: 20_100 }, 900)
  expect batch.litres == 900 and batch.readings.get(20_100) == 250
}

test "moved wood keeps its readings, and is as wet as it was on each day up to the move" (
  shelters: List<Shelter>,
  gap: u8,
) {
  var yard = two_piles(), id = 1, day = 20_050
  yard.change_pile(1, pile => pile.batches[0].measure(20_040, 333))
  for shelter in shelters[..min(shelters.size, 4)] {
    before = curve_of(yard.pile(id).batches[0], Rates {})
    day += gap
    id = yard.restack(id, [yard.pile(id).litres() / 2], :new_pile("Moved", shelter), day)
    moved = yard.pile(id).batches[0]
    after = curve_of(moved, Rates {})
    expect moved.readings.get(20_040) == 333
    for earlier in 20_000..=day { expect after.on(earlier) == before.on(earlier) }
  }
}

test "sawn wood goes to a new pile, onto another, or stays in its own" {
  short_pine = Wood { ..new_pine, length: 25 }
  var yard = two_piles()
  expect yard.saw(2, [100], 25, :new_pile("Porch", :covered), 20_500, 20_500) == 3
  expect yard.saw(2, [200], 25, :onto(1), 20_500, 20_500) == 1
  expect yard.saw(2, [50], 25, :onto(2), 20_500, 20_500) == 2
  expect contents(yard, 1) == [(old_birch, 1000), (short_pine, 200)]
  expect contents(yard, 2) == [(new_pine, 250), (short_pine, 50)]
  expect contents(yard, 3) == [(short_pine, 100)]
  expect yard.piles.all((_, pile) => pile.batches.all(batch => batch.shelter() == pile.shelter))
}

test "wood that's sawn alike on one day is one batch, and its pile keeps its place" {
  var yard = two_piles()
  _ = yard.saw(1, [400], 25, :onto(1), 20_500, 20_500)
  _ = yard.saw(1, [600, 0], 25, :onto(1), 20_500, 20_500)
  expect contents(yard, 1) == [(Wood { ..old_birch, length: 25 }, 1000)]
  expect yard.piles.keys() == [1, 2]
}

test "a sawing that can't have happened is refused, going by just the batches that it takes from" {
  var yard = two_piles()
  _ = yard.restack(2, [600], :onto(1), 20_500)
  expect yard.saw(1, [0, 0], 25, :onto(1), 20_500, 20_500) fails Refusal.nothing_sawn
  expect yard.saw(1, [0, 601], 25, :onto(1), 20_500, 20_500) fails Refusal.not_enough_wood
  expect yard.saw(1, [1, 600], 33, :onto(1), 20_500, 20_500) fails Refusal.not_shorter(33)
  expect yard.saw(1, [1, 600], 25, :onto(1), 20_499, 20_500) fails Refusal.too_early(20_500)
  expect yard.saw(1, [1, 600], 25, :onto(1), 20_501, 20_500) fails Refusal.in_the_future
  expect yard.saw(1, [1, 600], 25, :onto(2), 20_500, 20_500) fails Refusal.gone
  expect yard.saw(1, [1, 0], 25, :onto(1), 20_499, 20_500) == 1
  expect yard.saw(1, [0, 600, 0], 33, :onto(1), 20_500, 20_500) == 1
}

test "sawn wood keeps its readings, and is as wet as it was on each day up to the sawing" (
  sawings: List<(Shelter, u8)>,
) {
  var yard = two_piles(), id = 2, day = 20_450, length = 50
  yard.change_pile(2, pile => pile.batches[0].measure(20_440, 444))
  for (shelter, gap) in sawings[..min(sawings.size, 4)] {
    before = curve_of(yard.pile(id).batches[0], Rates {})
    day += gap
    length -= 10
    id = yard.saw(id, [yard.pile(id).litres() / 2], length, :new_pile("Sawn", shelter), day, day)
    sawn = yard.pile(id).batches[0]
    after = curve_of(sawn, Rates {})
    expect sawn.wood == Wood { ..new_pine, length } and sawn.readings.get(20_440) == 444
    expect yard.piles.values().sum(pile => pile.litres()) == 1600
    for earlier in 20_400..=day { expect after.on(earlier) == before.on(earlier) }
  }
}
