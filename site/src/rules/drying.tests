import ./days { day_of }
import ./wood { Shelter, Species, Wood }

const april_1 = day_of(2026, 4, 1)

fn birch(shelter: Shelter = :shed, length: Int = 33) -> Batch {
  Batch(Wood { species: :birch, length, stacked_on: april_1 }, 1000, shelter)
}

test "a day in April takes 1.04% of the water above 14%" {
  curve = curve_of(birch(), Rates {})
  expect curve.on(april_1) == 450_000
  expect curve.on(april_1 + 1) == 450_000 - 3224
}

// These dates were worked out apart from this code, with floating-point numbers.
test "shelter and length decide when spring birch is dry" {
  expect dry_date(birch(), Rates {}) == day_of(2026, 8, 20)
  expect dry_date(birch(shelter: :open), Rates {}) == day_of(2027, 8, 2)
  expect dry_date(birch(length: 50), Rates {}) == day_of(2026, 9, 19)
}

test "a reading overrides the estimate on its day, and drying goes on from it" {
  var batch = birch()
  batch.measure(april_1 + 10, 240)
  curve = curve_of(batch, Rates {})
  expect curve.on(april_1 + 9) == curve_of(birch(), Rates {}).on(april_1 + 9)
  expect curve.on(april_1 + 10) == 240_000
  expect curve.on(april_1 + 11) == 240_000 - 1040
}

test "a wet reading takes back a dry date that had passed" {
  var batch = birch()
  batch.measure(day_of(2026, 12, 1), 260)
  batch.measure(day_of(2026, 7, 1), 180)
  expect (dry_date(batch, Rates {}) else 0) > day_of(2027, 4, 1)
}

test "wood that's measured at the limit is dry that day" {
  var batch = birch()
  batch.measure(april_1 + 5, 200)
  expect dry_date(batch, Rates {}) == april_1 + 5
}

test "a move changes the drying from its day on, and not before" {
  var batch = birch(shelter: :open)
  batch.move_under(:shed, april_1 + 30)
  moved = curve_of(batch, Rates {})
  left = curve_of(birch(shelter: :open), Rates {})
  expect moved.on(april_1 + 30) == left.on(april_1 + 30)
  expect moved.on(april_1 + 31) < left.on(april_1 + 31)
}

test "wood that doesn't dry has no dry date" {
  var rates = Rates {}
  rates.shelters[:open] = 0
  expect dry_date(birch(shelter: :open), rates) is none
}

test "the estimate stops five years after the last reading" {
  var rates = Rates {}, batch = birch(shelter: :open)
  rates.shelters[:open] = 5
  batch.measure(april_1 + 100, 400)
  curve = curve_of(batch, rates)
  last = april_1 + 100 + 5 * 365
  expect curve.on(last - 1) > curve.on(last) and curve.on(last + 400) == curve.on(last)
  expect dry_date(batch, rates) is none
}

// At all three speeds of 100, 33 cm logs lose 1.3% a day.
test "a day's loss is the three speeds multiplied, and less for longer logs" {
  aspen = Wood { species: :aspen, length: 33, stacked_on: april_1 }
  rates = Rates {}
  expect Species.all.map(species => rates.daily_loss(Wood { ..aspen, species }, :shed, 6))
    == [13_000, 15_600, 11_700, 14_300, 14_950]
  expect Shelter.all.map(shelter => rates.daily_loss(aspen, shelter, 6)) == [11_700, 9360, 5265]
  expect List.filled_by(12, i => rates.daily_loss(aspen, :shed, i + 1) / 117)
    == [5, 5, 30, 80, 100, 100, 90, 70, 40, 15, 5, 5]
  expect rates.daily_loss(Wood { ..aspen, length: 166 }, :shed, 6) == 5850
}

test "at the usual rates, even the slowest wood is dry before its estimate stops" {
  wood = Wood { species: each(Species.all), length: 200, stacked_on: day_of(2026, each(1..=12), 1) }
  expect dry_date(Batch(wood, 1000, :open), Rates {}) is not none
}

// The dates were given by the book's owner, and not read off this code.
test "sawn wood dries at its new length's rate from the sawing day on, and not before" {
  march_1 = day_of(2027, 3, 1)
  var batch = birch(length: 100)
  long = curve_of(batch, Rates {})
  expect dry_date(batch, Rates {}) == day_of(2027, 4, 30)

  batch.saw(33, march_1)
  sawn = curve_of(batch, Rates {})
  for day in april_1..=march_1 { expect sawn.on(day) == long.on(day) }

  expect sawn.on(march_1 + 1) < long.on(march_1 + 1)
  expect dry_date(batch, Rates {}) == day_of(2027, 4, 17)
}

// Each day of April takes 6,916 millionths of the spare water at 100 cm, 9,221 at 50 and 11,065
// at 25.
test "wood that's sawn several times dries on each day at the length that it was left at" {
  var batch = birch(length: 100)
  for (length, day) in [(70, 1), (50, 1), (25, 2)] { batch.saw(length, april_1 + day) }

  curve = curve_of(batch, Rates {})
  expect List.filled_by(3, i => curve.on(april_1 + i) - curve.on(april_1 + i + 1))
    == [2144, 2839, 3375]
}

test "a sawing restarts the estimate's five years" {
  var rates = Rates {}, batch = birch(shelter: :open, length: 100)
  rates.shelters[:open] = 5
  batch.saw(50, april_1 + 100)
  curve = curve_of(batch, rates)
  last = april_1 + 100 + 5 * 365
  expect curve.on(last - 1) > curve.on(last) and curve.on(last + 400) == curve.on(last)
}

test "a sawing finds what a move would in the years since the estimate stopped" {
  today = day_of(2027, 3, 1)
  var rates = Rates {}
  rates.shelters[:open] = 15
  old_birch = Batch(Wood { species: :birch, length: 33, stacked_on: day_of(2020, 4, 1) }, 1, :open)
  var sawn = copy old_birch, moved = copy old_birch
  sawn.saw(25, today)
  moved.move_under(:shed, today)
  expect dry_date(old_birch, rates) is none and dry_date(sawn, rates) is not none
  expect dry_date(sawn, rates) == dry_date(moved, rates)
}
