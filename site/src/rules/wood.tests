const metre_birch = Wood { species: :birch, length: 100, stacked_on: 20_000 }

// It was sawn to 50 cm on day 20,100, and to 33 cm on day 20,200.
fn sawn_twice() -> Batch {
  var batch = Batch(metre_birch, 1000, :open)
  batch.saw(50, 20_100)
  batch.saw(33, 20_200)
  batch
}

test "a sawing has to shorten the wood, and can't come before anything that's noted of it" {
  var batch = Batch(metre_birch, 1000, :open)
  expect batch.saw(100, 20_000) fails Refusal.not_shorter(100)
  expect batch.saw(99, 19_999) fails Refusal.too_early(20_000)
  batch.measure(20_010, 400)
  expect batch.saw(99, 20_009) fails Refusal.measured_later(20_010)
  batch.move_under(:shed, 20_020)
  expect batch.saw(99, 20_009) fails Refusal.too_early(20_020)
  batch.saw(99, 20_030)
  expect batch.saw(50, 20_009) fails Refusal.sawn_later(20_030)
  batch.saw(50, 20_030)
  expect batch.sawings.map(sawing => Int(sawing.length_before)) == [100, 99]
}

test "sawn wood can't be moved before its last sawing, but can be given an earlier reading" {
  var batch = sawn_twice()
  expect batch.move_under(each(Shelter.all), 20_199) fails Refusal.sawn_later(20_200)
  batch.move_under(:shed, 20_200)
  batch.measure(20_050, 300)
}

test "a correction stays under the length before, and keeps the stacking before the first sawing" {
  var batch = sawn_twice()
  batch.measure(20_150, 300)
  expect batch.correct(Wood { ..batch.wood, length: 50 }, 900) fails Refusal.sawn_from(50)
  expect batch.correct(
    Wood { ..batch.wood, stacked_on: each(20_101, 20_151) },
    900,
  ) fails Refusal.sawn_earlier(20_100)

  batch.correct(Wood { species: :birch, length: 49, stacked_on: 20_100 }, 900)
  expect batch.wood.length == 49 and batch.sawings == sawn_twice().sawings
}

test "wood that was sawn to a length isn't like wood that always had it" {
  expect not sawn_twice().is_like(Batch(Wood { ..metre_birch, length: 33 }, 1000, :open))
  expect sawn_twice().is_like(sawn_twice())
}
