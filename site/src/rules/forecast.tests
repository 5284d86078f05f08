import random

import ./advice { recommend }
import ./book { unsaved }
import ./days { month_of }
import ./pile { Pile }
import ./samples { kiuas, march_1, plan_visit }
import ./wood { Batch, Species, Wood }

fn stock(id: Int, litres: Int, longest_log: Int = 33, dry_from: Int = 0) -> Stock {
  wood = Wood { species: :birch, length: longest_log, stacked_on: id }
  Stock(id, if litres == 0 { [] } else { [Batch(wood, litres, :shed)] }, dry_from)
}

fn draws(needs: [(Int, Int)], stocks: [Stock]) -> List<(Int, Int?)> {
  wanted = needs.map(((day, litres)) => Need { day, stay: day, stove: kiuas, litres })
  meet_needs(wanted, stocks, [kiuas]).map(draw => (draw.litres, draw.stock))
}

test "a need empties one pile, goes on to the next, and then is short" {
  expect draws([(5, 120), (6, 100)], [stock(1, 100), stock(2, 50)])
    == [(100, some(0)), (20, some(1)), (30, some(1)), (70, none)]
}

test "wood that dries later doesn't help an earlier visit, and long wood never does" {
  stocks = [stock(1, 100, dry_from: 6), stock(2, 100, longest_log: 51)]
  expect draws([(5, 30), (6, 30)], stocks) == [(30, none), (30, some(0))]
}

test "a chosen pile is burned from the day that it's dry until it's gone" {
  stove = Stove { ..kiuas, use_first: 2 }
  needs = List.filled_by(3, i => Need { day: 5 + i, stay: i, stove, litres: 30 })
  burned = meet_needs(needs, [stock(1, 100), stock(2, 50, dry_from: 6)], [stove])
  expect burned.map(draw => (draw.litres, draw.stock))
    == [(30, some(0)), (30, some(1)), (20, some(1)), (10, some(0))]
}

test "a day's wood is still in its pile that morning" {
  burned = Draw { day: 5, stay: 0, stove: kiuas, litres: 30, stock: 0 }
  ahead = Forecast { stocks: [stock(1, 100)], stays: [], draws: [burned] }
  expect ahead.stocks_on(5)[0].litres == 100 and ahead.stocks_on(6)[0].litres == 70
}

// However wood is shared out, the needs that only some set of piles can meet go short by what that
// set lacks. The worst such set gives the least that any order of burning can lack.
fn least_lacking(needs: [Need], stocks: [Stock]) -> Int {
  var worst = 0
  for subset in 0..(1 << stocks.size) {
    var others = List<Stock>(), litres = 0
    for i, it in stocks {
      if (subset >> i) % 2 == 1 { litres += it.litres } else { others.push(it) }
    }

    confined = needs.filter(need => {
      others.all(it => it.longest_log > need.stove.longest_log or (it.dry_from else 0) > need.day)
    })

    worst = max(worst, confined.sum(need => Int(need.litres)) - litres)
  }

  worst
}

test "with one batch to a pile and none chosen, no other order would leave less lacking in all" (
  piles: List<(u8, u8, u8)>,
  wanted: List<(u8, u8)>,
) {
  stoves = List.filled_by(3, i => Stove { ..kiuas, id: i + 1, longest_log: 30 + i * 10 })
  stocks = List.filled_by(min(piles.size, 6), i => {
    (litres, length, dry_from) = piles[i]
    stock(i + 1, litres, longest_log: 30 + length % 4 * 10, dry_from: dry_from % 8)
  })

  needs = List.filled_by(min(wanted.size, 10), day => {
    (litres, which) = wanted[day]
    Need { day, stay: day, stove: stoves[which % 3], litres }
  })

  lacking = meet_needs(needs, stocks, stoves).filter(draw => draw.stock is none)
  expect lacking.sum(draw => Int(draw.litres)) == least_lacking(needs, stocks)
}

const today = march_1

// The batches are small, so that several can go in a day, and there are few ages, so that they tie.
// Some are dry only from a day of the visit.
fn drawn_book(seed: u64) -> Book {
  var rng = random.new(seed), book = Book { ..Book.blank(), repeats_visits: false }
  piles = 1 + rng.below(3)
  for i in 0..piles + rng.below(7) {
    wood = Wood {
      species: Species.all[i % 5],
      length: [25, 33, 50][rng.below(3)],
      stacked_on: today - 1000 - rng.below(4),
    }

    var batch = Batch(wood, 1 + rng.below(5), :shed)
    if rng.below(6) == 0 {
      batch.measure(today - 1, 300)
      batch.measure(today + rng.below(4), 200)
    }

    if i < piles {
      id = book.yard.stack("Pile", :shed, wood, 1)
      book.yard.change_pile(id, pile => pile.batches = [batch])
    } else {
      book.yard.change_pile(1 + rng.below(piles), pile => pile.batches.push(batch))
    }
  }

  for room in [Room.sauna, :cottage, :cottage] {
    book.save_stove(Stove {
      ..kiuas,
      id: unsaved,
      room,
      longest_log: [25, 33, 50, 50][rng.below(4)],
      winter_guess: rng.below(4),
      use_first: if rng.below(4) == 0 { 1 + rng.below(piles) } else { none },
    })
  }

  plan_visit(edit book, today, 5)
  book
}

// From the oldest batch, or the first listed of equals.
fn take_a_litre(edit pile: Pile) {
  var oldest = 0
  for i, batch in pile.batches {
    if batch.wood.stacked_on < pile.batches[oldest].wood.stacked_on { oldest = i }
  }

  if pile.batches[oldest].litres == 1 {
    _ = pile.batches.remove(oldest)
  } else {
    pile.batches[oldest].litres -= 1
  }
}

// The family asks Burn next for each litre, and takes it out of a real yard.
test "the forecast and its flags give the pile that Burn next would from the wood then left" (
  seed: u64,
) {
  set_time_limit(120s)
  book = drawn_book(seed)
  ahead = forecast(book, today, month_of(today))
  var yard = copy book.yard, lived = List<(Int, Int, Int?)>()
  for day in today..today + 5 {
    stocks = ahead.stocks_on(day)
    for stove in book.stoves {
      expect pick(stocks, stove, book.stoves, day).map(i => stocks[i].id)
        == recommend(yard, book.rates, stove, book.stoves, day)
    }

    for stove in book.stoves {
      for _ in 0..stove.winter_guess {
        advised = recommend(yard, book.rates, stove, book.stoves, day)
        lived.push((day, stove.id, advised))
        if advised is some(id) { yard.change_pile(id, take_a_litre) }
      }
    }
  }

  expect lived == ahead.draws.flat_map(draw => {
    List.filled(draw.litres, (draw.day, draw.stove.id, draw.stock.map(i => ahead.stocks[i].id)))
  })
}
