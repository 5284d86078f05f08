const sauna = Stove {
  id: 1,
  name: "Sauna",
  room: :sauna,
  longest_log: 50,
  winter_guess: 0,
  summer_guess: 0,
}

fn stock(id: Int, litres: Int, longest_log: Int = 33, dry_from: Int = 0) -> Stock {
  Stock { id, litres, longest_log, oldest_day: id, dry_from }
}

fn draws(needs: [(Int, Int)], stocks: [Stock]) -> List<(Int, Int?)> {
  wanted = needs.map(((day, litres)) => Need { day, stay: day, stove: sauna, litres })
  meet_needs(wanted, stocks, [sauna]).map(draw => (draw.litres, draw.stock))
}

test "a need empties one pile, goes on to the next, and then is short" {
  expect draws([(5, 120), (6, 100)], [stock(1, 100), stock(2, 50)])
    == [(100, some(0)), (20, some(1)), (30, some(1)), (70, none)]
}

test "wood that dries later doesn't help an earlier visit, and long wood never does" {
  stocks = [stock(1, 100, dry_from: 6), stock(2, 100, longest_log: 51)]
  expect draws([(5, 30), (6, 30)], stocks) == [(30, none), (30, some(0))]
}

test "a chosen pile is burned from the day that it's dry until it's gone" {
  stove = Stove { ..sauna, use_first: 2 }
  needs = List.filled_by(3, i => Need { day: 5 + i, stay: i, stove, litres: 30 })
  burned = meet_needs(needs, [stock(1, 100), stock(2, 50, dry_from: 6)], [stove])
  expect burned.map(draw => (draw.litres, draw.stock))
    == [(30, some(0)), (30, some(1)), (20, some(1)), (10, some(0))]
}

test "a day's wood is still in its pile that morning" {
  burned = Draw { day: 5, stay: 0, stove: sauna, litres: 30, stock: 0 }
  ahead = Forecast { stocks: [stock(1, 100)], stays: [], draws: [burned] }
  expect ahead.stocks_on(5)[0].litres == 100 and ahead.stocks_on(6)[0].litres == 70
}

// However wood is shared out, the needs that only some set of piles can meet go short by what that
// set lacks. The worst such set gives the least that any order of burning can lack.
fn least_lacking(needs: [Need], stocks: [Stock]) -> Int {
  var worst = 0
  for chosen in 0..(1 << stocks.size) {
    var others = List<Stock>(), litres = 0
    for i, it in stocks {
      if (chosen >> i) % 2 == 1 { litres += it.litres } else { others.push(it) }
    }

    confined = needs.filter(need => {
      others.all(it => it.longest_log > need.stove.longest_log or (it.dry_from else 0) > need.day)
    })

    worst = max(worst, confined.sum(need => Int(need.litres)) - litres)
  }

  worst
}

test "with no pile chosen, no other order of burning would leave less lacking in all" (
  piles: List<(u8, u8, u8)>,
  wanted: List<(u8, u8)>,
) {
  stoves = List.filled_by(3, i => Stove { ..sauna, id: i + 1, longest_log: 30 + i * 10 })
  stocks = List.filled_by(min(piles.size, 6), i => {
    (litres, length, dry_from) = piles[i]
    stock(i + 1, litres, longest_log: 30 + length % 4 * 10, dry_from: dry_from % 8)
  })

  needs = List.filled_by(min(wanted.size, 10), day => {
    (litres, which) = wanted[day]
    Need { day, stay: day, stove: stoves[which % 3], litres }
  })

  lacking = meet_needs(needs, stocks, stoves).filter(draw => draw.stock is none)
  expect lacking.sum(draw => draw.litres) == least_lacking(needs, stocks)
}
