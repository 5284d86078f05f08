const sauna = Stove {
  id: 1,
  name: "Sauna",
  room: :sauna,
  longest_log: 50,
  winter_guess: 0,
  summer_guess: 0,
}

fn stock(id: Int, litres: Int, longest_log: Int = 33, dry_from: Int = 0) -> Stock {
  Stock { id, litres, longest_log, oldest_day: id, dry_from }
}

fn draws(needs: [(Int, Int)], stocks: [Stock]) -> List<(Int, Int?)> {
  wanted = needs.map(((day, litres)) => Need { day, stove: sauna, litres })
  meet_needs(wanted, stocks, [sauna]).map(draw => (draw.litres, draw.stock))
}

test "a need empties one pile, goes on to the next, and then is short" {
  expect draws([(5, 120), (6, 100)], [stock(1, 100), stock(2, 50)])
    == [(100, some(0)), (20, some(1)), (30, some(1)), (70, none)]
}

test "wood that dries later doesn't help an earlier visit, and long wood never does" {
  stocks = [stock(1, 100, dry_from: 6), stock(2, 100, longest_log: 51)]
  expect draws([(5, 30), (6, 30)], stocks) == [(30, none), (30, some(0))]
}

test "a day's wood is still in its pile that morning" {
  burned = Draw { day: 5, stove: sauna, litres: 30, stock: 0 }
  ahead = Forecast { stocks: [stock(1, 100)], stays: [], draws: [burned] }
  expect ahead.stocks_on(5)[0].litres == 100 and ahead.stocks_on(6)[0].litres == 70
}
