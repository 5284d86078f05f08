// Plays the expected visits forward, burning at each one the piles that would be recommended.
import time { YearMonth }

import ./advice { Stock, pick, stocks_of }
import ./book { Book }
import ./days { Day }
import ./demand { Need, Stay, expected_stays, needs_of }
import ./stove { Stove }

// `stock` is a position in the list of stocks. It's none for wood that's wanted and isn't there.
pub data Draw { day: Int, stove: Stove, litres: Int, stock: Int? }

pub data Forecast { stocks: List<Stock>, stays: List<Stay>, draws: List<Draw> }

spec fn drawn_from(draws: [Draw], stock: Int) -> Int {
  draws.sum(draw => if draw.stock == stock { draw.litres } else { 0 })
}

spec fn is_allowed(draw: Draw, stocks: [Stock]) -> Bool {
  if draw.stock is some(i) {
    0 <= i < stocks.size and stocks[i].fits(draw.stove) and stocks[i].is_dry(draw.day)
  } else {
    true
  }
}

spec fn is_accounted_for(stocks: [Stock], left: [Stock], draws: [Draw]) -> Bool {
  left.size == stocks.size
    and every draw in draws { is_allowed(draw, stocks) }
    and every i in 0..stocks.size {
      left[i].longest_log == stocks[i].longest_log
        and left[i].dry_from == stocks[i].dry_from
        and left[i].litres + drawn_from(draws, i) == stocks[i].litres
    }
}

fn meet_needs(needs: [Need], stocks: [Stock], stoves: [Stove]) -> List<Draw> {
  // The forecast never counts on wood that's too long or not yet dry.
  claim every draw in result { is_allowed(draw, stocks) }

  // It doesn't burn the same wood twice, or lose sight of a need.
  claim every i in 0..stocks.size { drawn_from(result, i) <= stocks[i].litres }
  claim result.sum(draw => draw.litres) == needs.sum(need => Int(need.litres))

  var left = stocks.list(), draws = List<Draw>()
  for at, need in needs {
    invariant is_accounted_for(stocks, left, draws)
    invariant draws.sum(draw => draw.litres) == needs[..at].sum(it => Int(it.litres))

    var wanted: Int = need.litres
    while wanted > 0 {
      // Each litre of a pile is either drawn or left, and each litre of a need is drawn or wanted.
      invariant wanted >= 0 and is_accounted_for(stocks, left, draws)
      invariant draws.sum(draw => draw.litres) + wanted == needs[..at + 1].sum(it => Int(it.litres))

      stock = pick(left, need.stove, stoves, need.day)
      var litres = wanted
      if stock is some(i) {
        litres = min(wanted, left[i].litres)
        left[i].litres -= litres
      }

      draws.push(Draw { day: need.day, stove: need.stove, litres, stock })
      wanted -= litres
    }
  }

  draws
}

pub fn forecast(book: Book, today: Day, last_month: YearMonth) -> Forecast {
  stocks = stocks_of(book.yard, book.rates)
  stays = expected_stays(book, today, last_month)
  Forecast { stocks, stays, draws: meet_needs(needs_of(book, stays), stocks, book.stoves) }
}

// The piles as they're expected to stand on the morning of a day.
pub fn Forecast.stocks_on(self, day: Int) -> List<Stock> {
  var stocks = copy @stocks
  for draw in @draws {
    if draw.day < day and draw.stock is some(i) { stocks[i].litres -= draw.litres }
  }

  stocks
}
