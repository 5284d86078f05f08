// Plays the expected visits forward, burning on each day the piles that would be recommended.
import time { YearMonth }

import ./advice { goes_before, is_ready, pick }
import ./book { Book }
import ./days { Day, Span, days_of }
import ./demand {
  Need, Stay, are_in_turn, expected_stays, expected_use, has_planned_days, is_in_turn,
  litres_needed, needs_of,
}
import ./stock { Stock, are_dry, beneath, stands_for, stocks_of }
import ./stove { Room, Stove }
import ./yard { litres_in_pile }

// `stock` is a position in the list of stocks. It's none for wood that's wanted and isn't there.
pub data Draw { day: Int, stay: Int, stove: Stove, litres: Size, stock: Int? }

pub data Forecast { stocks: List<Stock>, stays: List<Stay>, draws: List<Draw> }

spec fn drawn_from(draws: [Draw], stock: Int) -> Int {
  draws.sum(draw => if draw.stock == stock { Int(draw.litres) } else { 0 })
}

// What a room's stoves burn or lack over some time.
pub spec fn drawn_for(draws: [Draw], room: Room, span: Span) -> Int {
  draws.sum(it => if it.stove.room == room and span.has(it.day) { Int(it.litres) } else { 0 })
}

// A pile once the draws have been burned.
spec fn rest_of(stocks: [Stock], i: Int, draws: [Draw]) -> Stock {
  stocks[i].down_to(Size.of(stocks[i].litres - drawn_from(draws, i)) else 0)
}

// The draw is from the pile that's first in the stove's order, going by what the earlier ones left,
// and stays within its top batch. It's lacking only if no pile will do.
spec fn is_next(draw: Draw, earlier: [Draw], stocks: [Stock], stoves: [Stove]) -> Bool {
  if draw.stock is some(i) {
    0 <= i < stocks.size
      and is_ready(rest_of(stocks, i, earlier), draw.stove, draw.day)
      and draw.litres <= rest_of(stocks, i, earlier).on_top()
      and every j in 0..stocks.size {
        not is_ready(rest_of(stocks, j, earlier), draw.stove, draw.day)
          or not goes_before(
            rest_of(stocks, j, earlier),
            rest_of(stocks, i, earlier),
            draw.stove,
            stoves,
          )
      }
  } else {
    every j in 0..stocks.size {
      not is_ready(rest_of(stocks, j, earlier), draw.stove, draw.day)
    }
  }
}

// No pile is ever overdrawn, and each draw is the one that's next.
spec fn are_as_advised(draws: [Draw], stocks: [Stock], stoves: [Stove]) -> Bool {
  every at, draw in draws {
    is_next(draw, draws[..at], stocks, stoves)
      and every i, stock in stocks { 0 <= drawn_from(draws[..at], i) <= stock.litres }
  }
}

spec fn is_accounted_for(stocks: [Stock], left: [Stock], draws: [Draw]) -> Bool {
  left.size == stocks.size and every i in 0..stocks.size {
    drawn_from(draws, i) >= 0
      and left[i].litres + drawn_from(draws, i) == stocks[i].litres
      and identical(left[i], stocks[i].down_to(left[i].litres))
  }
}

spec fn is_for_one_of(draw: Draw, needs: [Need]) -> Bool {
  draw.litres > 0 and needs.any(need => need.day == draw.day and need.stove == draw.stove)
}

// The part of a need that the draw is for.
spec fn need_of(draw: Draw) -> Need {
  Need { day: draw.day, stay: draw.stay, stove: draw.stove, litres: draw.litres }
}

fn meet_needs(needs: [Need], stocks: [Stock], stoves: [Stove]) -> List<Draw> {
  // The harm: the family burns as advised, and ends up with other wood than was forecast.
  claim are_as_advised(result, stocks, stoves)

  // It doesn't burn the same wood twice, or lose sight of a need.
  claim every i in 0..stocks.size { drawn_from(result, i) <= stocks[i].litres }
  claim result.sum(draw => Int(draw.litres)) == needs.sum(need => Int(need.litres))
  claim every room: Room, span: Span {
    drawn_for(result, room, span) == litres_needed(needs, room, span)
  }

  claim every draw in result { is_for_one_of(draw, needs) }
  claim if are_in_turn(needs) { are_in_turn(result.map(need_of)) }

  var left = stocks.list(), draws = List<Draw>()
  for at, need in needs {
    invariant if are_in_turn(needs) {
      are_in_turn(draws.map(need_of))
        and every draw in draws { at > 0 and is_in_turn(need_of(draw), needs[at - 1]) }
    }

    var wanted: Int = need.litres
    while wanted > 0 {
      // Each litre of a pile is either drawn or left, and each litre of a need is drawn or wanted.
      invariant wanted >= 0 and is_accounted_for(stocks, left, draws)
      invariant are_as_advised(draws, stocks, stoves)
      invariant draws.sum(draw => Int(draw.litres)) + wanted
        == needs[..at + 1].sum(it => Int(it.litres))
      invariant every room: Room, span: Span {
        drawn_for(draws, room, span)
            + (if need.stove.room == room and span.has(need.day) { wanted } else { 0 })
          == litres_needed(needs[..at + 1], room, span)
      }

      stock = pick(left, need.stove, stoves, need.day)
      var litres = wanted
      if stock is some(i) {
        // Once a batch is gone, another pile may be the one to burn.
        litres = min(wanted, left[i].on_top())
        left[i] = stocks[i].down_to(left[i].litres - litres)
      }

      draws.push(Draw { day: need.day, stay: need.stay, stove: need.stove, litres, stock })
      wanted -= litres
    }
  }

  draws
}

// The stocks are all of the book's piles, and are burned in Burn next's order as they shrink.
spec fn follows_advice(forecast: Forecast, book: Book) -> Bool {
  forecast.stocks.map(stock => stock.id) == book.yard.piles.keys()
    and every stock in forecast.stocks {
      book.yard.piles.get(stock.id) is some(pile) and stands_for(stock, pile, book.rates)
    }
    and are_as_advised(forecast.draws, forecast.stocks, book.stoves)
}

// Each draw is some wood for one of the book's stoves. They go day by day from today, sauna first.
spec fn serves_in_turn(forecast: Forecast, book: Book, today: Day) -> Bool {
  are_in_turn(forecast.draws.map(need_of)) and every draw in forecast.draws {
    draw.litres > 0 and book.stoves.has(draw.stove) and draw.day >= today
  }
}

// Over any time, a room burns or lacks just its stoves' typical use for the days expected.
pub spec fn has_every_need(forecast: Forecast, book: Book) -> Bool {
  every room: Room, span: Span {
    drawn_for(forecast.draws, room, span) == expected_use(book, forecast.stays, room, span)
  }
}

// This is the forecast's rule: which wood is burned, when, and how much.
pub spec fn is_forecast_for(forecast: Forecast, book: Book, today: Day) -> Bool {
  follows_advice(forecast, book)
    and serves_in_turn(forecast, book, today)
    and has_every_need(forecast, book)
}

pub fn forecast(book: Book, today: Day, last_month: YearMonth) -> Forecast {
  claim is_forecast_for(result, book, today)
  claim has_planned_days(book, result.stays, today, days_of(last_month).end)

  stocks = stocks_of(book.yard, book.rates)
  stays = expected_stays(book, today, last_month)
  Forecast { stocks, stays, draws: meet_needs(needs_of(book, stays), stocks, book.stoves) }
}

// The piles as they're expected to stand on the morning of a day.
pub fn Forecast.stocks_on(self, day: Int) -> List<Stock> {
  claim result.size == @stocks.size
  claim every i, stock in result {
    stock == @stocks[i].down_to(stock.litres)
      and stock.litres == @stocks[i].litres - drawn_from(@draws.filter(draw => draw.day < day), i)
  }

  var left = @stocks.map(stock => stock.litres)
  for draw in @draws {
    if draw.day < day and draw.stock is some(i) { left[i] -= draw.litres }
  }

  List.filled_by(left.size, i => @stocks[i].down_to(left[i]))
}

// The rest of this file is what follows from the rule. The rule speaks of stocks, and these speak
// of the batches in the book's own piles.

// Like may_burn, for the draw's stove and day, once so many of the pile's litres have been burned.
spec fn may_burn_rest(id: Int, burned: Int, draw: Draw, book: Book) -> Bool {
  book.yard.piles.get(id) is some(pile)
    and are_dry(pile.batches, book.rates, draw.day)
    and every i, batch in pile.batches {
      beneath(pile.batches, i) >= litres_in_pile(book.yard, id) - burned
        or batch.wood.length <= draw.stove.longest_log
    }
}

proof fn rests_are_the_piles(forecast: Forecast, book: Book, today: Day) {
  require is_forecast_for(forecast, book, today)
  claim every at, draw in forecast.draws {
    every i, stock in forecast.stocks {
      burned = drawn_from(forecast.draws[..at], i)
      is_ready(rest_of(forecast.stocks, i, forecast.draws[..at]), draw.stove, draw.day)
        == (burned != litres_in_pile(book.yard, stock.id)
          and may_burn_rest(stock.id, burned, draw, book))
    }
  }
}

// No pile gives more than it has, or gives wood that's too long or wet.
pub proof fn burns_only_what_it_may(forecast: Forecast, book: Book, today: Day) {
  require is_forecast_for(forecast, book, today)
  claim every i, stock in forecast.stocks {
    drawn_from(forecast.draws, i) <= litres_in_pile(book.yard, stock.id)
  }

  claim every at, draw in forecast.draws {
    if draw.stock is some(i) {
      forecast.stocks.get(i) is some(stock)
        and may_burn_rest(stock.id, drawn_from(forecast.draws[..at], i), draw, book)
    }
  }

  rests_are_the_piles(forecast, book, today)
}

// Wood is lacking only once each of the book's piles that the stove may burn has been used up.
pub proof fn overlooks_no_pile(forecast: Forecast, book: Book, today: Day) {
  require is_forecast_for(forecast, book, today)
  claim every at, draw in forecast.draws {
    draw.stock is not none or every i, stock in forecast.stocks {
      not may_burn_rest(stock.id, drawn_from(forecast.draws[..at], i), draw, book)
        or drawn_from(forecast.draws[..at], i) == litres_in_pile(book.yard, stock.id)
    }
  }

  rests_are_the_piles(forecast, book, today)
}

// A stove burns its chosen pile whenever it may, until all of that pile has been burned.
pub proof fn follows_choices(forecast: Forecast, book: Book, today: Day) {
  require is_forecast_for(forecast, book, today)
  claim every at, draw in forecast.draws {
    every i, stock in forecast.stocks {
      not (draw.stove.use_first == stock.id
          and may_burn_rest(stock.id, drawn_from(forecast.draws[..at], i), draw, book))
        or (draw.stock is some(burned) and forecast.stocks.get(burned)?.id == stock.id)
        or drawn_from(forecast.draws[..at], i) == litres_in_pile(book.yard, stock.id)
    }
  }

  rests_are_the_piles(forecast, book, today)
}
