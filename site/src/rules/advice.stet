// Which pile to burn next.
import ./drying { curve_of }
import ./pile { Pile, total_of }
import ./rates { Rates }
import ./stock { Stock, may_burn, stock_of, stocks_of }
import ./stove { Stove }
import ./visit { Visit }
import ./yard { Yard }

// The pile has wood, fits the stove and is dry.
pub spec fn is_ready(stock: Stock, stove: Stove, day: Int) -> Bool {
  stock.litres > 0 and stock.fits(stove) and stock.is_dry(day)
}

// A stove's burning order. Of the other stoves, only the lengths that they take count.
pub spec fn goes_before(a: Stock, b: Stock, stove: Stove, stoves: [Stove]) -> Bool {
  if stove.use_first == b.id { return false }
  if stove.use_first == a.id { return true }
  take_a = stoves.count(it => a.longest_log <= it.longest_log)
  take_b = stoves.count(it => b.longest_log <= it.longest_log)
  if take_a != take_b { return take_a < take_b }
  a.oldest_day < b.oldest_day or (a.oldest_day == b.oldest_day and a.id < b.id)
}

// Behind a stove's chosen pile, the one with the lowest rank goes first.
pub fn rank_of(stock: Stock, stoves: [Stove]) -> (Int, Int, Int) {
  (Int(stoves.count(stove => stock.fits(stove))), stock.oldest_day, stock.id)
}

fn rank_for(stock: Stock, stove: Stove, stoves: [Stove]) -> (Bool, (Int, Int, Int)) {
  (stove.use_first != stock.id, rank_of(stock, stoves))
}

// Returns the position of the best pile. That's the stove's chosen one, or else the oldest, except
// that wood which fewer stoves can take goes first, so that a big stove doesn't eat a small one's
// short logs.
pub fn pick(stocks: [Stock], stove: Stove, stoves: [Stove], day: Int) -> Int? {
  claim if result is some(i) { 0 <= i < stocks.size and is_ready(stocks[i], stove, day) }
  claim if result is none {
    every stock in stocks { not is_ready(stock, stove, day) }
  }

  claim if result is some(i) {
    every stock in stocks {
      not is_ready(stock, stove, day) or not goes_before(stock, stocks[i], stove, stoves)
    }
  }

  var best: Int? = none, best_rank = (false, (0, 0, 0))
  for i, stock in stocks {
    invariant if best is some(at) {
      0 <= at < i and best_rank == rank_for(stocks[at], stove, stoves)
    }

    // No ready pile that has been seen goes before the best so far.
    invariant every seen in stocks[..i] {
      not is_ready(seen, stove, day)
        or (best is some(at) and not goes_before(seen, stocks[at], stove, stoves))
    }

    if not (stock.litres > 0 and stock.fits(stove) and stock.is_dry(day)) { continue }
    rank = rank_for(stock, stove, stoves)
    if best is none or rank < best_rank { (best, best_rank) = (i, rank) }
  }

  best
}

spec fn may_burn_chosen(yard: Yard, rates: Rates, stove: Stove, day: Int) -> Bool {
  stove.use_first is some(id)
    and yard.piles.get(id) is some(pile)
    and total_of(pile.batches) > 0
    and may_burn(pile, rates, stove, day)
}

// Returns the id of the pile to burn in this stove.
pub fn recommend(yard: Yard, rates: Rates, stove: Stove, stoves: [Stove], day: Size) -> Int? {
  claim if result is some(id) {
    yard.piles.get(id) is some(pile) and may_burn(pile, rates, stove, day)
  }

  // Nobody is left cold while there's a pile that they could burn.
  claim if result is none {
    every _, pile in yard.piles {
      total_of(pile.batches) <= 0 or not may_burn(pile, rates, stove, day)
    }
  }

  // The harm: being sent to other wood while the chosen pile could be burned.
  claim if may_burn_chosen(yard, rates, stove, day) { result == stove.use_first }

  // No pile that could be burned should have gone before it.
  claim if result is some(id) {
    every other_id, other in yard.piles {
      total_of(other.batches) <= 0
        or not may_burn(other, rates, stove, day)
        or not goes_before(
          stock_of(other_id, other, rates),
          stock_of(id, yard.piles[id], rates),
          stove,
          stoves,
        )
    }
  }

  stocks = stocks_of(yard, rates)
  stocks[try pick(stocks, stove, stoves, day)].id
}

// The pile that a stove most likely burned on a visit, going by the advice at the time.
pub fn likely_pile(yard: Yard, rates: Rates, stove: Stove, stoves: [Stove], visit: Visit) -> Int? {
  // It's one that could be burned before the family left, and one is found if any could.
  spec last_day = visit.arrives + visit.days - 1
  claim if result is some(id) {
    yard.piles.get(id) is some(pile) and may_burn(pile, rates, stove, last_day)
  } else {
    every _, pile in yard.piles {
      total_of(pile.batches) <= 0 or not may_burn(pile, rates, stove, last_day)
    }
  }

  claim if may_burn_chosen(yard, rates, stove, visit.arrives) { result == stove.use_first }

  on_arrival = recommend(yard, rates, stove, stoves, visit.arrives)
  if on_arrival is not none { return on_arrival }
  recommend(yard, rates, stove, stoves, visit.span().end - 1)
}

// The harm that the dry date is there to prevent: wet wood in a stove.
pub proof fn wood_that_may_burn_is_not_wet(pile: Pile, rates: Rates, stove: Stove, day: Int) {
  require may_burn(pile, rates, stove, day)
  claim every batch in pile.batches { curve_of(batch, rates).on(day) <= rates.dry_percent * 10_000 }
  claim every batch in pile.batches {
    every read_on, reading in batch.readings { read_on < day or reading <= rates.dry_percent * 10 }
  }
}
