// A pile summed up for the advice and the forecast. It's judged by its longest log and its wettest
// batch, since nobody sorts a pile in the dark.
import ./drying { dry_date, is_dry_by }
import ./pile { Pile, burning_rank, total_of }
import ./rates { Rates }
import ./stove { Stove }
import ./wood { Batch }
import ./yard { Yard }

// One of a pile's batches. It's gone once the pile is down to `beneath` litres.
pub data Layer { beneath: Int, length: Int, stacked_on: Int }

// What the advice needs to know of a pile. `dry_from` is none if it isn't expected to dry.
pub type Stock {
  pub readonly key id: Int,
  pub readonly litres: Size,
  pub readonly longest_log: Int,
  pub readonly oldest_day: Int,
  pub readonly dry_from: Int?,
  pub readonly layers: List<Layer>,
}
  // However much has been burned, the length and the age are those of the batches that are left.
  claim every layer in @layers {
    layer.beneath >= @litres or (layer.length <= @longest_log and layer.stacked_on >= @oldest_day)
  }
  claim if @layers.any(it => it.beneath < @litres) {
    @layers.any(it => it.beneath < @litres and it.length == @longest_log)
      and @layers.any(it => it.beneath < @litres and it.stacked_on == @oldest_day)
  } else {
    @longest_log == 0 and @oldest_day == 0
  }

fn judged(id: Int, layers: [Layer], litres: Size, dry_from: Int?) -> Stock {
  claim result.id == id and result.litres == litres and result.dry_from == dry_from
  claim identical(result.layers, layers)

  left = layers.filter(layer => layer.beneath < litres)
  Stock {
    id,
    litres,
    longest_log: left.map(layer => layer.length).max() else 0,
    oldest_day: left.map(layer => layer.stacked_on).min() else 0,
    dry_from,
    layers,
  }
}

// The litres that are burned after the batch at a position: those that are younger, and those of
// its own age that are listed after it.
pub spec fn beneath(batches: [Batch], at: Int) -> Int {
  require 0 <= at < batches.size
  claim 0 <= result <= total_of(batches) - batches[at].litres

  day = batches[at].wood.stacked_on
  batches[..at].sum(it => if it.wood.stacked_on > day { Int(it.litres) } else { 0 })
    + batches[at + 1..].sum(it => if it.wood.stacked_on >= day { Int(it.litres) } else { 0 })
}

spec fn has_layers_of(stock: Stock, batches: [Batch]) -> Bool {
  stock.litres == total_of(batches)
    and stock.layers.size == batches.size
    and every i, batch in batches {
      stock.layers[i].beneath == beneath(batches, i)
        and stock.layers[i].length == batch.wood.length
        and stock.layers[i].stacked_on == batch.wood.stacked_on
    }
}

fn layer_at(batches: [Batch], at: Int) -> Layer {
  require 0 <= at < batches.size
  claim result.beneath == beneath(batches, at)
  claim result.length == batches[at].wood.length
    and result.stacked_on == batches[at].wood.stacked_on

  spec day = batches[at].wood.stacked_on
  var later = 0
  for i, batch in batches {
    invariant later
      == batches[..min(i, at)].sum(it => if it.wood.stacked_on > day { Int(it.litres) } else { 0 })
        + batches[at + 1..max(i, at + 1)].sum(it => if it.wood.stacked_on >= day {
          Int(it.litres)
        } else {
          0
        })

    if burning_rank(batches, i) > burning_rank(batches, at) { later += batch.litres }
  }

  Layer { beneath: later, length: batches[at].wood.length, stacked_on: batches[at].wood.stacked_on }
}

pub fn Stock.new(id: Int, batches: [Batch], dry_from: Int?) -> Stock {
  claim result.id == id and result.dry_from == dry_from and has_layers_of(result, batches)

  layers = List.filled_by(batches.size, i => layer_at(batches, i))
  judged(id, layers, batches.sum(batch => Int(batch.litres)), dry_from)
}

// The pile once it has been burned down to so many litres. The dry date can stay, since a pile is
// burned only when all of it is dry.
pub fn Stock.down_to(self, litres: Size) -> Stock {
  claim result.id == @id and result.litres == litres and result.dry_from == @dry_from
  claim identical(result.layers, @layers)

  judged(@id, @layers, litres, @dry_from)
}

// What's left of the batch that's burned next.
pub fn Stock.on_top(self) -> Size {
  claim result <= @litres and (result > 0) == (@litres > 0)
  claim every layer in @layers { not (@litres - result < layer.beneath < @litres) }

  var under = 0
  for layer in @layers {
    if layer.beneath < @litres { under = max(under, layer.beneath) }
  }

  @litres - under
}

pub fn Stock.is_dry(self, day: Int) -> Bool { is_dry_by(@dry_from, day) }

pub fn Stock.fits(self, stove: Stove) -> Bool { @longest_log <= stove.longest_log }

// The litres in dry piles, and in the others.
pub data Totals { dry: Int, drying: Int }

pub fn totals_on(stocks: [Stock], day: Int) -> Totals {
  dry = stocks.sum(stock => if stock.is_dry(day) { Int(stock.litres) } else { 0 })
  Totals { dry, drying: stocks.sum(stock => Int(stock.litres)) - dry }
}

// The brief's rule, said of each batch and without the code's helpers.
pub spec fn may_burn(pile: Pile, rates: Rates, stove: Stove, day: Int) -> Bool {
  every batch in pile.batches {
    batch.wood.length <= stove.longest_log and dry_date(batch, rates) is some(dry) and dry <= day
  }
}

pub spec fn are_dry(batches: [Batch], rates: Rates, day: Int) -> Bool {
  every batch in batches { dry_date(batch, rates) is some(dry) and dry <= day }
}

// The day from which the whole pile is dry. It's none if some batch isn't expected to dry.
pub fn last_dry_date(pile: Pile, rates: Rates) -> Int? {
  claim every day: Int {
    day < 0 or (result is some(last) and last <= day) == are_dry(pile.batches, rates, day)
  }

  var last = 0
  for batch in pile.batches { last = max(last, try dry_date(batch, rates)) }

  last
}

// The stock has the pile's batches, and fits and is dry just when the pile may be burned.
pub spec fn stands_for(stock: Stock, pile: Pile, rates: Rates) -> Bool {
  has_layers_of(stock, pile.batches)
    and every day: Int {
      day < 0 or stock.is_dry(day) == are_dry(pile.batches, rates, day)
    }
    and every stove: Stove, day: Int {
      day < 0 or (stock.fits(stove) and stock.is_dry(day)) == may_burn(pile, rates, stove, day)
    }
}

pub fn stock_of(id: Int, pile: Pile, rates: Rates) -> Stock {
  claim result.id == id and result.litres == total_of(pile.batches)
  claim stands_for(result, pile, rates)
  claim every batch in pile.batches { batch.wood.length <= result.longest_log }
  claim pile.batches.is_empty() or pile.batches.any(it => it.wood.length == result.longest_log)
  claim every batch in pile.batches { result.oldest_day <= batch.wood.stacked_on }
  claim pile.batches.is_empty() or pile.batches.any(it => it.wood.stacked_on == result.oldest_day)

  Stock(id, pile.batches, last_dry_date(pile, rates))
}

pub fn stocks_of(yard: Yard, rates: Rates) -> List<Stock> {
  claim result.map(stock => stock.id) == yard.piles.keys()
  claim every stock in result {
    yard.piles.get(stock.id) is some(pile)
      and stock.litres == total_of(pile.batches)
      and stands_for(stock, pile, rates)
  }

  yard.piles.map((id, pile) => stock_of(id, pile, rates))
}
