// What the stoves would lack with other piles. It burns them as the forecast does, but keeps only
// the totals, which makes it quick enough to try hundreds of jobs.
import ./advice { rank_of }
import ./book { Book }
import ./days { Day, Span, next_winter }
import ./demand { needs_of }
import ./drying { is_dry_by }
import ./outlook { Outlook, balance_for }
import ./stock { Stock }
import ./stove { Stove }

// What's lacking, before rounding. The sauna's figures are from today to the end of next winter.
pub data Lack { to_buy: Int, to_cut: Int, in_sauna: Int, sauna_short_from: Int? }

// What a stove wants on a date before another's turn comes, and how it counts if it isn't there.
data Want {
  day: Int,
  stove_id: Int,
  longest_log: Int,
  use_first: Int?,
  litres: Int,
  can_be_cut: Bool,
  is_for_sauna: Bool,
}

// The stock is as it was when its top batch was begun, and `on_top` is what's left of that batch.
data Burning { stock: Stock, on_top: Int }

fn begin(stock: Stock) -> Burning { Burning { stock, on_top: stock.on_top() } }

pub type Trial { stoves: List<Stove>, wants: List<Want> }

pub fn through_next_winter(today: Day) -> Span {
  Span { first: today, end: next_winter(today).end }
}

pub fn lack_in(outlook: Outlook) -> Lack {
  sauna = balance_for(outlook.forecast.draws, :sauna, through_next_winter(outlook.today))
  Lack {
    to_buy: outlook.cuts.sum(cut => cut.to_buy),
    to_cut: outlook.cuts.sum(cut => cut.to_cut),
    in_sauna: sauna.short,
    sauna_short_from: sauna.first_short_day,
  }
}

pub fn Trial.new(book: Book, outlook: Outlook) -> Trial {
  watched = through_next_winter(outlook.today)
  var wants = List<Want>()
  for need in needs_of(book, outlook.forecast.stays) {
    (day, stove) = (need.day, need.stove)
    if wants.last() is some(last) and last.day == day and last.stove_id == stove.id {
      wants[wants.size - 1].litres += need.litres
      continue
    }

    wants.push(Want {
      day,
      stove_id: stove.id,
      longest_log: stove.longest_log,
      use_first: stove.use_first,
      litres: need.litres,
      can_be_cut: outlook.cuts.any(it => it.stove.id == stove.id and is_dry_by(it.dry_from, day)),
      is_for_sauna: stove.room == :sauna and watched.has(day),
    })
  }

  Trial { stoves: book.stoves, wants }
}

pub fn Trial.lack_with(self, stocks: [Stock]) -> Lack {
  usable = stocks.filter(stock => @stoves.any(stove => stock.fits(stove)))
  var left = usable.sorted_by(stock => rank_of(stock, @stoves)).map(begin)
  var lack = Lack { to_buy: 0, to_cut: 0, in_sauna: 0, sauna_short_from: none }
  for want in @wants {
    short = burn(edit left, want, @stoves)
    if want.can_be_cut { lack.to_cut += short } else { lack.to_buy += short }
    if want.is_for_sauna and short > 0 {
      lack.in_sauna += short
      if lack.sauna_short_from is none { lack.sauna_short_from = want.day }
    }
  }

  lack
}

fn Want.can_burn(self, stock: Stock) -> Bool {
  stock.longest_log <= @longest_log and stock.is_dry(@day)
}

// The position of the stove's chosen pile if it may be burned, or else of the first that may.
fn Want.next_among(self, piles: [Burning]) -> Int? {
  if @use_first is some(id)
      and piles.find_where(it => it.stock.id == id and @can_burn(it.stock)) is some(i) {
    return i
  }

  piles.find_where(it => @can_burn(it.stock))
}

// Burns the piles, and keeps them in order of rank. One that loses a batch is ranked again, or
// dropped if it's empty. Returns the litres still wanted.
fn burn(edit piles: List<Burning>, want: Want, stoves: [Stove]) -> Int {
  var wanted = want.litres
  while wanted > 0 {
    i = want.next_among(piles) else break
    litres = min(wanted, piles[i].on_top)
    wanted -= litres
    piles[i].on_top -= litres
    if piles[i].on_top > 0 { continue }

    was = piles.remove(i).stock
    if was.litres == was.on_top() { continue }
    rest = was.down_to(was.litres - was.on_top())
    rank = rank_of(rest, stoves)
    piles.insert(piles.partition_point(it => rank_of(it.stock, stoves) < rank), begin(rest))
  }

  wanted
}
