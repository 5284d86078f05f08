// The job in the yard that would help most: sawing, parting dry wood from wet, or getting wood
// under a roof in time.
import ./book { Book }
import ./days { Day, Span, next_winter }
import ./forecast { Draw, drawn_for }
import ./order { Order, Work }
import ./outlook { Cut, Outlook, lacks_nothing, outlook_of, rounded_up, supplied }
import ./pile { Pile }
import ./rates { Rates }
import ./stock { Stock, stock_of }
import ./trial { Lack, Trial, lack_in }
import ./wood { Batch }
import ./yard { Destination }

// Wood to take today from the batch at a position in a pile, to a new pile in the woodshed.
pub data Job { pile: Int, batch: Int, litres: Int, work: Work }

// What would be left to buy and to cut, adding up each stove's rounded amount.
pub data Suggestion { job: Job, to_buy: Int, to_cut: Int }

fn Suggestion.new(job: Job, cuts: [Cut]) -> Suggestion {
  claim result.job == job
  claim result.to_buy == cuts.sum(cut => cut.to_buy.ceil_div(100) * 100)
  claim result.to_cut == cuts.sum(cut => cut.to_cut.ceil_div(100) * 100)

  Suggestion {
    job,
    to_buy: cuts.sum(cut => rounded_up(cut.to_buy)),
    to_cut: cuts.sum(cut => rounded_up(cut.to_cut)),
  }
}

// The litres to take from each batch of the job's pile.
pub fn Job.amounts(self, pile: Pile) -> List<Int> {
  List.filled_by(pile.batches.size, i => if i == @batch { @litres } else { 0 })
}

fn book_after(job: Job, book: Book, today: Day) -> Book {
  pile = book.yard.pile(job.pile)
  to = Destination.new_pile(book.yard.name_for_split(pile.name), :shed)
  order = Order { work: job.work, from: job.pile, amounts: job.amounts(pile), to, day: today }
  var after = book
  order.carry_out(edit after.yard, today)
  after
}

fn is_better(after: Lack, before: Lack) -> Bool {
  never_short = Int.max_value()
  (after.to_buy, after.to_cut) < (before.to_buy, before.to_cut)
    and after.in_sauna <= before.in_sauna
    and (after.sauna_short_from else never_short) >= (before.sauna_short_from else never_short)
}

// The pile that the whole batch would make in the woodshed. Its id comes after every other.
fn new_stock(batch: Batch, work: Work, rates: Rates, today: Day) -> Stock {
  var worked = copy batch
  if work is :saw(length) { worked.saw(length, today) }
  worked.move_under(:shed, today)
  stock_of(Int.max_value(), Pile { name: "", shelter: :shed, batches: [worked] }, rates)
}

// The jobs to consider for one batch, each with the stocks that it would leave. How much is taken
// doesn't change how wood dries, so the drying is worked out once for both of a stove's amounts.
fn jobs_on(
  id: Int,
  pile: Pile,
  position: Int,
  rates: Rates,
  outlook: Outlook,
) -> List<(Job, List<Stock>)> {
  batch = pile.batches[position]
  var rest = copy pile
  _ = rest.batches.remove(position)
  without_batch = stock_of(id, rest, rates)

  var jobs = List<(Job, List<Stock>)>()
  for cut in outlook.cuts {
    amounts = [cut.to_buy, cut.to_buy + cut.to_cut].filter(litres => litres > 0)
    if amounts.is_empty() { continue }
    longest = cut.stove.longest_log
    work: Work = if batch.wood.length > longest { :saw(longest) } else { :move }
    moved = new_stock(batch, work, rates, outlook.today) catch _ { continue }
    for wanted in amounts {
      litres = min(rounded_up(wanted), batch.litres)
      job = Job { pile: id, batch: position, litres, work }
      if jobs.any(other => other.0 == job) or not batch.can_give(litres, outlook.today) { continue }
      var stocks = copy outlook.forecast.stocks
      for edit stock in stocks {
        if stock.id != id { continue }
        if litres == batch.litres {
          stock = copy without_batch
        } else {
          var left = copy pile.batches
          left[position].litres -= litres
          stock = Stock(id, left, stock.dry_from)
        }
      }

      stocks.push(moved.down_to(litres))
      jobs.push((job, stocks))
    }
  }

  jobs
}

fn best_job(book: Book, outlook: Outlook) -> Job? {
  before = lack_in(outlook)
  if before.to_buy + before.to_cut == 0 { return none }
  trial = Trial(book, outlook)
  var best: Job? = none, best_rank = (0, 0, 0, 0, 0, 0, 0)
  for id, pile in book.yard.piles {
    for position, batch in pile.batches {
      for (job, stocks) in jobs_on(id, pile, position, book.rates, outlook) {
        lack = trial.lack_with(stocks)
        if not is_better(lack, before) { continue }

        // Piles are listed by their ids.
        (stacked_on, length) = (
          Int(batch.wood.stacked_on),
          Int(if job.work is :saw(to) { to } else { batch.wood.length }),
        )
        rank = (lack.to_buy, lack.to_cut, job.litres, stacked_on, -length, id, job.batch)
        if best is none or rank < best_rank { (best, best_rank) = (job, rank) }
      }
    }
  }

  best
}

spec fn is_as_promised(suggestion: Suggestion, book: Book, before: Outlook) -> Bool {
  done = book_after(suggestion.job, book, before.today) catch _ { return false }
  after = outlook_of(done, before.today)
  suggestion.to_buy == after.cuts.sum(cut => cut.to_buy.ceil_div(100) * 100)
    and suggestion.to_cut == after.cuts.sum(cut => cut.to_cut.ceil_div(100) * 100)
    and leaves_less(after.cuts, before.cuts)
    and spares_the_sauna(after.forecast.draws, before.forecast.draws, before.today)
}

spec fn leaves_less(after: [Cut], before: [Cut]) -> Bool {
  saved = before.sum(cut => cut.to_buy) - after.sum(cut => cut.to_buy)
  saved > 0 or (saved == 0 and after.sum(cut => cut.to_cut) < before.sum(cut => cut.to_cut))
}

// The harm: the family does the job, and comes to a cold sauna that would have been warm. To the
// end of next winter it lacks no more, and it's never short unless it would have been by that day.
spec fn spares_the_sauna(after: [Draw], before: [Draw], today: Day) -> Bool {
  span = Span { first: today, end: next_winter(today).end }
  drawn_for(after, :sauna, span) - supplied(after, :sauna, span)
      <= drawn_for(before, :sauna, span) - supplied(before, :sauna, span)
    and every end in today..=span.end {
      so_far = Span { first: today, end }
      lacks_nothing(after, :sauna, so_far) or not lacks_nothing(before, :sauna, so_far)
    }
}

// `outlook` is the book's own, as it stands. The quick trial only chooses the job. What's promised
// comes from doing it in a copy of the book, and from the same forecast that the page shows.
pub fn next_job(book: Book, outlook: Outlook) -> Suggestion? {
  // Done as suggested, the job is accepted, and leaves just what it promised.
  claim if result is some(it) { is_as_promised(it, book, outlook) }

  job = try best_job(book, outlook)
  done = book_after(job, book, outlook.today) catch _ { panic("the best job can't be done") }
  after = outlook_of(done, outlook.today)
  if not is_better(lack_in(after), lack_in(outlook)) {
    panic("the trial and the forecast disagree")
  }

  Suggestion(job, after.cuts)
}
