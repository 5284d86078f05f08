// The job in the yard that would help most: sawing, parting dry wood from wet, or getting wood
// under a roof in time.
import ./book { Book }
import ./days { Day, Span, next_winter }
import ./drying { dry_date }
import ./forecast { Draw, drawn_for }
import ./order { Order, Work }
import ./outlook { Cut, Outlook, lacks_nothing, outlook_of, rounded_up, supplied }
import ./pile { Pile }
import ./stock { Stock, stock_of }
import ./trial { Lack, Trial, lack_in }
import ./wood { Batch, Wood }
import ./yard { Destination }

// Wood to take today from the batch at a position in a pile, to a new pile in the woodshed.
pub data Job { pile: Int, batch: Int, litres: Int, work: Work }

// What would be left to buy and to cut, adding up each stove's rounded amount.
pub data Suggestion { job: Job, to_buy: Int, to_cut: Int }

fn Suggestion.new(job: Job, cuts: [Cut]) -> Suggestion {
  claim result.job == job
  claim result.to_buy == cuts.sum(cut => cut.to_buy.ceil_div(100) * 100)
  claim result.to_cut == cuts.sum(cut => cut.to_cut.ceil_div(100) * 100)

  Suggestion {
    job,
    to_buy: cuts.sum(cut => rounded_up(cut.to_buy)),
    to_cut: cuts.sum(cut => rounded_up(cut.to_cut)),
  }
}

// The litres to take from each batch of the job's pile.
pub fn Job.amounts(self, pile: Pile) -> List<Int> {
  List.filled_by(pile.batches.size, i => if i == @batch { @litres } else { 0 })
}

fn book_after(job: Job, book: Book, today: Day) -> Book {
  pile = book.yard.pile(job.pile)
  to = Destination.new_pile(book.yard.name_for_split(pile.name), :shed)
  order = Order { work: job.work, from: job.pile, amounts: job.amounts(pile), to, day: today }
  var after = book
  order.carry_out(edit after.yard, today)
  after
}

fn is_better(after: Lack, before: Lack) -> Bool {
  never_short = Int.max_value()
  (after.to_buy, after.to_cut) < (before.to_buy, before.to_cut)
    and after.in_sauna <= before.in_sauna
    and (after.sauna_short_from else never_short) >= (before.sauna_short_from else never_short)
}

// For each stove, what it has to buy and all that it lacks, sawn to fit it if need be.
fn jobs_on(pile: Int, position: Int, batch: Batch, outlook: Outlook) -> List<Job> {
  var jobs = List<Job>()
  for cut in outlook.cuts {
    longest = cut.stove.longest_log
    work: Work = if batch.wood.length > longest { :saw(longest) } else { :move }
    for wanted in [cut.to_buy, cut.to_buy + cut.to_cut] {
      if wanted == 0 { continue }
      job = Job { pile, batch: position, litres: min(rounded_up(wanted), batch.litres), work }
      if batch.can_give(job.litres, outlook.today) and not jobs.has(job) { jobs.push(job) }
    }
  }

  jobs
}

// The pile that the whole batch would make in the woodshed.
fn new_stock(batch: Batch, work: Work, book: Book, today: Day) -> Stock {
  var worked = copy batch
  if work is :saw(length) { worked.saw(length, today) }
  worked.move_under(:shed, today)
  Stock(book.yard.new_pile_id(), [worked], dry_date(worked, book.rates))
}

// What a batch's jobs have in common. Dry dates are slow to work out, and don't depend on how much
// is taken, so each is found once. `new_piles` leaves out work that the book would refuse.
data Parts { without_batch: Stock, new_piles: Map<Work, Stock> }

fn parts_for(id: Int, pile: Pile, position: Int, jobs: [Job], book: Book, today: Day) -> Parts {
  var rest = copy pile, new_piles = Map<Work, Stock>()
  batch = rest.batches.remove(position)
  for job in jobs {
    if new_piles.has(job.work) { continue }
    new_piles[job.work] = new_stock(batch, job.work, book, today) catch _ { continue }
  }

  Parts { without_batch: stock_of(id, rest, book.rates), new_piles }
}

// The stock of the job's own pile, once the job has taken its wood.
fn stock_left_by(job: Job, pile: Pile, was: Stock, parts: Parts) -> Stock {
  if job.litres == pile.batches[job.batch].litres { return parts.without_batch }
  var left = copy pile.batches
  left[job.batch].litres -= job.litres
  Stock(was.id, left, was.dry_from)
}

// It's none for a job that the book would refuse.
fn stocks_after(job: Job, pile: Pile, stocks: [Stock], parts: Parts) -> List<Stock>? {
  new_pile = (try parts.new_piles.get(job.work)).down_to(job.litres)
  var after =
    stocks.map(it => if it.id == job.pile { stock_left_by(job, pile, it, parts) } else { copy it })
  after.push(new_pile)
  after
}

// The job with the lowest rank is the best. Each field settles the ties in those above it.
data Rank {
  to_buy: Int,
  to_cut: Int,
  litres_handled: Int,
  stacked_on: Int,
  // This is the length afterward, negated, so that the longest logs win.
  shortness: Int,
  // Piles are listed by their ids.
  pile: Int,
  batch: Int,
}

Rank is Ordered

fn Rank.new(job: Job, wood: Wood, lack: Lack) -> Rank {
  Rank {
    to_buy: lack.to_buy,
    to_cut: lack.to_cut,
    litres_handled: job.litres,
    stacked_on: wood.stacked_on,
    shortness: -Int(if job.work is :saw(length) { length } else { wood.length }),
    pile: job.pile,
    batch: job.batch,
  }
}

fn best_job(book: Book, outlook: Outlook) -> Job? {
  before = lack_in(outlook)
  if before.to_buy + before.to_cut == 0 { return none }
  trial = Trial(book, outlook)
  var helpful = List<(Rank, Job)>()
  for id, pile in book.yard.piles {
    for position, batch in pile.batches {
      jobs = jobs_on(id, position, batch, outlook)
      parts = parts_for(id, pile, position, jobs, book, outlook.today)
      for job in jobs {
        stocks = stocks_after(job, pile, outlook.forecast.stocks, parts) else continue
        lack = trial.lack_with(stocks)
        if is_better(lack, before) { helpful.push((Rank(job, batch.wood, lack), job)) }
      }
    }
  }

  helpful.min_by(it => it.0)?.1
}

spec fn is_as_promised(suggestion: Suggestion, book: Book, before: Outlook) -> Bool {
  done = book_after(suggestion.job, book, before.today) catch _ { return false }
  after = outlook_of(done, before.today)
  suggestion.to_buy == after.cuts.sum(cut => cut.to_buy.ceil_div(100) * 100)
    and suggestion.to_cut == after.cuts.sum(cut => cut.to_cut.ceil_div(100) * 100)
    and leaves_less(after.cuts, before.cuts)
    and spares_the_sauna(after.forecast.draws, before.forecast.draws, before.today)
}

spec fn leaves_less(after: [Cut], before: [Cut]) -> Bool {
  saved = before.sum(cut => cut.to_buy) - after.sum(cut => cut.to_buy)
  saved > 0 or (saved == 0 and after.sum(cut => cut.to_cut) < before.sum(cut => cut.to_cut))
}

// The harm: the family does the job, and comes to a cold sauna that would have been warm. To the
// end of next winter it lacks no more, and it's never short unless it would have been by that day.
spec fn spares_the_sauna(after: [Draw], before: [Draw], today: Day) -> Bool {
  span = Span { first: today, end: next_winter(today).end }
  drawn_for(after, :sauna, span) - supplied(after, :sauna, span)
      <= drawn_for(before, :sauna, span) - supplied(before, :sauna, span)
    and every end in today..=span.end {
      so_far = Span { first: today, end }
      lacks_nothing(after, :sauna, so_far) or not lacks_nothing(before, :sauna, so_far)
    }
}

// `outlook` is the book's own, as it stands. The quick trial only chooses the job. What's promised
// comes from doing it in a copy of the book, and from the same forecast that the page shows.
pub fn next_job(book: Book, outlook: Outlook) -> Suggestion? {
  // Done as suggested, the job is accepted, and leaves just what it promised.
  claim if result is some(it) { is_as_promised(it, book, outlook) }

  job = try best_job(book, outlook)
  done = book_after(job, book, outlook.today) catch _ { panic("the best job can't be done") }
  after = outlook_of(done, outlook.today)
  if not is_better(lack_in(after), lack_in(outlook)) {
    panic("the trial and the forecast disagree")
  }

  Suggestion(job, after.cuts)
}
