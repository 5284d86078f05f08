// The job in the yard that would help most: sawing, parting dry wood from wet, or getting wood
// under a roof in time.
import ./book { Book }
import ./days { Day, Span, next_winter }
import ./outlook { Cut, Outlook, balance_for, outlook_of, rounded_up }
import ./pile { Pile }
import ./wood { Batch, Centimetres }
import ./yard { Destination }

// Wood to take today from the batch at a position in a pile, to a new pile in the woodshed.
pub data Job { pile: Int, batch: Int, litres: Int, sawn_to: Centimetres? }

// What would be left to buy and to cut, adding up each stove's rounded amount.
pub data Suggestion { job: Job, to_buy: Int, to_cut: Int }

// What's lacking, before rounding. The sauna's figures are from today to the end of next winter.
data Lack { to_buy: Int, to_cut: Int, in_sauna: Int, sauna_short_from: Int? }

// The litres to take from each batch of the job's pile.
pub fn Job.amounts(self, pile: Pile) -> List<Int> {
  List.filled_by(pile.batches.size, i => if i == @batch { @litres } else { 0 })
}

fn book_after(job: Job, book: Book, today: Day) -> Book {
  pile = book.yard.pile(job.pile)
  to = Destination.new_pile(book.yard.name_for_split(pile.name), :shed)
  var after = book
  _ = if job.sawn_to is some(length) {
    after.yard.saw(job.pile, job.amounts(pile), length, to, today, today)
  } else {
    after.yard.restack(job.pile, job.amounts(pile), to, today)
  }

  after
}

fn through_next_winter(today: Day) -> Span { Span { first: today, end: next_winter(today).end } }

fn lack_in(outlook: Outlook) -> Lack {
  sauna = balance_for(outlook.forecast.draws, :sauna, through_next_winter(outlook.today))
  Lack {
    to_buy: outlook.cuts.sum(cut => cut.to_buy),
    to_cut: outlook.cuts.sum(cut => cut.to_cut),
    in_sauna: sauna.short,
    sauna_short_from: sauna.first_short_day,
  }
}

fn Lack.is_better_than(self, before: Lack) -> Bool {
  never_short = Int.max_value()
  (@to_buy, @to_cut) < (before.to_buy, before.to_cut)
    and @in_sauna <= before.in_sauna
    and (@sauna_short_from else never_short) >= (before.sauna_short_from else never_short)
}

// Stoves of one size often ask for the same job, which is listed once.
fn jobs_on(batch: Batch, pile: Int, position: Int, cuts: [Cut]) -> List<Job> {
  var jobs = List<Job>()
  for cut in cuts {
    longest = cut.stove.longest_log
    sawn_to: Centimetres? = if batch.wood.length > longest { longest } else { none }
    for wanted in [cut.to_buy, cut.to_buy + cut.to_cut] {
      job = Job { pile, batch: position, litres: min(rounded_up(wanted), batch.litres), sawn_to }
      if wanted > 0 and not jobs.has(job) { jobs.push(job) }
    }
  }

  jobs
}

// Piles are listed by their ids.
fn best_job(book: Book, outlook: Outlook) -> Job? {
  before = lack_in(outlook)
  var best: Job? = none, best_rank = (0, 0, 0, 0, 0, 0, 0)
  for id, pile in book.yard.piles {
    for position, batch in pile.batches {
      for job in jobs_on(batch, id, position, outlook.cuts) {
        after = book_after(job, book, outlook.today) catch _ { continue }
        lack = lack_in(outlook_of(after, outlook.today))
        if not lack.is_better_than(before) { continue }
        length: Int = job.sawn_to else batch.wood.length
        rank = (
          lack.to_buy,
          lack.to_cut,
          job.litres,
          Int(batch.wood.stacked_on),
          -length,
          id,
          Int(position),
        )
        if best is none or rank < best_rank { (best, best_rank) = (job, rank) }
      }
    }
  }

  best
}

// `outlook` is the book's own, as it stands.
pub fn next_job(book: Book, outlook: Outlook) -> Suggestion? {
  job = try best_job(book, outlook)
  done = book_after(job, book, outlook.today) catch _ { panic("the best job can't be done") }
  after = outlook_of(done, outlook.today)
  Suggestion {
    job,
    to_buy: after.cuts.sum(cut => rounded_up(cut.to_buy)),
    to_cut: after.cuts.sum(cut => rounded_up(cut.to_cut)),
  }
}
