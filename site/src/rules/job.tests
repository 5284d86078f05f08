import random

import ./days { date_of, day_of }
import ./samples {
  add_batch, add_pile, add_stove, kiuas_book, last_month, long_ago, march_1, plan_visit,
  with_two_weeks,
}
import ./stove { Room }
import ./wood { Shelter, Species, Wood }

const today = march_1

fn suggested(book: Book) -> Suggestion? { next_job(book, outlook_of(book, today)) }

fn job(pile: Int, litres: Int, work: Work = :move, batch: Int = 0) -> Job {
  Job { pile, batch, litres, work }
}

test "there's no job with no wood, or with enough" {
  var book = with_two_weeks(kiuas_book())
  expect suggested(book) is none
  add_pile(edit book, 6000, long_ago, length: 100)
  add_pile(edit book, 1400, long_ago, length: 50)
  expect suggested(book) is none
}

test "a job takes what's lacking rounded up, but no more than the batch has" {
  (in_batch, litres, to_cut) = each((6000, 1400, 0), (1234, 1234, 100))
  var book = with_two_weeks(kiuas_book())
  add_pile(edit book, 99, long_ago, length: 50)
  add_pile(edit book, in_batch, long_ago, length: 100)
  expect suggested(book) == Suggestion { job: job(2, litres, work: :saw(50)), to_buy: 0, to_cut }
}

test "a job that saves a litre helps, though the rounded totals are the same" {
  var book = with_two_weeks(kiuas_book())
  add_pile(edit book, 1, long_ago, length: 100)
  expect suggested(book) == Suggestion { job: job(1, 1, work: :saw(50)), to_buy: 700, to_cut: 700 }
}

// Moving the fresh wood would leave 700 litres lacking in all, and sawing the old leaves 1,300.
test "a job that leaves less to buy comes before one that leaves less to cut" {
  var book = with_two_weeks(kiuas_book())
  add_pile(edit book, 2000, last_month, shelter: :open)
  add_pile(edit book, 100, long_ago, length: 100)
  expect suggested(book)?.job == job(2, 100, work: :saw(50))
}

test "tied jobs go to the oldest wood, the longest logs afterward, and then the pile listed first" {
  var book = with_two_weeks(kiuas_book())
  for (length, stacked_on) in [(33, 0), (33, 0), (40, 0), (40, 0), (50, 1)] {
    add_pile(edit book, 2000, long_ago + stacked_on, length: length)
  }

  for id in 1..=5 {
    add_batch(edit book, 2000, last_month, length: 100, pile_id: id)
  }

  // Removing a pile changes the order in which the others are kept, but not their listing.
  for id in 1..=2 { book.yard.remove(id) }

  add_pile(edit book, 2000, long_ago)
  add_batch(edit book, 2000, last_month, length: 100, pile_id: 6)
  expect book.yard.piles.keys() == [5, 4, 3, 6]
  expect suggested(book)?.job == job(3, 1400)
}

test "of two batches that would do as well, the job takes the first" {
  var book = with_two_weeks(kiuas_book())
  add_pile(edit book, 2000, long_ago, length: 80)
  add_batch(edit book, 2000, long_ago, length: 100)
  expect suggested(book)?.job == job(1, 1400, work: :saw(50))
}

// Sawing for the range's March would take the wood that the sauna needs in December.
test "a job that would leave the sauna lacking more isn't suggested" {
  var book = with_two_weeks(kiuas_book())
  add_stove(edit book, :cottage, 33)
  add_pile(edit book, 1400, long_ago, length: 50)
  expect suggested(book) is none

  book.stoves[0].room = :cottage
  expect suggested(book) == Suggestion { job: job(1, 700, work: :saw(33)), to_buy: 0, to_cut: 1400 }
}

// Shared with the sauna, the short logs last three of December's days, so the range lacks 400
// litres. Sawing that much adds only two days, since the sauna burns its chosen pile for longer
// too.
test "a job is found for what a choice leaves lacking" {
  var book = with_two_weeks(kiuas_book())
  add_stove(edit book, :cottage, 33)
  add_pile(edit book, 2000, long_ago, length: 50)
  add_pile(edit book, 2000, long_ago + 1)
  expect suggested(book) is none

  book.stoves[0].use_first = 2
  expect suggested(book) == Suggestion { job: job(1, 400, work: :saw(33)), to_buy: 0, to_cut: 200 }
}

test "a job may not make the sauna run short sooner, even if it then lacks less in all" {
  before = Lack { to_buy: 700, to_cut: 700, in_sauna: 200, sauna_short_from: today + 9 }
  after = Lack { ..before, to_buy: 0, in_sauna: 100 }
  expect is_better(after, before)
  expect not is_better(Lack { ..after, sauna_short_from: today + 8 }, before)
  expect not is_better(Lack { ..after, in_sauna: 201, sauna_short_from: today + 10 }, before)
}

// A clock that's put back leaves entries like this one.
test "a job that the book would refuse isn't suggested" {
  var book = with_two_weeks(kiuas_book())
  add_pile(edit book, 6000, long_ago, length: 100)
  book.yard.change_pile(1, pile => pile.batches[0].measure(today + 1, 150))
  expect suggested(book) is none
}

test "no job parts a batch before its reading, though a job may take all of that batch" {
  (in_batch, litres) = each((6000, none), (1000, some(1000)))
  var book = with_two_weeks(kiuas_book())
  add_pile(edit book, in_batch, long_ago, length: 50)

  // This keeps the pile from being burned, and is too wet to be of any use by December.
  add_batch(edit book, 9000, last_month, length: 100)
  book.yard.change_pile(1, pile => {
    pile.batches[0].measure(today + 1, 150)
    pile.batches[1].measure(today, 800)
  })

  expect suggested(book)?.job.litres == litres
}

// The litres that the sauna lacks from now to the end of next winter, and the first day that it
// does.
fn sauna_shortage(outlook: Outlook) -> (Int, Int) {
  year = date_of(outlook.today).year + if date_of(outlook.today).month < 10 { 1 } else { 2 }
  missing = outlook.forecast.draws.filter(draw => {
    draw.stove.room == :sauna and draw.stock is none and draw.day < day_of(year, 5, 1)
  })

  (missing.sum(draw => Int(draw.litres)), missing.map(draw => draw.day).min() else 99_999)
}

fn buy_and_cut(outlook: Outlook, step: Int) -> (Int, Int) {
  (
    outlook.cuts.sum(cut => (cut.to_buy + step - 1) / step * step),
    outlook.cuts.sum(cut => (cut.to_cut + step - 1) / step * step),
  )
}

// The slow way: every job is done in a copy of the book, which gets a whole new outlook.
fn by_trying_every_job(book: Book, now: Day) -> Suggestion? {
  before = outlook_of(book, now)
  var helpful = List<((Int, Int, Int, Int, Int), Suggestion)>()
  for id in book.yard.piles.keys().sorted() {
    batches = book.yard.pile(id).batches
    for at, batch in batches {
      for cut in before.cuts {
        length = min(batch.wood.length, cut.stove.longest_log)
        is_sawn = length != batch.wood.length
        for wanted in [cut.to_buy, cut.to_buy + cut.to_cut] {
          if wanted == 0 { continue }
          litres = min((wanted + 99) / 100 * 100, batch.litres)
          var done = copy book, amounts = List.filled(batches.size, 0)
          amounts[at] = litres
          _ = if is_sawn {
            done.yard.saw(id, amounts, length, :new_pile("New", :shed), now, now)
          } else {
            done.yard.restack(id, amounts, :new_pile("New", :shed), now)
          }

          after = outlook_of(done, now)
          (was, would_be) = (sauna_shortage(before), sauna_shortage(after))
          exact = buy_and_cut(after, 1)
          if exact >= buy_and_cut(before, 1) or would_be.0 > was.0 or would_be.1 < was.1 {
            continue
          }

          (to_buy, to_cut) = buy_and_cut(after, 100)
          tried = job(id, litres, work: if is_sawn { :saw(length) } else { :move }, batch: at)
          rank = (exact.0, exact.1, litres, Int(batch.wood.stacked_on), -Int(length))
          helpful.push((rank, Suggestion { job: tried, to_buy, to_cut }))
        }
      }
    }
  }

  helpful.sorted_by(it => it.0).first().map(it => copy it.1)
}

// There are few lengths and ages, so that jobs often tie. Visits may overlap, or be past.
fn drawn_book(seed: u64, now: Day) -> Book {
  var rng = random.new(seed)
  var book = Book {
    ..Book.blank(),
    repeats_visits: rng.below(3) == 0,
    winters_ahead: 1 + rng.below(2),
  }

  for _ in 0..=rng.below(3) {
    add_stove(
      edit book,
      Room.all[rng.below(2)],
      [25, 33, 50][rng.below(3)],
      litres_a_day: 30 + rng.below(90),
    )
  }

  for _ in 0..=rng.below(3) {
    plan_visit(edit book, now - 10 + rng.below(400), 1 + rng.below(14))
  }

  plan_visit(edit book, book.visits[0].arrives + rng.below(4), 1 + rng.below(5))
  for i in 0..=rng.below(5) {
    wood = Wood {
      species: Species.all[rng.below(2)],
      length: [25, 33, 50, 100][rng.below(4)],
      stacked_on: now - [10, 200, 400, 1000][rng.below(4)],
    }

    litres = [100, 700, 1 + rng.below(3000)][rng.below(3)]
    if i > 0 and rng.below(2) == 0 {
      book.yard.change_pile(1, pile => pile.add(Batch(wood, litres, pile.shelter)))
    } else {
      _ = book.yard.stack("Pile", Shelter.all[rng.below(3)], wood, litres)
    }
  }

  book
}

fn expect_two_best_jobs(take book: Book, now: Day) {
  for _ in 0..2 {
    suggestion = next_job(book, outlook_of(book, now))
    expect suggestion == by_trying_every_job(book, now)
    book = book_after((suggestion else return).job, book, now)
  }
}

test "the job is the one that's found by trying them all, and so is the next" (
  seed: u64,
  days_later: u8,
) {
  set_time_limit(120s)
  now = today + days_later
  expect_two_best_jobs(drawn_book(seed, now), now)
}

test "with chosen piles, the job is still the one that's found by trying them all" (
  seed: u64,
  days_later: u8,
) {
  set_time_limit(120s)
  now = today + days_later
  var book = drawn_book(seed, now), rng = random.new(~seed)
  ids = book.yard.piles.keys()
  for edit stove in book.stoves {
    if rng.below(4) > 0 { stove.use_first = ids[rng.below(ids.size)] }
  }

  expect_two_best_jobs(book, now)
}
