// The saved book, today's date, and what follows from the two.
import locale
import storage
import extra/undo
import widgets/toasts

import ./rules/advice { stocks_of }
import ./rules/book { Book }
import ./rules/days { Day }
import ./rules/example { example_book }
import ./rules/refusal { Refusal }
import ./words

fn local_day() -> Day {
  (locale.local_date(Clock.now()) else panic("the clock is outside the calendar")).day_number()
}

pub var today = local_day()

// A tab at a cottage can stay open for weeks.
task follow_the_date {
  loop {
    await sleep(1m)
    @today = local_day()
  }
}

pub var history = undo.History<Book>.new(max_steps: 100)
pub var changes_elsewhere = 0

live saved =
  storage.slot("firewood-book", example_book(@today), on.outside_change: hear_other_tab())

pub live book = @saved.value
pub live stocks = stocks_of(@book.yard, @book.rates).sorted_by(stock => stock.id)

// Undo would erase the other tab's work.
fn hear_other_tab() {
  @history.clear()
  @changes_elsewhere += 1
}

// Saves a change as one step for Undo. If it's refused, nothing changes, and the result says why.
pub fn change(done: Str, make: pure fn(edit Book) fails Refusal) -> ignorable Text? {
  before = copy @book
  @saved.change(newest => {
    if newest != before { fail Refusal.changed_elsewhere }
    make(edit newest)
  }) catch why {
    return words.refusal(why)
  }

  if @book != before { @history.record(before) }
  if not done.is_empty() and not @saved.has_failed { toasts.show(done, duration: 3s) }
  none
}

pub fn step_back() {
  @saved.read_again()
  var version = copy @book
  if @history.undo(edit version) { @saved.set(version) }
}

pub fn step_forward() {
  @saved.read_again()
  var version = copy @book
  if @history.redo(edit version) { @saved.set(version) }
}
