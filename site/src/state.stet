// The saved book, today's date, and what follows from the two.
import locale
import storage
import extra/undo
import widgets/toasts

import ./rules/book { Book, read_book }
import ./rules/days { Day }
import ./rules/example { example_book }
import ./rules/outlook { outlook_of }
import ./rules/pile { Pile }
import ./rules/refusal { Refusal }
import ./rules/stock { stocks_of }
import ./words

const overtaken = "The book has just been changed in another tab. Please try again."

fn local_day() -> Day {
  (locale.local_date(Clock.now()) else panic("the clock is outside the calendar")).day_number()
}

pub var today = local_day()

// A tab at a cottage can stay open for weeks.
task follow_the_date {
  loop {
    await sleep(1m)
    @today = local_day()
  }
}

pub var history = undo.History<Book>.new(max_steps: 100)
pub var changes_elsewhere = 0

live saved = storage.slot(
  "firewood-book",
  example_book(@today),
  from_text: read_book,
  on.outside_change: hear_other_tab(),
)

pub live book = @saved.value
pub live is_unreadable = @saved.is_unreadable
pub live outlook = outlook_of(@book, @today)
pub live stocks = stocks_of(@book.yard, @book.rates).sorted_by(stock => stock.id)

// Undo would erase the other tab's work.
fn hear_other_tab() {
  @history.clear()
  @changes_elsewhere += 1
}

// Saves a change as one step for Undo. If it's refused, nothing changes, and the result says why.
pub fn change(done: Str, make: fn(edit Book) fails Refusal) -> ignorable Text? {
  before = copy @book
  var after = copy before
  make(edit after) catch why { return words.refusal(why) }
  after.drop_stale_choices()
  if after == before { return none }

  // This tab may not have heard yet of a change that another has saved.
  is_saved = @saved.change(newest => {
    if newest != before { return false }
    newest = copy after
    true
  })

  if not is_saved {
    toasts.show(overtaken, kind: :warning)
    return overtaken
  }

  @history.record(before)
  if not done.is_empty() and not @saved.has_failed { toasts.show(done, duration: 3s) }
  none
}

pub fn change_pile(id: Int, done: Str, make: fn(edit Pile) fails Refusal) -> ignorable Text? {
  change(done, book => book.yard.change_pile(id, make))
}

pub fn step_back() {
  @saved.read_again()
  var version = copy @book
  if @history.undo(edit version) { @saved.set(version) }
}

pub fn step_forward() {
  @saved.read_again()
  var version = copy @book
  if @history.redo(edit version) { @saved.set(version) }
}
