// The book as a whole: saving it to a file, opening one, and starting afresh.
import browser
import icons { Icon }
import json
import router
import uploads
import widgets/dialog
import widgets/toasts

import ../rules/book { Book, read_book }
import ../rules/days { date_of }
import ../rules/example { example_book }
import ../state

// Undo is gone after a reload, so anything but the untouched example is asked about first.
fn replace_book(next: Book, question: Str, done: Str) {
  if state.book != example_book(state.today) {
    detail = "What's in the book now will be replaced."
    is_sure =
      await dialog.confirm(question, detail: detail, accept: "Replace it", is_destructive: true)
    if not is_sure { return }
  }

  if state.change(done, book => book = copy next) is none { router.push("/") }
}

action start_afresh() {
  skip if running

  await replace_book(Book.blank(), "Start an empty book?", "Your book is ready.")
}

action restore(file: File) {
  queue if running

  text = (await Files.read_text(file)) else ""
  if read_book(text) is some(book) {
    await replace_book(book, "Open this backup?", "Opened the backup.")
  } else {
    toasts.show("That file isn't a firewood book, so nothing was changed.", kind: :error)
  }
}

fn download() {
  Files.download(File([json.encode(state.book)], "firewood-book-{date_of(state.today)}.json"))
}

pub view Backup() {
  <div class="card stack">
    <h2>"Your book"</h2>
    <p class="muted">"It's kept only in this browser. A backup also takes it to another device."</p>
    <div class="row">
      <button on.click={download()}><Icon name={icons.download}/>"Save a backup"</button>
      <uploads.FileButton
        accept=".json"
        multiple={false}
        on.files={for file in value { restore(file) }}
      >
        <Icon name={icons.upload}/>"Open a backup"
      </uploads.FileButton>
      <button on.click={start_afresh()}>"Start an empty book"</button>
    </div>
  </div>
}

// Shown above every screen.
pub view BookNotices() {
  if state.is_unreadable {
    <p class="alert danger" role="alert">
      "The book that's saved in this browser can't be read, so this is the example. If you have a "
      "backup, open it in Settings."
    </p>
  } else if state.book.is_example {
    <div class="example">
      <span>"This is an example cottage. Try anything."</span>
      <button class="small" on.click={start_afresh()}>"Start my own book"</button>
      if state.book != example_book(state.today) {
        <button class="small ghost" on.click={state.change("", book => book.is_example = false)}>
          "Keep this one as mine"
        </button>
      }
    </div>
  }
}
