// Backing up the minute book, restoring it, and discarding a meeting that was opened by mistake.
import browser
import json
import locale
import uploads
import widgets/dialog
import widgets/toasts
import ../desk
import ../rules/book { Book, BookChanged }
import ../rules/meeting { Meeting }

pub view Safekeeping(book: Book) {
  var unreadable = desk.unreadable_text()

  <section class="paper stack">
    <h2>"Safekeeping"</h2>
    <p class="muted">
      "The minute book is kept only in this browser. Save a backup after each meeting, or to hand it to the next secretary."
    </p>
    <div class="row">
      <button on.click={Files.download(File([json.encode(book)], "minute-book.json"))}>
        "Save a backup"
      </button>
      <uploads.FileButton
        accept=".json"
        multiple={false}
        on.files={for file in value { restore(file) }}
      >
        "Restore a backup"
      </uploads.FileButton>
      if book.meetings.last() is some(latest) {
        <button class="end" on.click={discard(latest)}>"Discard the latest meeting"</button>
      }
    </div>
    if @unreadable is some(text) {
      <p class="muted">
        "This browser also holds a minute book that couldn’t be read. Keep a copy, since someone may be able to mend it."
      </p>
      <div class="row">
        <button on.click={Files.download(File([text], "unreadable-minute-book.json"))}>
          "Save the unreadable book"
        </button>
      </div>
    }
  </section>
}

action restore(file: File) {
  skip if running

  text = await Files.read_text(file)
  book = desk.read_backup(text else "")
    else return toasts.show("That file isn’t a backup of a minute book.", kind: :error)

  asked = desk.snapshot()
  detail = "The backup has {book.meetings.size.with_noun("meeting", "meetings")}. "
    + "It will replace the {asked.book.meetings.size} here, and the club’s rules."
  if await dialog.confirm(
    "Restore this backup?",
    detail: detail,
    accept: "Restore",
    is_destructive: true,
  ) {
    desk.restore(asked, book) catch BookChanged(_) {
      return toasts.show("The backup wasn’t restored, since the book has changed.", kind: :error)
    }

    toasts.show("The backup is restored.", kind: :success)
  }
}

action discard(latest: Meeting) {
  skip if running

  (opening, approvals) = (latest.opening, latest.approvals())
  title = "Discard the meeting of {locale.date_time(opening.at, zone: opening.zone)}?"
  var detail = "Its motions and minutes will be gone for good. Business that was brought forward to it will wait for the next."
  if not approvals.is_empty() {
    dates = approvals.map(it => it.held_on().long_date()).join(" and ")
    detail.add(" Its approval of the minutes of {dates} will be taken back.")
  }

  if await dialog.confirm(title, detail: detail, accept: "Discard", is_destructive: true) {
    desk.discard(opening, approvals) catch BookChanged(_) {
      toasts.show("That meeting wasn’t discarded, since its book has changed.", kind: :error)
    }
  }
}
