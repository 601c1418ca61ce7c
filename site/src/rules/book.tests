import ../testing/books { march_book, march_first }
import ./bylaws { Preset }
import ./question { Proposal }

const now = Moment.epoch()

fn book_with_motion() -> Book {
  var book = Book()
  book.call_to_order(now, "", [])
  book.record(now, :moved(Proposal { kind: :main, words: "Buy a shed." }, "Ana"))
  book
}

test "an event is held to the rules of the moment, and new rules don't rewrite it" {
  var book = book_with_motion()
  expect book.record(now, :voted(:consent)) fails Refusal.awaits_second
  book.bylaws.motions = Preset.small_board.motions()
  book.record(now, :voted(:consent))
  book.bylaws = Bylaws.standard()
  expect json.decode<Book>(json.encode(book)) == book
}

test "one meeting is open at a time, and it starts with what the last one left" {
  var book = book_with_motion()
  book.call_to_order(now, "", [])
  expect book.meetings.size == 1
  book.record(now, :adjourned)
  expect book.record(now, :noted("Late.")) fails Refusal.no_meeting
  book.call_to_order(now, "", [])
  expect book.meetings[1].floor.questions.map(question => question.wording) == ["Buy a shed."]
  expect book.undo() is none
}

fn meet(edit book: Book, days_later: Int = 0, zone: Str = "UTC") {
  book.call_to_order(march_first() + 24h * days_later, zone, ["Ana", "Cy", "Di"])
}

fn approval_of_march(book: Book) -> Event {
  :approved(book.approval_to_record(0) else panic("March doesn't await approval"))
}

fn correct_march(edit book: Book, club: Str) {
  _ = book.correct(0, copy book.meetings[0], :text(:club, club))
}

test "both meetings' minutes record an approval, each date in its own meeting's zone" {
  var book = march_book()
  meet(edit book, days_later: 35, zone: "Pacific/Honolulu")
  book.record(march_first() + 24h * 37, approval_of_march(book))
  expect book.stamp_on(0) == Stamp {
    day: Day { at: march_first() + 24h * 35, zone: "Pacific/Honolulu" },
    is_corrected: false,
  }

  expect book.meetings[1].approvals()
    == [Approval { position: 0, held_at: march_first(), zone: "UTC", is_corrected: false }]
  expect json.decode<Book>(json.encode(book)) == book
}

test "minutes are approved once, and can't be corrected until that's undone" {
  var book = march_book()
  expect book.approval_to_record(0) is none
  meet(edit book)
  approval = approval_of_march(book)
  book.record(now, approval)
  expect book.record(now, approval) fails Refusal.not_awaiting
  expect correct_march(edit book, "Garden Club") fails Objection.approved
  _ = book.undo()
  correct_march(edit book, "Garden Club")

  // They're no longer as they were read.
  expect book.record(now, approval) fails Refusal.not_awaiting
}

fn is_as_corrected(book: Book) -> Bool { book.approval_to_record(0)?.is_corrected == true }

// The clock stands still throughout.
test "minutes are approved as corrected just if that was since this meeting was called to order" {
  var book = march_book()
  correct_march(edit book, "Garden Club")
  meet(edit book)
  correct_march(edit book, "Garden Club")
  expect not is_as_corrected(book)
  book.record(now, :adjourned)
  meet(edit book)
  correct_march(edit book, "")
  expect is_as_corrected(book)
  book.meetings.pop()
  var with_another = copy book
  meet(edit with_another)
  expect not is_as_corrected(with_another)
  _ = book.reopen(1, copy book.meetings[1])
  expect is_as_corrected(book)
}

test "reopening, discarding and restoring all fail alike if the book has changed" {
  var book = march_book()
  (asked, march) = (copy book, copy book.meetings[0])
  meet(edit book, days_later: 35)
  before = copy book
  expect book.reopen(0, march) fails BookChanged {}
  expect book.discard(march.opening, []) fails BookChanged {}
  expect book.restore(asked, Book()) fails BookChanged {}
  expect book == before
}
